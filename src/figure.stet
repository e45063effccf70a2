// Prints one person in one ink, and moves them through their poses.
import markup
import ./body { Leg, Limb, Pose }
import ./geometry { Point }
import ./motion { Timeline, Track }
import ./wardrobe { Look, girth_units, head_units, torso_units }

// `poses` has one pose for each tick.
pub fn draw(id: Str, ink: Str, look: Look, poses: [Pose], timeline: Timeline) -> Html {
  require poses.size == timeline.ticks

  skeletons = poses.map(pose => pose.skeleton())
  var parts = List<Html>()
  for side in 0..2 {
    leg = Track.sampled(timeline, :outline("MQLLQQZ"), tick => {
      leg_outline(poses[tick], skeletons[tick].legs[side], look.outfit.has_trousers)
    })

    arm = Track.sampled(
      timeline,
      :outline("MQCQZ"),
      tick => arm_outline(poses[tick], skeletons[tick].arms[side]),
    )
    parts.push("{leg.play(timeline)}<g id='{id}-arm-{side}'>{arm.play(timeline)}</g>")
  }

  parts.push(rigid(timeline, wardrobe.clothes(look.outfit), tick => Placement {
    origin: skeletons[tick].hip,
    angle: skeletons[tick].lean,
    wide: poses[tick].girth() / girth_units,
    tall: poses[tick].torso_length() / torso_units,
  }))

  head: Html = "<g id='{id}-head'>{wardrobe.head(look.hair)}</g>"
  parts.push(rigid(timeline, head, tick => {
    size = poses[tick].head_size() / head_units
    Placement {
      origin: skeletons[tick].head_top,
      angle: skeletons[tick].nod,
      wide: size,
      tall: size,
    }
  }))

  facing = Track.sampled(timeline, :scale, tick => [poses[tick].facing, 1.0])
  position = Track.sampled(timeline, :move, tick => [poses[tick].x, 0.0])
  """
    <g id='{id}' fill='{ink}' stroke='{ink}' stroke-width='0' stroke-linecap='round' stroke-linejoin='round' style='mix-blend-mode:multiply'>
    {position.play(timeline, facing.play(timeline, Html.join(parts)))}</g>
    """
}

data Placement { origin: Point, angle: F64, wide: F64, tall: F64 }

fn rigid(timeline: Timeline, block: Html, at: fn(Int) -> Placement) -> Html {
  placements = List.filled_by(timeline.ticks, tick => at(tick))
  scale = Track.sampled(timeline, :scale, tick => [placements[tick].wide, placements[tick].tall])
  turn = Track.sampled(timeline, :turn, tick => [placements[tick].angle])
  move = Track.sampled(timeline, :move, tick => placements[tick].origin.numbers())
  move.play(timeline, turn.play(timeline, scale.play(timeline, block)))
}

// Returns one edge of a limb, `at_root` and `at_end` away from its middle. A negative distance
// gives the other edge.
fn edge(limb: Limb, at_root: F64, at_end: F64) -> Limb {
  Limb {
    root: limb.root.along(limb.root.bearing_to(limb.joint) + 90.0, at_root),
    joint: limb.joint.along(limb.root.bearing_to(limb.end) + 90.0, (at_root + at_end) / 2.0),
    end: limb.end.along(limb.joint.bearing_to(limb.end) + 90.0, at_end),
  }
}

fn leg_outline(pose: Pose, leg: Leg, has_trousers: Bool) -> List<F64> {
  thigh = pose.girth() * if has_trousers { 0.54 } else { 0.42 }
  ankle = pose.girth() * if has_trousers { 0.26 } else { 0.16 }
  back = edge(leg.limb, thigh, ankle)
  front = edge(leg.limb, -thigh, -ankle)
  heel = leg.limb.end.shifted(-ankle * 1.15, -pose.ankle_height())
  toecap = leg.toe.shifted(0.0, pose.ankle_height() * 0.85)
  [
    back.root,
    back.joint,
    back.end,
    heel,
    leg.toe,
    toecap,
    front.end,
    front.joint,
    front.root,
  ].flat_map(point => point.numbers())
}

fn arm_outline(pose: Pose, arm: Limb) -> List<F64> {
  back = edge(arm, pose.girth() * 0.33, pose.girth() * 0.12)
  front = edge(arm, pose.girth() * -0.33, pose.girth() * -0.12)
  bearing = arm.joint.bearing_to(arm.end)
  palm = arm.end.along(bearing + 42.0, pose.girth() * 0.9)
  thumb = arm.end.along(bearing - 42.0, pose.girth() * 0.9)
  [back.root, back.joint, back.end, palm, thumb, front.end, front.joint, front.root].flat_map(
    point => point.numbers()
  )
}
