// The paper crown, which rides on the tallest head, and waits on top of the doorframe otherwise.
import markup
import math { pi }
import ./body { Pose }
import ./finale { Finale }
import ./geometry { Point, mix, progress }
import ./inks
import ./motion { Timeline, Track }
import ./party { Party, hop_ticks }
import ./stage { Stage, beam_height }

// The crown leaves for a new wearer's head, or for the doorframe if there's none.
data Hop { start: Int, wearer: Int? }

data Perch { base: Point, tilt: F64 }

// `poses` has each child's pose at each tick.
pub fn draw(
  party: Party,
  stage: Stage,
  finale: Finale,
  poses: [List<Pose>],
  timeline: Timeline,
) -> Html {
  var hops = party.birthdays().map(day => Hop { start: day.marked, wearer: day.crowned })
  hops.push(Hop { start: finale.start, wearer: none })
  perches = List.filled_by(timeline.ticks, tick => {
    latest =
      hops.find_last_where(hop => hop.start <= tick) else return perch(none, stage, poses, tick)
    from = perch(hops.get(latest - 1)?.wearer, stage, poses, tick)
    to = perch(hops[latest].wearer, stage, poses, tick)
    in_flight(from, to, progress(tick, hops[latest].start, hop_ticks))
  })

  block: Html = """
    <g id='crown' stroke='{inks.key}' stroke-width='6' stroke-linejoin='round'>
    <path d='M-68 18L-92-112L-42-58L0-132L42-58L92-112L68 18Q0-8-68 18Z' fill='{inks.gold}'/>
    <path d='M0-62l15 18l-15 18l-15-18ZM-48-36l10 12l-10 12l-10-12ZM48-36l10 12l-10 12l-10-12Z' fill='{inks.red}' stroke='none'/>
    </g>
    """
  tilt = Track.sampled(timeline, :turn, tick => [perches[tick].tilt])
  Track
    .sampled(timeline, :move, tick => perches[tick].base.numbers())
    .play(timeline, tilt.play(timeline, block))
}

fn perch(wearer: Int?, stage: Stage, poses: [List<Pose>], tick: Int) -> Perch {
  place = wearer else return Perch {
    base: Point(F64(stage.door_left + 200), F64(stage.frame_top + beam_height + 18)),
    tilt: 0.0,
  }

  pose = poses[place][tick]
  skeleton = pose.skeleton()
  Perch { base: pose.in_room(skeleton.head_top), tilt: pose.facing * skeleton.nod }
}

// A crown that stays with its wearer still gives a little jump.
fn in_flight(from: Perch, to: Perch, part: F64) -> Perch {
  across = to.base.x - from.base.x
  rise = min(110.0 + across.abs() * 0.2, 380.0) * 4.0 * part * (1.0 - part)
  Perch {
    base: from.base.toward(to.base, part).shifted(0.0, rise),
    tilt: mix(from.tilt, to.tilt, part) + across.sign() * 28.0 * (2.0 * pi * part).sin(),
  }
}
