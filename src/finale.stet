// Everyone stoops out through the doorway, and comes back leading their own toddler self.
//
// The figure that grew up turns into the toddler while it's behind the wall, so it ends the loop
// just as it began. The grown-up who leads it in is a second figure, who walks on out of the
// picture.
import ./body { Gait, Grip, Pose }
import ./family { first_age, last_age, last_birthday }
import ./geometry { Point, eased, mix, progress }
import ./growing
import ./party { Party, hop_ticks }
import ./stage { Stage }

const speed = 80.0       // In millimeters a tick.
const least_stoop = 0.3  // Even a grown-up who would fit ducks a little.
const turn_ticks = 4
const release_ticks = 4
const leaving_gap = 5
const returning_gap = 15

// A straight walk at the common speed, which starts at a tick.
data Walk { start: Int, from: F64, to: F64 }

fn Walk.end(self) -> Int {
  @start + ((@to - @from).abs() / speed).ceil().to_int_clamped()
}

fn Walk.x(self, tick: Int) -> F64 {
  mix(@from, @to, (F64(tick - @start) * speed / (@to - @from).abs()).clamp(0.0, 1.0))
}

// Short legs take more steps to keep up, but a step needs a few ticks to be seen as one.
fn Walk.pose(self, standing: Pose, tick: Int) -> Pose {
  step_ticks = max((0.7 * standing.leg_length() / speed).round(), 3.0)
  gait = Gait {
    amount: min(progress(tick, @start, 3), 1.0 - progress(tick, @end() - 2, 3)),
    step: min(step_ticks * speed, standing.leg_length()),
    cycles: F64(tick.clamp(@start, @end() + 1) - @start) / (2.0 * step_ticks),
  }

  Pose { ..standing, x: @x(tick), facing: (@to - @from).sign(), gait }
}

// One person's part in the finale.
pub type Role {
  grown: Pose,
  toddler: Pose,
  grown_stoop: F64,
  leaving: Walk,
  following: Walk,
  leading: Walk,
}

pub data Finale {
  start: Int,  // The crown hops off, and everyone turns to the door.
  gone: Int,   // The room is empty.
  end: Int,    // The toddlers stand ready, and the loop starts again.
  roles: List<Role>,
}

pub fn Finale.new(party: Party, stage: Stage) -> Finale {
  start = party.birthday(last_birthday).end + 10
  count = party.row.size
  grown = List.filled_by(count, place => growing.standing(party, stage, place, last_age))
  toddlers = List.filled_by(count, place => growing.standing(party, stage, place, first_age))
  leaving = List.filled_by(count, place => Walk {
    start: start + hop_ticks + turn_ticks + place * leaving_gap,
    from: grown[place].x,
    to: F64(stage.door_right) + span(grown[place]),
  })

  gone = party.greatest(place => leaving[place].end())

  // Whoever has farthest to go comes in first.
  roles = List.filled_by(count, place => {
    enters = gone + 1 + (count - 1 - place) * returning_gap
    hidden = leaving[place].to
    behind = offered_hand(toddlers[place]).x + 0.2 * grown[place].height
    Role {
      grown: grown[place],
      toddler: toddlers[place],
      grown_stoop: max(grown[place].stoop_to_clear(F64(stage.lintel)), least_stoop),
      leaving: leaving[place],
      following: Walk { start: enters, from: hidden + behind, to: toddlers[place].x },
      leading: Walk {
        start: enters,
        from: hidden,
        to: min(F64(stage.left) - span(grown[place]), toddlers[place].x - behind),
      },
    }
  })

  done = party.greatest(place => {
    max(roles[place].leading.end(), roles[place].following.end() + release_ticks + turn_ticks)
  })

  Finale { start, gone, end: done + 2, roles }
}

// Returns the tick from which the headline and the years speak of the toddlers, who are on their
// way in.
pub fn Finale.toddlers_announced(self) -> Int { @gone + 12 }

// No part of a walking figure is farther than this from its x.
fn span(pose: Pose) -> F64 { 0.48 * pose.height }

fn offered_hand(toddler: Pose) -> Point { Pose { ..toddler, offer: 1.0 }.skeleton().arms[1].end }

// Returns the pose of the figure that grew up, and comes back as a toddler.
pub fn Role.child(self, stage: Stage, tick: Int) -> Pose {
  if tick >= @following.start { return @follower(tick) }
  walking = @leaving.pose(@grown, tick)
  turned = eased(progress(tick, @leaving.start - turn_ticks, turn_ticks))
  stoop = @grown_stoop * turned * in_doorway(stage, walking.x + 0.4 * walking.height)
  Pose { ..walking, facing: mix(@grown.facing, 1.0, turned), stoop }
}

fn Role.follower(self, tick: Int) -> Pose {
  walking = @following.pose(@toddler, tick)
  turned = eased(progress(tick, @following.end() + release_ticks, turn_ticks))
  Pose { ..walking, facing: mix(-1.0, @toddler.facing, turned), offer: @holding(tick) }
}

// Returns the pose of the grown-up who leads the toddler in, or none while they're offstage.
pub fn Role.leader(self, stage: Stage, tick: Int) -> Pose? {
  if not (@leading.start <= tick <= @leading.end()) { return none }
  walking = @leading.pose(@grown, tick)
  ducking = @grown_stoop * in_doorway(stage, walking.x + 0.1 * walking.height)

  // Once the toddler is in place, the hand comes away with the grown-up.
  held = min(tick, @following.end())
  toddler = @follower(held)
  hand = toddler.in_room(toddler.skeleton().arms[1].end)
  grip = Grip { at: Point(hand.x - @leading.x(held), hand.y).mirrored(), firmness: @holding(tick) }
  Pose { ..walking, stoop: max(ducking, 0.15 * @holding(tick)), grip }
}

// Returns the grown-up's pose as they wait behind the wall.
pub fn Role.waiting(self, stage: Stage) -> Pose {
  @leader(stage, @leading.start) else panic("a walk includes its start")
}

fn Role.holding(self, tick: Int) -> F64 {
  1.0 - eased(progress(tick, @following.end(), release_ticks))
}

// Returns 1 in the doorway and beyond it, and eases to 0 a stride or so into the room.
fn in_doorway(stage: Stage, x: F64) -> F64 { eased(1.0 + (x - F64(stage.door_left)) / 550.0) }
