// How each child stands, grows and stretches from one stop to the next.
import ./body { Pose }
import ./family { Age, first_age, last_age, typical_twelfths }
import ./geometry { mix, progress, swell }
import ./party { Party, stretch_ticks }
import ./stage { Stage, facing }

// Returns the pose in which a child is measured.
pub fn standing(party: Party, stage: Stage, place: Int, age: Age) -> Pose {
  in_row(stage, place, F64(party.row[place].height_at(age)), maturity(age))
}

pub fn pose(party: Party, stage: Stage, place: Int, tick: Int) -> Pose {
  nth = party.stops.partition_point(stop => stop.start <= tick) - 1
  stop = party.stops.get(nth) else return standing(party, stage, place, first_age)
  before = standing(party, stage, place, party.stops.get(nth - 1)?.age else first_age)
  after = standing(party, stage, place, stop.age)
  stretched = progress(tick, stop.growth, stretch_ticks)
  grown = stop.part_grown(tick)
  upright = in_row(
    stage,
    place,
    mix(before.height, after.height, grown),
    mix(before.maturity, after.maturity, grown),
  )

  if not stop.age.is_birthday() { return upright }

  // A child on tiptoe is always flat again by the time that the pencil starts.
  waiting = stop.growth + stretch_ticks
  cheating = if stop.on_tiptoe == place {
    swell(progress(tick, waiting, stop.measuring - waiting))
  } else {
    0.0
  }

  Pose { ..upright, reach: swell(stretched), tiptoe: swell(stretched) * 0.7 + cheating }
}

// Partners stand close enough for their backs to overlap, so they move apart as they fill out.
fn in_row(stage: Stage, place: Int, height: F64, maturity_now: F64) -> Pose {
  centered = Pose {
    x: F64(stage.pair_x(place)),
    facing: facing(place),
    height,
    maturity: maturity_now,
  }

  Pose { ..centered, x: centered.x + centered.facing * centered.girth() * 0.84 }
}

fn maturity(age: Age) -> F64 {
  F64(typical_twelfths(age) - typical_twelfths(first_age))
    / F64(typical_twelfths(last_age) - typical_twelfths(first_age))
}
