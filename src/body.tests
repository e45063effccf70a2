import ./family { Height }

test "a figure that stands flat is exactly its height" (height: Height, percent: u8) {
  pose = Pose { x: 0.0, facing: 1.0, height: F64(height), maturity: F64(percent % 101) / 100.0 }
  skeleton = pose.skeleton()
  expect skeleton.head_top.distance_to(Point(0.0, F64(height))) < 1e-9
  expect skeleton.legs.all(leg => leg.toe.y == 0.0)
}

test "a stretch lifts the hands over the head, and leaves the toes on the floor" {
  pose = Pose { x: 0.0, facing: 1.0, height: 1200.0, maturity: 0.5, reach: 1.0, tiptoe: 1.0 }
  skeleton = pose.skeleton()
  expect skeleton.head_top.y > 1200.0 and skeleton.arms.all(arm => arm.end.y > skeleton.head_top.y)
  expect skeleton.legs.all(leg => leg.toe.y == 0.0)
}

const grown_up = Pose { x: 0.0, facing: 1.0, height: 1700.0, maturity: 1.0 }

test "a walker always has a foot on the floor, and it doesn't slide" {
  var planted = List<F64>()
  for tenth in 0..10 {
    gait = Gait { amount: 1.0, step: 500.0, cycles: F64(tenth) / 10.0 }
    legs = Pose { ..grown_up, gait }.skeleton().legs
    expect legs.any(leg => leg.toe.y == 0.0) and legs.all(leg => leg.toe.y >= 0.0)
    if tenth < 5 { planted.push((legs[1].toe.x + 100.0 * F64(tenth)).round()) }
  }

  expect planted.all(x => x == planted[0])
}

test "nobody stoops for a beam that's well over their head" {
  expect grown_up.stoop_to_clear(1800.0) == 0.0
  expect 0.0 < grown_up.stoop_to_clear(1600.0) < grown_up.stoop_to_clear(1400.0)
}

// Heights that are guessed from a giant toddler's go far beyond any that can be measured.
test "a grown-up of any height just clears a beam at two thirds of it, bent double" {
  for height in 100..=6300 {
    pose = Pose { ..grown_up, height: F64(height) }
    expect pose.stoop_to_clear(F64(height) * 2.0 / 3.0) == 1.0
  }
}

test "a firm grip puts the hand exactly there" {
  at = Point(-300.0, 700.0)
  expect Pose { ..grown_up, grip: Grip { at, firmness: 1.0 } }.skeleton().arms[0].end
      .distance_to(at)
    < 1e-9
}
