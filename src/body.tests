import ./family { Height }

test "a figure that stands flat is exactly its height" (height: Height, percent: u8) {
  pose = Pose { x: 0.0, facing: 1.0, height: F64(height), maturity: F64(percent % 101) / 100.0 }
  skeleton = pose.skeleton()
  expect skeleton.head_top.distance_to(Point(0.0, F64(height))) < 1e-9
  expect skeleton.legs.all(leg => leg.toe.y == 0.0)
}

test "a stretch lifts the hands over the head, and leaves the toes on the floor" {
  pose = Pose { x: 0.0, facing: 1.0, height: 1200.0, maturity: 0.5, reach: 1.0, tiptoe: 1.0 }
  skeleton = pose.skeleton()
  expect skeleton.head_top.y > 1200.0 and skeleton.arms.all(arm => arm.end.y > skeleton.head_top.y)
  expect skeleton.legs.all(leg => leg.toe.y == 0.0)
}
