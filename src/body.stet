// Turns a pose into the places of a figure's parts, at any age and height.
import math { pi, tau }
import ./geometry { Point, eased, mix }

pub data Pose {
  x: F64,
  facing: F64,  // 1 is to the right, and -1 to the left.
  height: F64,
  maturity: F64,     // 0 has a toddler's proportions, and 1 a grown-up's.
  reach: F64 = 0.0,  // 1 has both arms overhead.
  tiptoe: F64 = 0.0,
  stoop: F64 = 0.0,  // 1 is bent double.
  gait: Gait = Gait {},
  offer: F64 = 0.0,  // 1 holds the front hand up for someone to take.
  grip: Grip? = none,
}

// `amount` is 0 for standing and 1 for walking, and a cycle is two steps.
pub data Gait { amount: F64 = 0.0, step: F64 = 0.0, cycles: F64 = 0.0 }

// Where the hand behind is holding something. It's exactly there when `firmness` is 1.
pub data Grip { at: Point, firmness: F64 }

// A limb is one curve from its root to its end, which bows toward `joint`.
pub data Limb { root: Point, joint: Point, end: Point }

pub data Leg { limb: Limb, toe: Point }

// Points are measured from the floor under the figure, as if it faced right. Angles are degrees
// forward.
pub data Skeleton {
  hip: Point,
  lean: F64,
  head_top: Point,
  nod: F64,
  legs: [Leg; 2],
  arms: [Limb; 2],
}

pub fn Pose.head_size(self) -> F64 { @height * mix(0.26, 0.155, @maturity) }

pub fn Pose.leg_length(self) -> F64 { @height * mix(0.34, 0.47, @maturity) }

// The body takes up whatever the head and legs don't, so the three add up to the height.
pub fn Pose.torso_length(self) -> F64 { @height - @head_size() - @leg_length() }

// Half the width of the body.
pub fn Pose.girth(self) -> F64 { @height * mix(0.125, 0.092, @maturity) }

pub fn Pose.ankle_height(self) -> F64 { @height * 0.04 }

fn Pose.arm_length(self) -> F64 { @height * mix(0.33, 0.37, @maturity) }

fn Pose.heel_lift(self) -> F64 { @tiptoe * @height * 0.045 }

pub fn Pose.skeleton(self) -> Skeleton {
  bob = @gait.amount * (0.004 + 0.055 * (tau * @gait.cycles).cos().powi(2))
  hip = Point(
    -0.1 * @height * @stoop,
    @leg_length() * (1.0 - bob) * (1.0 - 0.4 * @stoop) + @heel_lift(),
  )
  lean = 58.0 * @stoop - 2.0 * @reach
  nod = 30.0 * @stoop - 9.0 * @reach
  head_top = hip.along(lean, @torso_length()).along(nod, @head_size())
  legs = [@leg(hip, -1.0), @leg(hip, 1.0)]
  Skeleton { hip, lean, head_top, nod, legs, arms: [@arm(hip, lean, -1.0), @arm(hip, lean, 1.0)] }
}

// Returns the least stoop that takes this figure under a beam, with room for its hair.
pub fn Pose.stoop_to_clear(self, beam: F64) -> F64 {
  for percent in 0..=100 {
    stoop = F64(percent) / 100.0
    if Pose { ..self, stoop }.skeleton().head_top.y + 0.3 * @head_size() <= beam { return stoop }
  }

  panic("the stage has no doorway that's too low to stoop through")
}

// `side` is 1 for the limb in front, and -1 for the one behind.
fn Pose.leg(self, hip: Point, side: F64) -> Leg {
  apart = side * @girth() * mix(0.44, 0.2, @gait.amount)
  root = hip.shifted(apart, 0.0)
  footing = Point(apart, 0.0).toward(@footfall(side).shifted(apart, 0.0), @gait.amount)
  ankle = footing.shifted(0.0, @ankle_height() + @heel_lift())
  toe = footing.shifted(@height * mix(0.1, 0.07, @tiptoe), 0.0)

  // The knee takes up whatever length the leg has to spare.
  spare = (@leg_length() - @ankle_height()).powi(2) - root.distance_to(ankle).powi(2)
  knee = root.toward(ankle, 0.5).along(root.bearing_to(ankle) - 90.0, 0.7 * max(spare, 0.0).sqrt())
  Leg { limb: Limb { root, joint: knee, end: ankle }, toe }
}

// For half of each cycle a foot is planted, and goes back as fast as the body goes on.
fn Pose.footfall(self, side: F64) -> Point {
  half_cycles = (2.0 * @gait.cycles + (1.0 - side) / 2.0).floor_mod(2.0)
  if half_cycles < 1.0 { return Point(@gait.step * (0.5 - half_cycles), 0.0) }
  swung = half_cycles - 1.0
  Point(@gait.step * (eased(swung) - 0.5), 0.045 * @height * (pi * swung).sin())
}

fn Pose.arm(self, hip: Point, lean: F64, side: F64) -> Limb {
  shoulder = hip.along(lean, @torso_length() * 0.79).along(lean + 90.0, side * @girth() * 0.6)

  // At rest, one hand reaches for a neighbor's, and the other goes back toward a partner's.
  resting = if side > 0.0 { mix(142.0, 166.0, @maturity) } else { 189.0 }
  trailing = if side < 0.0 { 80.0 * @stoop } else { 0.0 }
  swinging = 180.0 + trailing - side * (14.0 - 16.0 * (tau * @gait.cycles).cos())
  raised = if side > 0.0 { max(@reach, @offer) } else { @reach }
  bearing = mix(mix(resting, swinging, @gait.amount), if side > 0.0 { 32.0 } else { 350.0 }, raised)
  free_hand = shoulder.along(bearing, @arm_length() * mix(0.92, 1.05, raised))
  hand = if side < 0.0 and @grip is some(grip) {
    free_hand.toward(grip.at, grip.firmness)
  } else {
    free_hand
  }

  elbow = shoulder.toward(hand, 0.5)
    .along(shoulder.bearing_to(hand) + 90.0, @arm_length() * mix(0.17, side * 0.14, raised))
  Limb { root: shoulder, joint: elbow, end: hand }
}

// Returns where a point of the skeleton is in the room.
pub fn Pose.in_room(self, point: Point) -> Point { Point(@x + @facing * point.x, point.y) }
