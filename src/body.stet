// Turns a pose into the places of a figure's parts, at any age and height.
import ./geometry { Point, mix }

pub data Pose {
  x: F64,
  facing: F64,  // 1 is to the right, and -1 to the left.
  height: F64,
  maturity: F64,     // 0 has a toddler's proportions, and 1 a grown-up's.
  reach: F64 = 0.0,  // 1 has both arms overhead.
  tiptoe: F64 = 0.0,
}

// A limb is one curve from its root to its end, which bows toward `joint`.
pub data Limb { root: Point, joint: Point, end: Point }

pub data Leg { limb: Limb, toe: Point }

// Points are measured from the floor under the figure, as if it faced right. Angles are degrees
// forward.
pub data Skeleton {
  hip: Point,
  lean: F64,
  head_top: Point,
  nod: F64,
  legs: [Leg; 2],
  arms: [Limb; 2],
}

pub fn Pose.head_size(self) -> F64 { @height * mix(0.26, 0.155, @maturity) }

pub fn Pose.leg_length(self) -> F64 { @height * mix(0.34, 0.47, @maturity) }

// The body takes up whatever the head and legs don't, so the three add up to the height.
pub fn Pose.torso_length(self) -> F64 { @height - @head_size() - @leg_length() }

// Half the width of the body.
pub fn Pose.girth(self) -> F64 { @height * mix(0.125, 0.092, @maturity) }

pub fn Pose.ankle_height(self) -> F64 { @height * 0.04 }

fn Pose.arm_length(self) -> F64 { @height * mix(0.33, 0.37, @maturity) }

fn Pose.heel_lift(self) -> F64 { @tiptoe * @height * 0.045 }

pub fn Pose.skeleton(self) -> Skeleton {
  hip = Point(0.0, @leg_length() + @heel_lift())
  lean = -3.0 * @reach
  nod = -14.0 * @reach
  head_top = hip.along(lean, @torso_length()).along(nod, @head_size())
  legs = [@leg(hip, -1.0), @leg(hip, 1.0)]
  Skeleton { hip, lean, head_top, nod, legs, arms: [@arm(hip, lean, -1.0), @arm(hip, lean, 1.0)] }
}

// `side` is 1 for the limb in front, and -1 for the one behind.
fn Pose.leg(self, hip: Point, side: F64) -> Leg {
  root = hip.shifted(side * @girth() * 0.42, 0.0)
  footing = Point(side * @girth() * 0.46, 0.0)
  ankle = footing.shifted(0.0, @ankle_height() + @heel_lift())
  toe = footing.shifted(@height * mix(0.1, 0.07, @tiptoe), 0.0)
  Leg { limb: Limb { root, joint: root.toward(ankle, 0.5), end: ankle }, toe }
}

fn Pose.arm(self, hip: Point, lean: F64, side: F64) -> Limb {
  shoulder = hip.along(lean, @torso_length() * 0.79).along(lean + 90.0, side * @girth() * 0.6)

  // At rest, one hand reaches for a neighbor's, and the other goes back toward a partner's.
  resting = if side > 0.0 { mix(142.0, 166.0, @maturity) } else { 189.0 }
  bearing = mix(resting, 180.0 - side * 156.0, @reach)
  hand = shoulder.along(bearing, @arm_length() * mix(0.92, 1.05, @reach))
  elbow =
    shoulder.toward(hand, 0.5).along(bearing + 90.0, @arm_length() * mix(0.17, side * 0.14, @reach))
  Limb { root: shoulder, joint: elbow, end: hand }
}

// Returns where a point of the skeleton is in the room.
pub fn Pose.in_room(self, point: Point) -> Point { Point(@x + @facing * point.x, point.y) }
