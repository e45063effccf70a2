// Points in millimeters, with y going up, and the curves that ease one pose into the next.
import math { pi }

pub data Point { x: F64, y: F64 }

pub fn Point.new(x: F64, y: F64) -> Point { Point { x, y } }

pub fn Point.shifted(self, x: F64, y: F64) -> Point { Point(@x + x, @y + y) }

// Returns the point that's `distance` away. 0 degrees is straight up, and 90 is toward positive x.
pub fn Point.along(self, degrees: F64, distance: F64) -> Point {
  @shifted(distance * degrees.to_radians().sin(), distance * degrees.to_radians().cos())
}

pub fn Point.bearing_to(self, other: Point) -> F64 {
  (other.x - @x).atan2(other.y - @y).to_degrees()
}

pub fn Point.distance_to(self, other: Point) -> F64 { (other.x - @x).hypot(other.y - @y) }

pub fn Point.toward(self, other: Point, part: F64) -> Point {
  Point(mix(@x, other.x, part), mix(@y, other.y, part))
}

// Returns the coordinates as SVG wants them, with y going down.
pub fn Point.numbers(self) -> List<F64> { [@x, -@y] }

// Ends exactly on `to`, which the arithmetic alone can miss, so that the loop closes exactly.
pub fn mix(from: F64, to: F64, part: F64) -> F64 {
  if part == 1.0 { to } else { from + (to - from) * part }
}

// Returns how much of something that takes `ticks` from `start` has happened, from 0 to 1.
pub fn progress(tick: Int, start: Int, ticks: Int) -> F64 {
  (F64(tick - start) / F64(ticks)).clamp(0.0, 1.0)
}

// Goes from 0 to 1 as `part` does, but starts and stops gently.
pub fn eased(part: F64) -> F64 {
  within = part.clamp(0.0, 1.0)
  within * within * (3.0 - 2.0 * within)
}

// Goes from 0 up to 1, lingers, and is back at 0 when `part` is 1.
pub fn swell(part: F64) -> F64 { eased(1.1 * (pi * part).sin()) }

pub fn Point.mirrored(self) -> Point { Point(-@x, @y) }
