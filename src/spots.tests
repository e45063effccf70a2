// Places in a picture, for the tests. They share no code with the program's own points.

pub data Spot { x: F64, y: F64 }

pub fn Spot.new(x: F64, y: F64) -> Spot { Spot { x, y } }

pub fn Spot.toward(self, other: Spot, part: F64) -> Spot {
  Spot(@x * (1.0 - part) + other.x * part, @y * (1.0 - part) + other.y * part)
}

pub fn Spot.distance_to(self, other: Spot) -> F64 { (other.x - @x).hypot(other.y - @y) }

// Returns how far this is from the nearest point of a straight line.
pub fn Spot.distance_to_line(self, from: Spot, to: Spot) -> F64 {
  (across, up) = (to.x - from.x, to.y - from.y)
  (x, y) = (@x - from.x, @y - from.y)
  squared = across * across + up * up
  part = if squared == 0.0 { 0.0 } else { ((x * across + y * up) / squared).clamp(0.0, 1.0) }
  (x - part * across).hypot(y - part * up)
}

// Counts the edges that are crossed by going right. An outline that's open is closed by a straight
// edge.
pub fn Spot.is_inside(self, outline: [Spot]) -> Bool {
  var is_odd = false
  for nth, to in outline {
    from = outline[(nth + outline.size - 1) % outline.size]
    if (from.y > @y) == (to.y > @y) { continue }
    if @x < from.x + (to.x - from.x) * (@y - from.y) / (to.y - from.y) { is_odd = not is_odd }
  }

  is_odd
}

pub data Bounds { left: F64, right: F64, bottom: F64, top: F64 }

pub fn Bounds.around(spots: [Spot]) -> Bounds {
  xs = spots.map(spot => spot.x).sorted_by(x => x)
  ys = spots.map(spot => spot.y).sorted_by(y => y)
  Bounds { left: xs[0], right: xs[xs.size - 1], bottom: ys[0], top: ys[ys.size - 1] }
}

pub fn Bounds.widened(self, margin: F64) -> Bounds {
  Bounds {
    left: @left - margin,
    right: @right + margin,
    bottom: @bottom - margin,
    top: @top + margin,
  }
}

// A spot on the very edge doesn't count.
pub fn Bounds.holds(self, spot: Spot) -> Bool {
  @left < spot.x < @right and @bottom < spot.y < @top
}

pub fn Bounds.is_clear_of(self, other: Bounds) -> Bool {
  other.right < @left or @right < other.left or other.top < @bottom or @top < other.bottom
}

const wedge: List<Spot> = [Spot(0.0, 0.0), Spot(4.0, 0.0), Spot(4.0, 3.0)]

expect Spot(3.0, 1.0).is_inside(wedge) and not Spot(1.0, 2.0).is_inside(wedge)
expect Spot(2.0, 5.0).distance_to_line(wedge[0], wedge[1]) == 5.0
expect Spot(7.0, 4.0).distance_to_line(wedge[0], wedge[1]) == 5.0
expect Bounds.around(wedge) == Bounds { left: 0.0, right: 4.0, bottom: 0.0, top: 3.0 }
