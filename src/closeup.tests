// Looks at single points on the post, as they are at one tick of a finished SVG. It knows the paths
// from the first mark on, since nothing that's printed earlier can cover one. A dotted line counts
// as solid.
import ./paths { numbers_in }
import ./viewer { Viewer }

pub type Spot = (F64, F64)

// Its stroke reaches out from its outline, and all of it is between `left` and `right`.
data Shape { index: Int, outline: List<Spot>, reach: F64, is_filled: Bool, left: F64, right: F64 }

// Its shapes are in the order in which they're printed.
pub type Closeup { view: read Viewer, tick: Int, shapes: List<Shape> }

pub fn Closeup.new(view: Viewer, tick: Int) -> Closeup {
  first = view.inside(0, "title")[1]
  in_patterns = view.inside(0, "pattern").flat_map(pattern => view.inside(pattern, "path"))
  printed = view.inside(0, "path").filter(path => path > first and not in_patterns.has(path))
  Closeup { view, tick, shapes: printed.map(path => shape_of(view, path, tick)) }
}

fn shape_of(view: Viewer, index: Int, tick: Int) -> Shape {
  outline = view.outline(index, tick)
  is_stroked = not ["", "none"].has(view.inherited(index, "stroke"))
  reach = if is_stroked { numbers_in(view.inherited(index, "stroke-width"))[0] / 2.0 } else { 0.0 }
  xs = outline.map(spot => spot.0).sorted_by(x => x)
  Shape {
    index,
    outline,
    reach,
    is_filled: view.inherited(index, "fill") != "none",
    left: xs[0] - reach,
    right: xs[xs.size - 1] + reach,
  }
}

fn Shape.covers(self, spot: Spot) -> Bool {
  if not (@left < spot.0 < @right) { return false }
  var is_inside = false
  for nth, to in @outline {
    from = @outline[(nth + @outline.size - 1) % @outline.size]
    if nth > 0 and distance(spot, from, to) < @reach { return true }
    if (from.1 > spot.1) != (to.1 > spot.1)
        and spot.0 < from.0 + (to.0 - from.0) * (spot.1 - from.1) / (to.1 - from.1) {
      is_inside = not is_inside
    }
  }

  @is_filled and is_inside
}

// Returns how far a spot is from the nearest point of a straight line.
pub fn distance(spot: Spot, from: Spot, to: Spot) -> F64 {
  (across, up) = (to.0 - from.0, to.1 - from.1)
  (x, y) = (spot.0 - from.0, spot.1 - from.1)
  squared = across * across + up * up
  part = if squared == 0.0 { 0.0 } else { ((x * across + y * up) / squared).clamp(0.0, 1.0) }
  (x - part * across).hypot(y - part * up)
}

// Returns the path that's seen at a spot, or none for bare wood. Whatever is set to blend is seen
// through.
pub fn Closeup.seen(self, spot: Spot) -> Int? {
  @shapes.last_where(shape => {
    shape.covers(spot)
      and @view.opacity(shape.index, @tick) > 0.0
      and @view.inherited(shape.index, "style") != "mix-blend-mode:multiply"
  })?.index
}

// Returns what pointing at a spot gives: the title of the top path that takes the pointer, or of
// the nearest group around it that has one. The whole picture's doesn't count.
pub fn Closeup.pointed_at(self, spot: Spot) -> Text? {
  top = try @shapes.last_where(shape => {
    shape.covers(spot)
      and not @view.is_hidden(shape.index, @tick)
      and @view.inherited(shape.index, "pointer-events") != "none"
  })

  var index = top.index
  while index != 0 {
    first = @view.elements.get(index + 1)
    if first is some(title) and title.parent == index and title.tag == "title" { return title.text }
    index = @view.parent(index)
  }

  none
}
