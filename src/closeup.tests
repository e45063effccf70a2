// Looks at single points on the post, as they are at one tick of a finished SVG. It knows the paths
// from the first mark on, since nothing that's printed earlier can cover one. A dotted line counts
// as solid.
import ./paths { numbers_in }
import ./spots { Bounds, Spot }
import ./viewer { Viewer }

// Its stroke reaches out from its outline, and all of it is within its `bounds`.
data Shape { index: Int, outline: List<Spot>, reach: F64, is_filled: Bool, bounds: Bounds }

// Its shapes are in the order in which they're printed.
pub type Closeup { view: read Viewer, tick: Int, shapes: List<Shape> }

pub fn Closeup.new(view: Viewer, tick: Int) -> Closeup {
  first = view.inside(0, "title")[1]
  in_patterns = view.inside(0, "pattern").flat_map(pattern => view.inside(pattern, "path"))
  printed = view.inside(0, "path").filter(path => path > first and not in_patterns.has(path))
  Closeup { view, tick, shapes: printed.map(path => shape_of(view, path, tick)) }
}

fn shape_of(view: Viewer, index: Int, tick: Int) -> Shape {
  outline = view.outline(index, tick)
  is_stroked = not ["", "none"].has(view.inherited(index, "stroke"))
  reach = if is_stroked { numbers_in(view.inherited(index, "stroke-width"))[0] / 2.0 } else { 0.0 }
  is_filled = view.inherited(index, "fill") != "none"
  Shape { index, outline, reach, is_filled, bounds: Bounds.around(outline).widened(reach) }
}

// Returns a close-up that's only good for these spots, and is much quicker to ask about them.
pub fn Closeup.around(self, spots: [Spot]) -> Closeup {
  area = Bounds.around(spots)
  Closeup {
    view: @view,
    tick: @tick,
    shapes: @shapes.filter(shape => not shape.bounds.is_clear_of(area)),
  }
}

fn Shape.covers(self, spot: Spot) -> Bool {
  if not (@bounds.left < spot.x < @bounds.right) { return false }
  is_on_stroke = any i in 1..@outline.size {
    spot.distance_to_line(@outline[i - 1], @outline[i]) < @reach
  }

  is_on_stroke or (@is_filled and spot.is_inside(@outline))
}

// Returns the path that's seen at a spot, or none for bare wood. Whatever is set to blend is seen
// through.
pub fn Closeup.seen(self, spot: Spot) -> Int? {
  @shapes.last_where(shape => {
    shape.covers(spot)
      and @view.opacity(shape.index, @tick) > 0.0
      and @view.inherited(shape.index, "style") != "mix-blend-mode:multiply"
  })?.index
}

// Returns what pointing at a spot gives: the title of the top path that takes the pointer, or of
// the nearest group around it that has one. The whole picture's doesn't count.
pub fn Closeup.pointed_at(self, spot: Spot) -> Text? {
  top = try @shapes.last_where(shape => {
    shape.covers(spot)
      and not @view.is_hidden(shape.index, @tick)
      and @view.inherited(shape.index, "pointer-events") != "none"
  })

  var index = top.index
  while index != 0 {
    first = @view.elements.get(index + 1)
    if first is some(title) and title.parent == index and title.tag == "title" { return title.text }
    index = @view.parent(index)
  }

  none
}
