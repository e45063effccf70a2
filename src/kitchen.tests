// These tests play the finished SVG, and measure its floor and a family's own doorway.
import ./family { Height, Person, aged }
import ./samples { Sample, person, rosa_and_joe }
import ./scene { Scene }
import ./spots { Bounds, Spot }
import ./viewer { Viewer }

// Turning a plank on its side leaves a rounding error, so these are to a hundredth of a millimeter.
fn Viewer.bounds(self, path: Int, tick: Int = 0) -> Bounds {
  Bounds.around(@outline(path, tick).map(point => Spot(point.x.round_to(2), point.y.round_to(2))))
}

// Returns the shapes of one color in the doorframe. The table and the window are at negative x.
fn Viewer.by_the_door(self, fill: Str) -> List<Bounds> {
  @inside(0, "path")
    .filter(path => @inherited(path, "fill") == fill)
    .map(path => @bounds(path))
    .filter(shape => shape.right > 0.0)
}

fn Viewer.opening(self) -> Bounds {
  [opening] = @by_the_door("#fbe6a8") else panic("there's one doorway")
  opening
}

fn expect_their_own_door(people: [Person], door: Height) {
  scene = Scene(people, door: door)
  Scene { party, view, .. } = scene
  opening = view.opening()
  expect opening.bottom == 0.0 and opening.top == F64(door)
  expect opening.right - opening.left == 820.0

  // The wood ends where the opening begins, and the transom shows between the two beams.
  [beam, post, far_post, cap] = view.by_the_door(inks.wood) else panic("a frame has four planks")
  [transom] = view.by_the_door("#d3e4de") else panic("there's one transom")
  expect beam == Bounds { ..opening, bottom: opening.top, top: opening.top + 90.0 }
  expect transom == Bounds { ..opening, bottom: opening.top, top: cap.bottom }
  expect cap.bottom - beam.top >= 240.0
  expect post.right == opening.left and far_post.left == opening.right
  expect post.top == cap.bottom and far_post.top == cap.bottom

  for place, child in party.row {
    for mark in child.marks {
      drawn = scene.mark(place, mark.age)
      expect drawn.from.y == F64(mark.height) and drawn.to.y == F64(mark.height)
      expect F64(mark.height) < post.top
    }
  }

  expect_trimmings_above(cap.top, scene)
}

// The headline and the pennants are above the frame and inside the picture, even in a gust.
fn expect_trimmings_above(frame: F64, scene: Scene) {
  Scene { party, view, .. } = scene
  edges = view.edges()
  words = view.inside(0, "text").filter(text => {
    ["Everyone is", "seven", "eighteen", "grown"].has(view.elements[text].text)
  })

  expect words.size == 4
  for text in words {
    expect frame < view.in_text(text, 0, up: -0.22).y
      and view.in_text(text, 0, up: 0.92).y < edges.top
  }

  pennants =
    view.inside(0, "path").filter(path => view.elements[path].attribute("d") == "M-58 0H58L0 150Z")
  expect pennants.size > 10
  for pennant in pennants {
    for day in party.birthdays() {
      swung = view.bounds(pennant, day.start + 5)
      expect frame < swung.bottom and swung.top < edges.top
      expect edges.left < swung.left and swung.right < edges.right
    }
  }
}

test "a door is as high as it was given, with its transom and the trimmings above it" {
  door: Height = each(1220, 1650, 1830, 1981, 2750)
  expect_their_own_door(rosa_and_joe(), door)
}

test "the lowest door of all is drawn for a family that's small enough" {
  expect_their_own_door([person("Thumbelina", 1835, [(18, 450)])], 300)
}

test "the highest door fits each sample family's room" {
  expect_their_own_door(each(Sample.all).people(), 2750)
}

test "Joe's mark at eighteen is level with the top of a door of his own height" {
  scene = Scene(rosa_and_joe(), door: 1830)
  (mark, top) = (scene.mark(0, aged(18)), scene.view.opening().top)
  expect mark.from.y == top and mark.to.y == top
}

test "a door changes no height, mark, tag or crown" {
  people = Sample.invented.people()
  door: Height = each(1400, 2750)
  Scene { party, view: before, .. } = Scene(people)
  after = Scene(people, door: door).view
  expect after.texts(after.inside(0, "text")) == before.texts(before.inside(0, "text"))
  for stop in party.stops {
    tick = stop.end - 1
    expect after.locate(after.get("crown"), stop.end)
      == before.locate(before.get("crown"), stop.end)
    for place in 0..party.row.size {
      var ids: List<Text> = ["child-{place}", "tag-{place}-{stop.age}"]
      if stop.measured.has(place) { ids.push("mark-{place}-{stop.age}") }
      for id in ids { expect after.shape(id, tick) == before.shape(id, tick) }
    }
  }
}

fn Viewer.shape(self, id: Str, tick: Int) -> List<Spot> {
  index = @get(id)
  if @elements[index].tag == "path" { @outline(index, tick) } else { @silhouette(index, tick) }
}

test "heights are measured from the floor that's drawn" {
  view = Scene(Sample.alone.people()).view
  floor = view.inside(0, "path").first_where(path => view.inherited(path, "fill") == "url(#tiles)")
  expect floor is some(tiles) and Bounds.around(view.outline(tiles, 0)).top == 0.0
}
