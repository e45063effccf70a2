// Plays a finished SVG as a browser would, so that tests can ask where things are at any tick. It
// reads only the text, and shares no code with the program.
import ./paths { numbers_in }
import ./spots { Bounds, Spot }

pub data Element {
  tag: Text,
  attributes: Map<Text, Text>,
  text: Text,
  parent: Int?,
  animation: Animation?,
}

pub data Animation { attribute: Text, is_discrete: Bool, keys: List<Key> }
pub data Key { tick: Int, numbers: List<F64> }
pub data Viewer { elements: List<Element>, ids: Map<Text, Int>, ticks: Int }

pub fn Viewer.new(svg: Str) -> Viewer {
  var elements = List<Element>(), ids = Map<Text, Int>(), open = List<Int>(), ticks = 0
  for piece in svg.split('<') {
    (inside, some(text)) = piece.cut('>') else continue
    if inside.starts_with("/") {
      closed = open.pop() else panic("an end tag closes something")
      expect "/{elements[closed].tag}" == inside
      continue
    }

    element = Element {
      tag: inside.cut(' ').0,
      attributes: attributes_in(inside),
      text,
      parent: open.last(),
      animation: none,
    }

    if element.tag.starts_with("animate") {
      milliseconds = numbers_in(element.attribute("dur"))[0].to_int() else panic("dur is whole")
      expect ticks == 0 or ticks * 80 == milliseconds
      ticks = milliseconds / 80
      edit animated = elements[open[open.size - 1]]
      animated.animation = animation_of(element, animated, ticks)
    } else {
      if not inside.ends_with("/") { open.push(elements.size) }
      if element.attributes.get("id") is some(id) and not ids.has(id) { ids[id] = elements.size }
      elements.push(element)
    }
  }

  expect open.is_empty()
  Viewer { elements, ids, ticks }
}

fn attributes_in(tag: Str) -> Map<Text, Text> {
  var attributes = Map<Text, Text>()
  for pair in tag.split('\'').list().chunks(2) {
    [before, value] = pair else continue
    name = before.words().last() else panic("a value has a name")
    attributes[name.trim_suffix("=")] = value
  }

  attributes
}

// Refuses any animation that a browser would play otherwise than this viewer does.
fn animation_of(element: Element, target: Element, ticks: Int) -> Animation {
  known = ["attributeName", "type", "calcMode", "dur", "repeatCount", "keyTimes", "values"]
  expect element.attributes.all((name, _) => known.has(name))
  expect element.attribute("repeatCount") == "indefinite"
  expect element.attribute("dur").ends_with("ms")

  attribute = element.attribute("attributeName")
  expect target.animation is none and target.attributes.has(attribute)
  expect element.tag == if attribute == "transform" { "animateTransform" } else { "animate" }
  if attribute == "transform" {
    expect element.attribute("type") == target.attribute("transform").cut('(').0
  }

  is_discrete = element.attributes.has("calcMode")
  if is_discrete { expect element.attribute("calcMode") == "discrete" }
  Animation { attribute, is_discrete, keys: keys_of(element, ticks) }
}

fn keys_of(animation: Element, ticks: Int) -> List<Key> {
  times = numbers_in(animation.attribute("keyTimes"))
  values = animation.attribute("values").split(';').list()
  expect times.size == values.size and times[0] == 0.0 and times[times.size - 1] == 1.0
  keys = List.filled_by(times.size, i => {
    Key { tick: (times[i] * F64(ticks)).round().to_int_clamped(), numbers: value_of(values[i]) }
  })

  expect keys.map(key => key.tick).is_sorted()
  keys
}

pub fn Element.attribute(self, name: Str) -> Str {
  @attributes.get(name) else panic("<{@tag}> has no {name}")
}

// Returns the numbers that an attribute holds at a tick.
pub fn Element.numbers(self, name: Str, tick: Int) -> List<F64> {
  if @animation is some(animation) and animation.attribute == name { return animation.at(tick) }
  value_of(@attribute(name))
}

fn value_of(text: Str) -> List<F64> {
  match text {
    "visible" => [1.0]
    "hidden" => [0.0]
    else => numbers_in(text)
  }
}

pub fn Animation.at(self, tick: Int) -> List<F64> {
  next = @keys.partition_point(key => key.tick <= tick)
  from = @keys[next - 1]
  if next == @keys.size or @is_discrete { return from.numbers }
  to = @keys[next]
  part = F64(tick - from.tick) / F64(to.tick - from.tick)
  List.filled_by(from.numbers.size, i => from.numbers[i] + (to.numbers[i] - from.numbers[i]) * part)
}

// Returns what a viewer that can't animate would show, which is the same at every tick.
pub fn Viewer.still(self) -> Viewer {
  elements = @elements.map(element => Element { ..element, animation: none })
  Viewer { elements, ids: @ids, ticks: 0 }
}

// Returns the edges of the whole picture.
pub fn Viewer.edges(self) -> Bounds {
  [x, y, width, height] = @elements[0].numbers("viewBox", 0) else panic("a box has four numbers")
  Bounds { left: x, right: x + width, bottom: -(y + height), top: -y }
}

pub fn Viewer.find(self, id: Str) -> Int? { try @ids.get(id) }

pub fn Viewer.get(self, id: Str) -> Int { @find(id) else panic("nothing is called {id}") }

// Returns the elements of one kind that are inside this one, however deeply.
pub fn Viewer.inside(self, outer: Int, tag: Str) -> List<Int> {
  var found = List<Int>()
  for index in outer + 1..@elements.size {
    if (@elements[index].parent else -1) < outer { break }
    if @elements[index].tag == tag { found.push(index) }
  }

  found
}

pub fn Viewer.directly_inside(self, outer: Int, tag: Str) -> List<Int> {
  @inside(outer, tag).filter(index => @parent(index) == outer)
}

// Returns what each of these elements says.
pub fn Viewer.texts(self, indexes: [Int]) -> List<Text> {
  indexes.map(index => copy @elements[index].text)
}

// Returns all the text that shows at a tick, in the order in which it's printed.
pub fn Viewer.words(self, tick: Int) -> List<Text> {
  @texts(@inside(0, "text").filter(text => @opacity(text, tick) > 0.0))
}

pub fn Viewer.parent(self, index: Int) -> Int {
  @elements[index].parent else panic("that's the top")
}

// Returns an attribute such as `fill`, which an element takes from its groups if it has none.
pub fn Viewer.inherited(self, index: Int, name: Str) -> Text {
  element = @elements[index]
  if element.attributes.get(name) is some(own) { return own }
  if element.parent is some(parent) { @inherited(parent, name) } else { "" }
}

// Returns where a point of an element is in the picture, with y going up from the floor.
pub fn Viewer.locate(self, index: Int, tick: Int, point: Spot = Spot(0.0, 0.0)) -> Spot {
  @locate_all(index, tick, [point])[0]
}

fn Viewer.locate_all(self, index: Int, tick: Int, take points: List<Spot>) -> List<Spot> {
  element = @elements[index]
  var moved = points
  if element.attributes.get("transform") is some(transform) {
    moved = match (transform.cut('(').0, element.numbers("transform", tick)[..]) {
      ("translate", [right, down]) => moved.map(at => Spot(at.x + right, at.y + down))
      ("scale", [both]) => moved.map(at => Spot(at.x * both, at.y * both))
      ("scale", [wide, tall]) => moved.map(at => Spot(at.x * wide, at.y * tall))
      ("rotate", [degrees]) => {
        (sin, cos) = (degrees.to_radians().sin(), degrees.to_radians().cos())
        moved.map(at => Spot(at.x * cos - at.y * sin, at.x * sin + at.y * cos))
      }
      else => panic("the viewer doesn't know {transform}")
    }
  }

  parent = element.parent else return moved.map(at => Spot(at.x, -at.y))
  @locate_all(parent, tick, moved)
}

// Returns points along a path, where they are in the picture. A straight line gives just its ends.
pub fn Viewer.outline(self, index: Int, tick: Int) -> List<Spot> {
  element = @elements[index]
  @locate_all(index, tick, paths.traced(element.attribute("d"), element.numbers("d", tick)))
}

// Returns where the numbers in a path are in the picture, including a curve's control points.
pub fn Viewer.points(self, index: Int, tick: Int) -> List<Spot> {
  pairs = @elements[index].numbers("d", tick).chunks(2).map(pair => Spot(pair[0], pair[1]))
  @locate_all(index, tick, pairs)
}

// Returns points all round the shapes in a group, such as a whole figure.
pub fn Viewer.silhouette(self, group: Int, tick: Int) -> List<Spot> {
  @inside(group, "path").flat_map(path => @outline(path, tick))
}

// Returns a point of some text, in ems along its line and up from its baseline.
pub fn Viewer.in_text(self, index: Int, tick: Int, along: F64 = 0.0, up: F64 = 0.0) -> Spot {
  em = numbers_in(@inherited(index, "font-size"))[0]
  [x, y] = ["x", "y"].map(name => numbers_in(@elements[index].attributes.get(name) else "0")[0])
    else panic("that's two numbers")
  @locate(index, tick, Spot(x + along * em, y - up * em))
}

// What's hidden can be neither seen nor pointed at. What's only faded out can still be pointed at.
pub fn Viewer.is_hidden(self, index: Int, tick: Int) -> Bool {
  element = @elements[index]
  if element.attributes.has("visibility") { return element.numbers("visibility", tick) == [0.0] }
  element.parent is some(parent) and @is_hidden(parent, tick)
}

pub fn Viewer.opacity(self, index: Int, tick: Int) -> F64 {
  if @is_hidden(index, tick) { 0.0 } else { @fading(index, tick) }
}

fn Viewer.fading(self, index: Int, tick: Int) -> F64 {
  element = @elements[index]
  own = if element.attributes.has("opacity") { element.numbers("opacity", tick)[0] } else { 1.0 }
  own * if element.parent is some(parent) { @fading(parent, tick) } else { 1.0 }
}

// Returns whether any of these points of an element is left uncut by the clips around it.
pub fn Viewer.shows_any(self, index: Int, points: [Spot]) -> Bool {
  element = @elements[index]
  var left = copy points
  if element.attributes.get("clip-path") is some(url) {
    clip = @get(url.trim_prefix("url(#").trim_suffix(")"))
    [rect] = @inside(clip, "rect") else panic("the viewer only knows a clip of one rectangle")
    [x, y, width, height] = ["x", "y", "width", "height"].map(
      name => @elements[rect].numbers(name, 0)[0]
    ) else panic("that's four numbers")
    uncut = Bounds.around(@locate_all(index, 0, [Spot(x, y), Spot(x + width, y + height)]))
    left.retain(point => uncut.holds(point))
  }

  if element.parent is some(parent) { @shows_any(parent, left) } else { not left.is_empty() }
}
