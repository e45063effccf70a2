// Draws a family, and finds the parts of the picture by name, so that the tests needn't know how
// their elements are nested.
import ./family { Age, Height, Person, last_birthday }
import ./party { Party }
import ./picture
import ./spots { Spot }
import ./stage { Stage }
import ./units { Unit }
import ./viewer { Viewer }

// A finished picture, with the plans that it was drawn from.
pub data Scene { party: Party, stage: Stage, view: Viewer }

pub fn Scene.new(
  people: [Person],
  seed: Int = 7,
  unit: Unit = :centimeters,
  door: Height? = none,
) -> Scene {
  party = Party(people)
  stage = Stage(party, door)
  Scene { party, stage, view: Viewer(picture.draw(people, seed, unit, door)) }
}

pub type Side = back | front

// The elements of one person. `feet` is the group that carries them across the floor, and each limb
// is one path.
pub data DrawnFigure {
  view: read Viewer,
  whole: Int,
  feet: Int,
  head: Int,
  arms: List<Int>,
  legs: List<Int>,
}

// Returns the figure that grows up, and comes back as a toddler.
pub fn Scene.child(self, place: Int) -> DrawnFigure { DrawnFigure(@view, "child-{place}") }

// Returns the grown-up who leads that toddler in.
pub fn Scene.leader(self, place: Int) -> DrawnFigure { DrawnFigure(@view, "leader-{place}") }

fn DrawnFigure.new(view: Viewer, id: Str) -> DrawnFigure {
  whole = view.get(id)
  [feet] = view.directly_inside(whole, "g") else panic("one group moves a figure")
  [body] = view.directly_inside(feet, "g") else panic("one group turns a figure round")
  arms = Side.all.flat_map(side => view.inside(view.get("{id}-arm-{Int(side)}"), "path"))

  // The legs are the only paths that have no group of their own.
  legs = view.directly_inside(body, "path")
  DrawnFigure { view, whole, feet, head: view.get("{id}-head"), arms, legs }
}

pub fn DrawnFigure.ink(self) -> Text { @view.inherited(@whole, "fill") }

pub fn DrawnFigure.silhouette(self, tick: Int) -> List<Spot> { @view.silhouette(@whole, tick) }

pub fn DrawnFigure.footing(self, tick: Int) -> Spot { @view.locate(@feet, tick) }

// A head is carved 100 high, from the top of the hair down, and facing right.
pub fn DrawnFigure.head_top(self, tick: Int) -> Spot { @view.locate(@head, tick) }

pub fn DrawnFigure.nose(self, tick: Int) -> Spot { @view.locate(@head, tick, Spot(50.0, 60.0)) }

pub fn DrawnFigure.chin(self, tick: Int) -> Spot { @view.locate(@head, tick, Spot(0.0, 100.0)) }

pub fn DrawnFigure.faces_right(self, tick: Int) -> Bool {
  @view.locate(@head, tick, Spot(1.0, 0.0)).x > @head_top(tick).x
}

pub fn DrawnFigure.head_scale(self, tick: Int) -> F64 {
  [_, tall] = @view.elements[@view.parent(@head)].numbers("transform", tick)
    else panic("a head is scaled both ways")
  tall
}

pub fn DrawnFigure.arm(self, side: Side) -> Int { @arms[Int(side)] }

// An arm's outline goes down one edge, round the hand, and up the other edge.
pub fn DrawnFigure.wrist(self, side: Side, tick: Int) -> Spot {
  [_shoulder, _elbow, one_edge, _palm, _thumb, other_edge, ..] =
    @view.points(@arm(side), tick) else panic("an arm has a hand")
  one_edge.toward(other_edge, 0.5)
}

pub fn DrawnFigure.back_heel(self, tick: Int) -> Spot {
  [_hip, _knee, _ankle, heel, ..] =
    @view.points(@legs[Int(Side.back)], tick) else panic("a leg has a foot")
  heel
}

// A mark runs from its left end to its right. `band` is its path of ink, and `level` is the dotted
// line that comes to it from the head.
pub data DrawnMark {
  band: Int,
  level: Int,
  from: Spot,
  to: Spot,
  hover_text: Text,
  numerals: List<Int>,
}

pub fn Scene.has_mark(self, place: Int, age: Age) -> Bool {
  @view.find("mark-{place}-{age}") is not none
}

pub fn Scene.mark(self, place: Int, age: Age) -> DrawnMark {
  band = @view.get("mark-{place}-{age}")
  [from, to] = @view.outline(band, 0) else panic("a mark is straight")
  group = @view.parent(band)
  [hover_text] = @view.texts(@view.inside(group, "title")) else panic("a mark has one title")
  level = @view.get("level-{place}-{age}")
  DrawnMark { band, level, from, to, hover_text, numerals: @view.inside(group, "text") }
}

// Returns a child's marks, from the youngest up.
pub fn Scene.marks(self, place: Int) -> List<DrawnMark> {
  @party.row[place].marks.map(mark => @mark(place, mark.age))
}

// A child has a tag of their own for each stop. `card` is its outline, and `texts` are the name and
// then any reading.
pub data DrawnTag { view: read Viewer, card: Int, texts: List<Int> }

pub fn Scene.tag(self, place: Int, age: Age) -> DrawnTag {
  card = @view.get("tag-{place}-{age}")
  DrawnTag { view: @view, card, texts: @view.inside(@view.parent(card), "text") }
}

// Returns a child's tags, in the order of the stops.
pub fn Scene.tags(self, place: Int) -> List<DrawnTag> {
  @party.stops.map(stop => @tag(place, stop.age))
}

pub fn DrawnTag.shows(self, tick: Int) -> Bool { @view.opacity(@card, tick) > 0.0 }

// The string is tied to the `tip`.
pub data Corners {
  tip: Spot,
  upper_left: Spot,
  upper_right: Spot,
  lower_right: Spot,
  lower_left: Spot,
}

pub fn DrawnTag.corners(self, tick: Int) -> Corners {
  [tip, upper_left, upper_right, lower_right, lower_left] =
    @view.points(@card, tick) else panic("a tag has five corners")
  Corners { tip, upper_left, upper_right, lower_right, lower_left }
}

// Returns the corners of the one tag of a child's that shows at a tick.
pub fn showing(tags: [DrawnTag], tick: Int) -> Corners {
  [tag] = tags.filter(tag => tag.shows(tick)) else panic("one tag shows")
  tag.corners(tick)
}

// There's a flame for each birthday, carved 58 high. One that isn't lit yet has no height.
pub fn Scene.flame_heights(self, tick: Int) -> List<F64> {
  List.filled_by(last_birthday, nth => {
    flame = @view.get("flame-{nth}")
    @view.locate(flame, tick, Spot(0.0, -58.0)).y - @view.locate(flame, tick).y
  })
}
