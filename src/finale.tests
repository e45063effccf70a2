// These tests play the finished SVG, and follow the whole of each figure out of the room and back.
import ./family { Height, Person }
import ./samples { AnyFamily, Sample, between_birthdays, lowest_door, person, rosa_and_joe }
import ./scene { DrawnFigure, Scene }
import ./spots { Spot }

// One figure at one tick. It's `in_view` unless the wall or the picture's edge hides all of it.
data Frame {
  tick: Int,
  is_on: Bool,
  in_view: Bool,
  x: F64,
  faces_right: Bool,
  head_top: Spot,
  head_size: F64,
  outline: List<Spot>,
}

fn Frame.is_seen(self) -> Bool { @is_on and @in_view }

// Returns a figure's frames from the last birthday until the loop starts again.
fn Scene.follow(self, figure: DrawnFigure) -> List<Frame> {
  start = @party.birthday(last_birthday).end
  List.filled_by(@view.ticks + 1 - start, nth => {
    tick = start + nth
    outline = figure.silhouette(tick)
    Frame {
      tick,
      is_on: @view.opacity(figure.whole, tick) > 0.0,
      in_view: @view.shows_any(figure.whole, outline),
      x: figure.footing(tick).x,
      faces_right: figure.faces_right(tick),
      head_top: figure.head_top(tick),
      head_size: figure.head_scale(tick),
      outline,
    }
  })
}

// The doorway is drawn where the other checks take it to be, and the wall beyond it is what hides
// people. Anyone in the room or the doorway can be seen.
fn expect_a_wall_beyond_the_door(scene: Scene) {
  Scene { stage, view, .. } = scene
  (left, right, top) = (F64(stage.door_left), F64(stage.door_right), F64(stage.lintel))
  opening = [Spot(left, 0.0), Spot(left, top), Spot(right, top), Spot(right, 0.0), Spot(left, 0.0)]
  expect view.inside(0, "path").any(path => {
    view.inherited(path, "fill") == "#fbe6a8" and view.outline(path, 0) == opening
  })

  child = scene.child(0).whole
  for y in [0.0, F64(stage.frame_top)] {
    edges = [F64(stage.left) - 1.0, F64(stage.left) + 1.0, right - 1.0, right + 1.0]
    expect edges.map(x => view.shows_any(child, [Spot(x, y)])) == [false, true, true, false]
  }
}

// Nobody is seen to appear, vanish, leap or change their size.
fn expect_no_magic_in_view(frames: [Frame]) {
  for i in 1..frames.size {
    (before, after) = (frames[i - 1], frames[i])
    if before.is_on != after.is_on { expect not after.in_view }
    if before.is_on and (before.in_view or after.in_view) {
      expect after.head_size == before.head_size and (after.x - before.x).abs() <= 81.0
    }
  }
}

// The feet can glide while the head leaps, as in a stoop that's too sudden, so it's followed too.
fn expect_a_steady_head(scene: Scene, figure: DrawnFigure, frames: [Frame]) {
  Scene { stage, view, .. } = scene
  for i in 1..frames.size {
    (before, after) = (frames[i - 1], frames[i])
    was_in_view = F64(stage.left) < before.head_top.x < F64(stage.door_right)
    if was_in_view and view.opacity(figure.head, before.tick) > 0.0 {
      expect after.head_top.distance_to(before.head_top) < 80.0 + F64(stage.frame_top) / 5.0
      expect view.opacity(figure.head, after.tick) > 0.0
    }
  }
}

fn expect_nobody_to_walk_backward(frames: [Frame]) {
  for i in 1..frames.size {
    (before, after) = (frames[i - 1], frames[i])
    if before.is_seen() and after.x != before.x {
      expect before.faces_right == (after.x > before.x)
    }
  }
}

// The tags hang across the doorway, so they have to be down before anyone reaches it.
fn expect_no_tags_in_the_way(scene: Scene, frames: [Frame]) {
  tags = scene.tags(0)
  for frame in frames {
    if frame.is_seen() and frame.outline.any(point => point.x > F64(scene.stage.door_left)) {
      expect not tags.any(tag => tag.shows(frame.tick))
    }
  }
}

// No hair, back or hand touches the top of the doorway.
fn expect_headroom(stage: Stage, frames: [Frame]) {
  for frame in frames.filter(frame => frame.is_on) {
    for point in frame.outline {
      if F64(stage.door_left) <= point.x <= F64(stage.door_right) {
        expect point.y < F64(stage.lintel)
      }
    }
  }
}

// A grown-up's head is well below their height as they pass the middle of the doorway.
fn expect_a_stoop(stage: Stage, height: Int, frames: [Frame]) {
  middle = F64(stage.door_left + stage.door_right) / 2.0
  passing = frames.first_where(frame => frame.is_on and (frame.x - middle).abs() <= 41.0)
  expect passing is some(frame) and frame.head_top.y < 0.95 * F64(height)
}

// From behind the wall to their place in the row, each toddler has their grown self by the hand.
fn expect_toddlers_led_in(scene: Scene) {
  for place in 0..scene.party.row.size {
    (toddler, leader) = (scene.child(place), scene.leader(place))
    var tick = Finale(scene.party, scene.stage).gone + 1
    while scene.view.opacity(leader.arm(:back), tick) == 0.0 { tick += 1 }
    expect leader.wrist(:back, tick).x > F64(scene.stage.door_right)
    while toddler.footing(tick) != toddler.footing(0) {
      expect toddler.wrist(:front, tick).distance_to(leader.wrist(:back, tick)) < 3.0
      tick += 1
    }
  }
}

fn sightings(frames: [Frame]) -> List<Bool> {
  var seen = frames.map(frame => frame.is_seen())
  seen.dedup()
  seen
}

pub fn expect_a_true_procession(scene: Scene) {
  expect_a_wall_beyond_the_door(scene)
  expect_toddlers_led_in(scene)
  for place, person in scene.party.row {
    child = scene.follow(scene.child(place))
    leader = scene.follow(scene.leader(place))
    expect_a_steady_head(scene, scene.child(place), child)
    expect_a_steady_head(scene, scene.leader(place), leader)
    for frames in [child, leader] {
      expect_no_magic_in_view(frames)
      expect_nobody_to_walk_backward(frames)
      expect_no_tags_in_the_way(scene, frames)
      expect_headroom(scene.stage, frames)
      expect_a_stoop(scene.stage, person.height_at(last_age), frames)
    }

    // Each goes out and comes back once. Their grown self passes through once, at their full size.
    expect sightings(child) == [true, false, true] and sightings(leader) == [false, true, false]
    expect leader.all(frame => frame.head_size == child[0].head_size)
  }
}

test "the wall hides every change, and everyone clears the doorway, in any family" (
  family: AnyFamily,
) {
  set_time_limit(120s)
  expect_a_true_procession(Scene(family.people()))
}

test "the wall hides every change, and everyone clears the doorway, in the sample families" {
  set_time_limit(120s)
  expect_a_true_procession(Scene(each(Sample.all).people()))
}

test "the procession works for a family that was measured between birthdays" {
  expect_a_true_procession(Scene(between_birthdays()))
}

test "grown-ups duck through their own door, even where there's room to spare" {
  door: Height = each(1650, 1830, 1981, 2750)
  expect_a_true_procession(Scene(rosa_and_joe(), door: door))
}

test "everyone clears the lowest door that any family is allowed" (family: AnyFamily) {
  set_time_limit(120s)
  door = lowest_door(family.people()) else return
  expect_a_true_procession(Scene(family.people(), door: door))
}

// There are enough of them for every hairstyle and outfit, and each has to bend double.
test "everyone clears the lowest door, whatever they wear" {
  set_time_limit(120s)
  grown: Height = each(450, 1830, 2750)
  people = List.filled_by(7, i => {
    Person { ..person("Cousin {i}", 1950 + i, [(18, grown)]), wears_dress: i < 4 }
  })

  expect_a_true_procession(Scene(people, door: (grown * 2).ceil_div(3)))
}

test "everyone clears the lowest door, when toddler and grown-up both only just fit" {
  (toddler, grown, door): (Height, Height, Height) =
    each((300, 495, 330), (1109, 1830, 1220), (1667, 2750, 1834))
  expect_a_true_procession(Scene([person("Ann", 1950, [(1, toddler), (18, grown)])], door: door))
}

// Heights that shrink are drawn as they're given. Such a toddler once hit the top of the doorway.
test "the procession works for the tallest and the shortest, at either end of childhood" {
  set_time_limit(120s)
  toddler: Height = each(300, 318, 760, 1700, 2750)
  grown: Height = each(300, 640, 2750)
  var people: List<Person> = [person("Ann", 1950, [(1, toddler), (18, grown)])]
  if each(false, true) { people.push(person("Kit", 2010, [(each(1, 18), 300)])) }
  expect_a_true_procession(Scene(people))
}
