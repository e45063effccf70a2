// These tests play the finished SVG, and check that a reader could tell whose mark is whose.
import ./family { Age, Height, aged, first_age, last_birthday }
import ./family_file
import ./growing
import ./samples { AnyFamily, Sample, between_birthdays, person, rosa_and_kit_file, said, stop_at }
import ./scene { Scene, showing }
import ./viewer { Viewer }

// Returns what a tag has after its name, which between birthdays may be nothing.
fn readings_at(child: Person, age: Age) -> List<Text> {
  if child.marks.first_where(mark => mark.age == age) is some(mark) {
    return ["{(F64(mark.height) / 10.0).to_fixed(1)} cm"]
  }

  if Int(age) % 12 == 0 { ["no mark"] } else { [] }
}

// Tags touch when their middles are this far apart, and the lowest hangs this far above the floor.
const touching = 88.0

// Takes the heights of heads and of their tags, from the lowest up. A stack of tags that touch is
// moved as far up as down, unless it stands on the floor, so a tag that's alone isn't moved at all.
fn expect_tags_near_heads(heads_and_tags: [(F64, F64)]) {
  var moves = List<F64>(), is_on_floor = heads_and_tags[0].1 == touching
  for nth, (head, tag) in heads_and_tags {
    moves.push(tag - head)
    if heads_and_tags.get(nth + 1)?.1 == tag + touching { continue }
    sorted = moves.sorted_by(move => move)
    excess = sorted[0] + sorted[sorted.size - 1]
    expect excess >= -1.0 and moves[moves.size - 1] >= 0.0
    if not is_on_floor { expect excess <= 0.0 and moves[0] <= 0.0 }
    moves.clear()
    is_on_floor = false
  }
}

// A tag says whose it is and what they measured, and the tags hang in the order of the heads.
fn expect_true_tags(scene: Scene) {
  Scene { party, view, .. } = scene
  for stop in party.stops {
    var heads_and_tags = List<(F64, F64)>()
    for place, child in party.row {
      tag = scene.tag(place, stop.age)
      expect view.opacity(tag.card, stop.marked) == 1.0
        and view.inherited(tag.card, "stroke") == scene.child(place).ink()

      expect view.texts(tag.texts) == [copy child.name] + readings_at(child, stop.age)

      corners = tag.corners(stop.marked)
      for text in tag.texts {
        expect corners.lower_left.y < view.in_text(text, stop.marked, up: -0.25).y
        expect view.in_text(text, stop.marked, up: 0.8).y < corners.upper_left.y
      }

      heads_and_tags.push((scene.child(place).head_top(stop.marked).y, corners.tip.y))
    }

    heads_and_tags.sort_by(((_, tag)) => tag)
    expect heads_and_tags.map(((head, _)) => head).is_sorted()
    expect_tags_near_heads(heads_and_tags)
  }
}

// From the first marks to the last, everyone has one tag showing, which is inside the picture and
// clear of all the others.
fn expect_readable_tags(scene: Scene) {
  Scene { party, view, .. } = scene
  edges = view.edges()
  tags = List.filled_by(party.row.size, place => scene.tags(place))
  for tick in party.birthday(1).measuring..party.birthday(last_birthday).end {
    stack = tags.map(own => showing(own, tick)).sorted_by(tag => tag.lower_right.y)
    for nth, tag in stack {
      expect tag.upper_right.x < edges.right and tag.upper_right.y < edges.top
      expect tag.lower_right.y > 0.0
      if nth > 0 { expect stack[nth - 1].upper_right.y < tag.lower_right.y }
    }
  }
}

// Whenever nobody is partway through growing, any tag that shows hangs where its child's does at
// that age's measuring.
fn expect_tags_to_rest_as_measured(scene: Scene) {
  Scene { party, stage, view } = scene
  for place in 0..party.row.size {
    tags = scene.tags(place)
    for nth, stop in party.stops {
      as_measured = tags[nth].corners(stop.marked)
      for tick in stop.growth..=(party.stops.get(nth + 1)?.growth else view.ticks) {
        if not has_grown_to(party, stage, stop.age, tick) { continue }
        for tag in tags {
          if tag.shows(tick) { expect tag.corners(tick) == as_measured }
        }
      }
    }
  }
}

fn has_grown_to(party: Party, stage: Stage, age: Age, tick: Int) -> Bool {
  for place, child in party.row {
    if growing.pose(party, stage, place, tick).height != F64(child.height_at(age)) { return false }
  }

  true
}

// All round the loop, a tag that shows has its name up, and any reading on it is for the age in the
// headline. That reading is there from the measuring to the end of the stop, which is at least 0.8
// seconds after the last mark. Only the first is there any sooner, as the tags fade in.
fn expect_tags_to_agree_with_the_headline(scene: Scene) {
  Scene { party, view, .. } = scene
  texts = view.inside(0, "text")
  for stop in party.stops {
    words = said(stop.age)
    [headline] =
      texts.filter(text => view.elements[text].text == words) else panic("it's said once")
    expect (stop.end - stop.marked) * 80 >= 800
    for place in 0..party.row.size {
      tag = scene.tag(place, stop.age)
      for tick in 0..view.ticks {
        expect view.opacity(tag.texts[0], tick) == view.opacity(tag.card, tick)
        reading = tag.texts.get(1) else continue
        if view.opacity(reading, tick) > 0.0 { expect view.opacity(headline, tick) == 1.0 }
        if stop.measuring <= tick < stop.end { expect view.opacity(reading, tick) == 1.0 }
        if tick < stop.measuring and stop.age > first_age {
          expect view.opacity(reading, tick) == 0.0
        }
      }
    }
  }
}

// Whenever a string shows, it runs from the height of its child's head to the tip of their own tag.
fn expect_strings_to_own_tags(scene: Scene) {
  Scene { party, view, .. } = scene
  lines = view.inside(0, "path").filter(path => view.inherited(path, "fill") == "none")
  for place, child in party.row {
    figure = scene.child(place)
    tags = scene.tags(place)
    ink = figure.ink()
    own = lines.filter(line => view.inherited(line, "stroke") == ink)
    strings = own.filter(line => view.outline(line, 0).last()?.x == tags[0].corners(0).tip.x)
    expect strings.size == child.marks.size

    for nth, string in strings {
      points = view.outline(string, 0)
      for tick in 0..view.ticks {
        if view.opacity(string, tick) == 0.0 { continue }
        expect points[0].y == figure.head_top(tick).y
        expect points.last() == showing(tags, tick).tip
      }

      // A dotted line carries it the rest of the way, across the lanes from just past the mark.
      age = child.marks[nth].age
      tick = stop_at(party, age).marked
      mark_end = scene.mark(place, age).to
      expect view.opacity(string, tick) == 1.0
      expect own.any(line => {
        ends = view.outline(line, tick)
        view.opacity(line, tick) == 1.0
          and ends.last() == points[0]
          and ends[0].y == mark_end.y
          and 0.0 <= ends[0].x - mark_end.x < 50.0
      })
    }
  }
}

fn is_copy_of(name: Str, written: Str) -> Bool {
  written == name
    or (written.strip_suffix("…") is some(kept) and not kept.is_empty() and name.starts_with(kept))
}

fn Viewer.upright_texts(self) -> List<Int> {
  @inside(0, "text").filter(text => @in_text(text, 0, along: 1.0).y > @in_text(text, 0).y)
}

// Each name runs up the post under its own child's marks, beside a dot of their ink, and is clear
// of the names on either side.
fn expect_a_lane_for_each_name(scene: Scene) {
  Scene { party, view, .. } = scene
  names = view.upright_texts()
  expect names.size == party.row.size
  var taken_up_to = 0.0
  for place, child in party.row {
    name = names[place]
    expect is_copy_of(child.name, view.elements[name].text) and view.opacity(name, 0) == 1.0
    expect view.inside(view.parent(name), "circle").map(dot => view.inherited(dot, "fill"))
      == [scene.child(place).ink()]

    corner = view.in_text(name, 0, up: 1.0)
    (left, foot) = (corner.x, corner.y)
    right = view.in_text(name, 0, up: -0.25).x
    expect taken_up_to < left < right < F64(scene.stage.door_left)
    taken_up_to = right

    ems = F64(lettering.width(view.elements[name].text, 100)) / 100.0
    top = view.in_text(name, 0, along: ems).y
    for mark in scene.marks(place) {
      expect mark.from.x < right and left < mark.to.x and 0.0 < foot < top < mark.from.y - 20.0
    }
  }
}

// The tags are printed last, and the names up the post after the wood, so neither is painted over.
fn expect_names_on_top(scene: Scene) {
  view = scene.view
  var all_tags = scene.tag(0, first_age).card
  while view.parent(all_tags) != 0 { all_tags = view.parent(all_tags) }
  expect view.elements[all_tags + 1..].all(element => element.parent != 0)

  last_plank = view.inside(0, "path").last_where(path => view.inherited(path, "fill") == inks.wood)
  expect last_plank is some(plank) and view.upright_texts().all(name => name > plank)
}

pub fn expect_true_names(scene: Scene) {
  expect_true_tags(scene)
  expect_readable_tags(scene)
  expect_tags_to_rest_as_measured(scene)
  expect_tags_to_agree_with_the_headline(scene)
  expect_strings_to_own_tags(scene)
  expect_a_lane_for_each_name(scene)
  expect_names_on_top(scene)
}

test "every name leads to its own marks, in any family" (family: AnyFamily) {
  set_time_limit(120s)
  expect_true_names(Scene(family.people()))
}

test "every name leads to its own marks, in the sample families" {
  set_time_limit(120s)
  expect_true_names(Scene(each(Sample.all).people()))
}

test "every name leads to its own ticks between birthdays" {
  expect_true_names(Scene(between_birthdays()))
}

test "thirty cousins of one height can all be read" {
  height: Height = each(300, 1200, 2750)
  people = List.filled_by(30, i => person("Cousin {i} with a very long name", 2000, [(7, height)]))
  expect_readable_tags(Scene(people))
}

// Returns how high the middle of each tag hangs at seven, from the lowest up.
fn middles_at_seven(people: [Person]) -> List<F64> {
  scene = Scene(people)
  tick = scene.party.birthday(7).marked
  List
    .filled_by(people.size, place => {
      corners = scene.tag(place, aged(7)).corners(tick)
      (corners.upper_left.y + corners.lower_left.y) / 2.0
    })
    .sorted_by(middle => middle)
}

test "tags with room hang level with their children's heads" {
  people = family_file.parse("Ann, 1950, 7:140\nBo, 1980, 7:120\nCy, 2015, 7:100\n")
  expect middles_at_seven(people) == [1000.0, 1200.0, 1400.0]
}

test "a tag that clears a crowd hangs level, though the crowd is near" {
  crowd = "Ann, 1950, 7:120\nBo, 1980, 7:120\nCy, 2015, 7:120\n"
  expect middles_at_seven(family_file.parse("{crowd}Di, 2016, 7:140"))
    == [1112.0, 1200.0, 1288.0, 1400.0]
  expect middles_at_seven(family_file.parse("{crowd}Di, 2016, 7:100"))
    == [1000.0, 1112.0, 1200.0, 1288.0]
}

test "once Bo has overtaken Ann, each has their own tag by their head while Cy tries tiptoe" {
  people = family_file.parse(
    "Ann, 1950, 14:160 15:161\nBo, 1980, 14:159 15:170\nCy, 1985, 15:184\nDi, 2005, 15:185\n"
  )
  scene = Scene(people)
  expect scene.party.row.map(child => copy child.name) == ["Ann", "Di", "Bo", "Cy"]
  expect [0, 2].map(place => showing(scene.tags(place), 35_300 / 80).tip.y) == [1610.0, 1700.0]
}

test "once the headline says eight, no tag gives a height at seven" {
  people = family_file.parse("""
    Nana Rosa, 1951, 2:34in 4:41in 5:44in 7:49.5in 8:51.5in 11:58in 13:62.5in 16:64in, dress
    Grandpa Joe, 1952, 3:96 6:115 7:120.5 10:136 14:160 15:170 18:179
    Miriam, 1979, 1:75 2:87 3:95.5 4:101 5:108 6:115 7:120.5 9:137 10:144 12:156 14:164 17:167, dress
    Uncle Ben, 1982, 1:77 2:86 4:103 7:122 8:127 12:149 13:158 16:176 18:181
    Kit, 2017, 1:76 2:88.5 3:97 4:103 5:109 6:114 7:119 8:125.5 9:131
    """)
  words = Scene(people).view.words(23_000 / 80)
  expect words.has("eight") and not words.has("125.7 cm")
}

test "Rosa's tag says no mark at seven, and gives her height five months later" {
  Scene { party, view, .. } = Scene(family_file.parse(rosa_and_kit_file), unit: :inches)
  seven = view.words(party.birthday(7).end - 1)
  expect seven.last_items(4) == ["Rosa", "no mark", "Kit", "4&#39; 0⅞&quot;"]

  later = view.words(stop_at(party, aged(7, 5)).end - 1)
  expect later.has("seven and 5 months") and later.last_items(2) == ["Rosa", "4&#39; 1½&quot;"]
}
