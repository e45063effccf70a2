// These tests play the finished SVG, and read the marks on the doorframe.
import ./closeup { Closeup }
import ./family_file
import ./family { aged, last_birthday }
import ./samples { AnyFamily, CloseFamily, Sample, between_birthdays, monthly, person, stop_at }
import ./scene { DrawnMark, Scene }
import ./spots { Spot }
import ./viewer { Viewer }

// There's a mark for each measurement and for nothing else, and its level line joins it to the top
// of the head.
fn expect_heads_to_meet_marks(scene: Scene) {
  Scene { party, view, .. } = scene
  for place, child in party.row {
    figure = scene.child(place)
    for stop in party.stops {
      measurement = child.marks.first_where(mark => mark.age == stop.age)
      expect scene.has_mark(place, stop.age) == (measurement is not none)
      measured = measurement else continue

      mark = scene.mark(place, stop.age)
      head = figure.head_top(stop.marked)
      ends = view.points(mark.band, stop.marked)
      level = view.points(mark.level, stop.marked)
      expect ends == [mark.from, mark.to]
      expect head.y == F64(measured.height) and (ends + level).all(point => point.y == head.y)
      expect level[0].x < head.x and level[1] == mark.from
    }
  }
}

// At the moment that a mark appears, the pencil is at its end, and everyone is that age.
fn expect_the_pencil_to_make_each_mark(scene: Scene) {
  Scene { party, view, .. } = scene
  figures = List.filled_by(party.row.size, place => scene.child(place))
  for place, child in party.row {
    for measured in child.marks {
      mark = scene.mark(place, measured.age)
      var appears = stop_at(party, measured.age).measuring
      while view.opacity(mark.band, appears) == 0.0 { appears += 1 }
      expect view.locate(view.get("pencil"), appears) == mark.to
      expect figures.map(figure => figure.head_top(appears).y)
        == party.row.map(other => F64(other.height_at(measured.age)))
    }
  }
}

// A mark and its level line are in their child's ink, and say when the mark was made.
fn expect_own_inks_and_ages(scene: Scene) {
  Scene { party, view, .. } = scene
  for place, child in party.row {
    ink = scene.child(place).ink()
    for nth, measured in child.marks {
      (age, height) = (measured.age, F64(measured.height))
      mark = scene.mark(place, age)
      expect view.inherited(mark.band, "stroke") == ink
      expect view.inside(view.parent(mark.level), "path")
        .all(line => view.inherited(line, "stroke") == ink)
      (years, months) = (Int(age) / 12, Int(age) % 12)
      when = match months {
        0 => "{years}, in {child.born.year + years}"
        1 => "{years} and 1 month"
        else => "{years} and {months} months"
      }

      expect mark.hover_text == "{child.name} at {when}: {(height / 10.0).to_fixed(1)} cm"

      has_room = months == 0 and child.marks[..nth].all(earlier => {
        Int(earlier.age) % 12 != 0 or (F64(earlier.height) - height).abs() >= 32.0
      })

      expect view.texts(mark.numerals) == if has_room { ["{age}"] } else { [] }
      for numeral in mark.numerals {
        Spot { x, y } = view.in_text(numeral, 0, up: 0.35)
        expect 16.0 < x - mark.to.x < 32.0 and (y - height).abs() < 5.0
      }
    }
  }
}

// Each child's marks are on the post, in a column that nobody else's enter. Their birthdays' marks
// fill it, and their ticks between birthdays are shorter.
fn expect_separate_columns(scene: Scene) {
  Scene { party, stage, .. } = scene
  var taken_up_to = 0.0
  for place, child in party.row {
    (left, right) = (F64(stage.mark_start(place)), F64(stage.mark_end(place, aged(7))))
    expect taken_up_to < left < right < F64(stage.door_left)
    for mark in child.marks {
      DrawnMark { from, to, .. } = scene.mark(place, mark.age)
      expect from.x == left and mark.height < stage.frame_top
      expect if mark.age.is_birthday() { to.x == right } else { left + 10.0 < to.x < right - 10.0 }
    }

    taken_up_to = right
  }
}

// A mark stays from its stop until everyone is grown, and is then rubbed out. Its level line only
// shows while the head is on it.
fn expect_marks_to_stay(scene: Scene) {
  Scene { party, view, .. } = scene
  rubbed_out = Finale(party, scene.stage).gone + 12
  for place, child in party.row {
    figure = scene.child(place)
    for measured in child.marks {
      stop = stop_at(party, measured.age)
      DrawnMark { band, level, .. } = scene.mark(place, measured.age)
      expect view.opacity(level, stop.marked) == 1.0 and view.opacity(band, rubbed_out) == 0.0
      for tick in 0..party.birthday(last_birthday).end {
        if tick <= stop.measuring { expect view.opacity(band, tick) == 0.0 }
        if tick >= stop.marked { expect view.opacity(band, tick) == 1.0 }
        if view.opacity(level, tick) > 0.0 {
          expect figure.head_top(tick).y == F64(measured.height)
        }
      }
    }
  }
}

// Returns spots along the middle and the edges of its pencil line, which is 4 mm thick, on its band
// of ink, which is 17, and just clear of that.
fn DrawnMark.spots(self) -> List<Spot> {
  [-9.0, -7.0, -1.5, 0.0, 1.5, 7.0, 9.0].flat_map(up => {
    List.filled_by(4, nth => Spot(@from.x + (@to.x - @from.x) * F64(nth) / 3.0, @from.y + up))
  })
}

fn DrawnMark.is_within(self, reach: F64, spot: Spot) -> Bool {
  spot.distance_to_line(@from, @to) < reach
}

// These are before any mark is made, while each stop's strings are out, and all through the finale.
fn moments(scene: Scene) -> List<Int> {
  Scene { party, view, .. } = scene
  var ticks =
    [0] + party.stops.filter(stop => not stop.measured.is_empty()).map(stop => stop.marked)
  for tick in party.birthday(last_birthday).end..view.ticks by 12 { ticks.push(tick) }
  ticks
}

// A pencil line is seen just where a mark has been made and not rubbed out. Nothing hides it but
// the pencil and the crown, as they go by. Pointing gives the mark whose line is seen there, or
// else one whose ink is, and otherwise nothing.
fn expect_to_see_and_point_at_marks(scene: Scene) {
  Scene { party, view, .. } = scene
  var marks = List<DrawnMark>()
  for place in 0..party.row.size { marks.append(scene.marks(place)) }
  passing = ["pencil", "crown"].flat_map(id => view.inside(view.get(id), "path"))
  for tick in moments(scene) {
    whole_post = Closeup(view, tick)
    made = marks.filter(mark => view.opacity(mark.band, tick) > 0.0)
    for spots in marks.map(mark => mark.spots()) {
      post = whole_post.around(spots)
      for spot in spots {
        seen = post.seen(spot)
        if seen is some(path) and passing.has(path) {
          expect post.pointed_at(spot) is none
          continue
        }

        is_line = seen.map(path => view.inherited(path, "stroke")) == inks.key
        expect is_line == made.any(mark => mark.is_within(2.0, spot))

        here = made.filter(mark => mark.is_within(if is_line { 2.0 } else { 8.5 }, spot))
        answer = post.pointed_at(spot)
        expect if here.is_empty() {
          answer is none
        } else {
          here.any(mark => answer == mark.hover_text)
        }
      }
    }
  }
}

// All round the loop, whatever has a hover text can only be pointed at while it shows, which is
// from the start of its fading in to the end of its fading out.
fn expect_only_what_shows_to_answer(view: Viewer) {
  for title in view.inside(0, "title")[1..] {
    for tick in 0..view.ticks {
      shows = view.opacity(title, tick) > 0.0 or view.opacity(title, tick + 1) > 0.0
      if not view.is_hidden(title, tick) { expect shows }
    }
  }
}

pub fn expect_true_marks(scene: Scene) {
  expect_heads_to_meet_marks(scene)
  expect_the_pencil_to_make_each_mark(scene)
  expect_own_inks_and_ages(scene)
  expect_separate_columns(scene)
  expect_marks_to_stay(scene)
  expect_to_see_and_point_at_marks(scene)
  expect_only_what_shows_to_answer(scene.view)
}

test "every mark meets its head, and says whose it is, in any family" (family: AnyFamily) {
  set_time_limit(120s)
  expect_true_marks(Scene(family.people()))
}

test "every mark meets its head, and says whose it is, in the sample families" {
  set_time_limit(120s)
  expect_true_marks(Scene(each(Sample.all).people()))
}

test "every mark can be made out, however close they are" (family: CloseFamily) {
  set_time_limit(120s)
  expect_true_marks(Scene(family.people()))
}

test "ticks between birthdays meet their heads, and say whose they are" {
  expect_true_marks(Scene(between_birthdays()))
}

fn numerals_of(child: Person) -> List<Text> {
  scene = Scene([child])
  scene.marks(0).flat_map(mark => scene.view.texts(mark.numerals))
}

test "a tick has no numeral, and doesn't crowd out a birthday's" {
  ann = monthly("Ann", 1950, [(6, 11, 1210), (7, 0, 1215), (7, 6, 1260)])
  expect numerals_of(ann) == ["7"]
}

test "an age is left out only where it would cover an earlier one" {
  ann = person("Ann", 1950, [(14, 1600), (15, 1632), (16, 1663), (17, 1569), (18, 1537)])
  expect numerals_of(ann) == ["14", "15", "18"]
}

test "five ticks that are 6 mm apart show five pencil lines, with their child's ink between" {
  people = family_file.parse("Kit, 2017, 7y1m:120 7y2m:120.6 7y3m:121.2 7y4m:121.8 7y5m:122.4\n")
  view = Scene(people).view
  post = Closeup(view, 35_000 / 80)
  colors = List.filled_by(11, nth => {
    view.inherited(post.seen(Spot(70.0, F64(1197 + 3 * nth))) else panic("it's bare"), "stroke")
  })

  (ink, line) = (inks.of_child(0), inks.key)
  expect colors == [ink, line, ink, line, ink, line, ink, line, ink, line, ink]
}

fn pointing_at(family: Str, milliseconds: Int, height: F64) -> Text? {
  view = Scene(family_file.parse(family)).view
  Closeup(view, milliseconds / 80).pointed_at(Spot(100.0, height))
}

const kit = "Kit, 2017, 7:119 7y1m:119.5 12:150\n"

test "pointing at a mark doesn't give one that's still to be made" {
  expect pointing_at(kit, 15_000, 1190.0) == "Kit at 7, in 2024: 119.0 cm"
}

test "pointing at bare wood gives nothing" { expect pointing_at(kit, 3_000, 1500.0) is none }

test "pointing at a mark doesn't give a later one that's close" {
  rosa = "Rosa, 1951, 7:123.5 16:163 17:163.5 18:164\n"
  expect pointing_at(rosa, 38_500, 1630.0) == "Rosa at 16, in 1967: 163.0 cm"
}

test "pointing at any part of Luz's mark at one gives it" {
  scene = Scene(Sample.invented.people())
  place = scene.party.row.find_where(child => child.name == "Luz") else panic("she's invented")
  DrawnMark { from, to, .. } = scene.mark(place, aged(1))
  post = Closeup(scene.view, 21_000 / 80)
  for x in from.x.to_int_clamped()..=to.x.to_int_clamped() {
    expect post.pointed_at(Spot(F64(x), from.y)) is some(words) and words.starts_with("Luz at 1, ")
  }
}
