// These tests play the finished SVG, and read the marks on the doorframe.
import ./family { Person, last_birthday }
import ./picture
import ./samples { AnyFamily, Sample, person }
import ./viewer { Viewer }

fn Viewer.texts_with(self, mark: Int, tag: Str) -> List<Text> {
  @inside(@parent(mark), tag).map(index => copy @elements[index].text)
}

// A mark and its level line are in their child's ink, and say when the mark was made.
fn expect_own_inks_and_ages(party: Party, view: Viewer) {
  for place, child in party.row {
    ink = view.inherited(view.get("child-{place}"), "fill")
    for nth, measured in child.marks {
      (age, height) = (measured.age, F64(measured.height))
      mark = view.get("mark-{place}-{age}")
      level = view.get("level-{place}-{age}")
      expect view.inherited(mark, "stroke") == ink
      expect view.inside(view.parent(level), "path")
        .all(line => view.inherited(line, "stroke") == ink)
      expect view.texts_with(mark, "title") == [
        "{child.name} at {age}, in {child.born + age.years()}: {(height / 10.0).to_fixed(1)} cm",
      ]

      has_room = child.marks[..nth].all(earlier => (F64(earlier.height) - height).abs() >= 32.0)
      expect view.texts_with(mark, "text") == if has_room { ["{age}"] } else { [] }
      for numeral in view.inside(view.parent(mark), "text") {
        (x, y) = view.in_text(numeral, 0, up: 0.35)
        expect 16.0 < x - view.outline(mark, 0)[1].0 < 32.0 and (y - height).abs() < 5.0
      }
    }
  }
}

// Each child's marks are on the post, in a column that nobody else's enter.
fn expect_separate_columns(party: Party, view: Viewer) {
  var taken_up_to = 0.0
  for place, child in party.row {
    columns = child.marks.map(mark => {
      view.outline(view.get("mark-{place}-{mark.age}"), 0).map(point => point.0)
    })

    [left, right] = columns[0] else panic("a mark is straight")
    expect columns.all(column => column == columns[0])
    expect taken_up_to < left < right < F64(Stage(party).door_left)
    expect child.marks.all(mark => mark.height < Stage(party).frame_top)
    taken_up_to = right
  }
}

// A mark stays from its birthday until everyone is grown. Its level line only shows while the head
// is on it.
fn expect_marks_to_stay(party: Party, view: Viewer) {
  for place, child in party.row {
    head = view.get("child-{place}-head")
    for measured in child.marks {
      day = party.birthday(measured.age.years())
      mark = view.get("mark-{place}-{day.age}")
      level = view.get("level-{place}-{day.age}")
      expect view.opacity(level, day.marked) == 1.0
      for tick in 0..party.birthday(last_birthday).end {
        if tick <= day.measuring { expect view.opacity(mark, tick) == 0.0 }
        if tick >= day.marked { expect view.opacity(mark, tick) == 1.0 }
        if view.opacity(level, tick) > 0.0 {
          expect view.locate(head, tick).1 == F64(measured.height)
        }
      }
    }
  }
}

fn expect_true_marks(people: [Person]) {
  party = Party(people)
  view = Viewer(picture.draw(people, 7))
  expect_own_inks_and_ages(party, view)
  expect_separate_columns(party, view)
  expect_marks_to_stay(party, view)
}

test "every mark says whose it is and when it was made, in any family" (family: AnyFamily) {
  set_time_limit(120s)
  expect_true_marks(family.people())
}

test "every mark says whose it is and when it was made, in the sample families" {
  set_time_limit(120s)
  expect_true_marks(each(Sample.all).people())
}

test "an age is left out only where it would cover an earlier one" {
  ann = person("Ann", 1950, [(14, 1600), (15, 1632), (16, 1663), (17, 1569), (18, 1537)])
  view = Viewer(picture.draw([ann], 7))
  expect ann.marks.flat_map(mark => view.texts_with(view.get("mark-0-{mark.age}"), "text"))
    == ["14", "15", "18"]
}
