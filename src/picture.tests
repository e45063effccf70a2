// These tests play the finished SVG, and check what a viewer would see.
import ./family { first_age }
import ./samples { AnyMarks, person }
import ./viewer { Viewer }

// One to three people, with any marks at all.
data AnyFamily { first: AnyMarks, second: AnyMarks?, third: AnyMarks? }

fn AnyFamily.people(self) -> List<Person> {
  var people: List<Person> = [@first.person("Ann", 1950)]
  if @second is some(marks) { people.push(marks.person("Kit", 2010)) }
  if @third is some(marks) { people.push(marks.person("Bo", 1980)) }
  people
}

fn expect_true_heights(party: Party, view: Viewer) {
  for place, child in party.row {
    head = view.get("child-{place}-head")
    for day in party.birthdays {
      for tick in day.measuring..day.end {
        expect view.locate(head, tick).1 == F64(child.height_at(day.age))
      }
    }
  }
}

test "the rules hold for any family" (family: AnyFamily) {
  party = Party(family.people())
  view = Viewer(draw(family.people(), 7))
  expect_true_heights(party, view)
}

test "partners stand back to back, each in an ink of their own" {
  people = [person("Ann", 1950, [(7, 1250)]), person("Kit", 2010, [(7, 1190)])]
  view = Viewer(draw(people, 7))
  tick = Party(people).birthday(7).measuring
  nose = (50.0, 60.0)
  ann = view.get("child-0-head")
  kit = view.get("child-1-head")
  expect [
    view.locate(kit, tick, nose),
    view.locate(kit, tick),
    view.locate(ann, tick),
    view.locate(ann, tick, nose),
  ].is_sorted()
  expect view.elements[view.get("child-0")].attribute("fill")
    != view.elements[view.get("child-1")].attribute("fill")
}
