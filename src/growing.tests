// These tests play the finished SVG, and watch the children stretch and grow.
import ./family { Person, aged }
import ./party { Stop }
import ./picture
import ./samples { AnyFamily, Sample, between_birthdays, person }
import ./spots { Bounds, Spot }
import ./viewer { Viewer }
import ./wardrobe

// The elements of one child's figure.
data Child { whole: Int, head: Int, arms: List<Int>, legs: List<Int> }

fn Viewer.child(self, place: Int) -> Child {
  arms = List.filled_by(2, side => @get("child-{place}-arm-{side}"))
  Child {
    whole: @get("child-{place}"),
    head: @get("child-{place}-head"),
    arms: arms.map(group => group + 1),
    legs: arms.map(group => group - 1),
  }
}

fn Viewer.heel(self, child: Child, tick: Int) -> F64 { @points(child.legs[0], tick)[3].y }

// From heel to hair, so that rising on tiptoe doesn't count as growing.
fn Viewer.stature(self, child: Child, tick: Int) -> F64 {
  @locate(child.head, tick).y - @heel(child, tick)
}

fn Viewer.hands_above_chin(self, child: Child, tick: Int) -> Int {
  chin = @locate(child.head, tick, Spot(0.0, 100.0))
  child.arms.count(arm => @wrist(arm, tick).y > chin.y)
}

// Each stop's growth is spread over several ticks, and never turns back. Tilting the head back to
// stretch costs up to 0.4% of a height, and the head and the heel are each rounded to a millimeter.
fn expect_smooth_growth(party: Party, view: Viewer) {
  for place, person in party.row {
    child = view.child(place)
    for nth, stop in party.stops {
      from = F64(person.height_at(party.stops[max(nth - 1, 0)].age))
      to = F64(person.height_at(stop.age))
      slack = 0.004 * max(from, to) + 2.0
      expect view.stature(child, stop.start) == from and view.stature(child, stop.measuring) == to
      for tick in stop.start..stop.end {
        step = view.stature(child, tick + 1) - view.stature(child, tick)
        expect -slack <= step * (to - from).sign() and step.abs() <= (to - from).abs() / 4.0 + slack
      }
    }
  }
}

// At every birthday, there's a moment when everyone has both arms up and their heels off the floor.
fn expect_everyone_to_stretch(party: Party, view: Viewer) {
  children = List.filled_by(party.row.size, place => view.child(place))
  for day in party.birthdays() {
    expect any tick in day.start..day.measuring {
      children.all(
        child => view.hands_above_chin(child, tick) == 2 and view.heel(child, tick) > 0.0
      )
    }
  }
}

// Whoever is being measured has their arms down and their feet flat, and between birthdays they
// never have anything else. All of them, hair included, reaches from the floor to exactly their
// height.
fn expect_fair_measuring(party: Party, view: Viewer) {
  for place, person in party.row {
    child = view.child(place)
    for stop in party.stops {
      flat_from = if stop.age.is_birthday() { stop.measuring } else { stop.start }
      for tick in flat_from..stop.end {
        expect view.hands_above_chin(child, tick) == 0 and view.heel(child, tick) == 0.0
      }

      whole = Bounds.around(view.silhouette(child.whole, stop.marked))
      expect whole.bottom == 0.0 and whole.top == F64(person.height_at(stop.age))
    }
  }
}

fn expect_true_growth(people: [Person]) {
  party = Party(people)
  view = Viewer(picture.draw(people, 7))
  expect_smooth_growth(party, view)
  expect_everyone_to_stretch(party, view)
  expect_fair_measuring(party, view)
}

test "everyone stretches, grows smoothly and stands flat, in any family" (family: AnyFamily) {
  set_time_limit(120s)
  expect_true_growth(family.people())
}

test "everyone stretches, grows smoothly and stands flat, in the sample families" {
  set_time_limit(120s)
  expect_true_growth(each(Sample.all).people())
}

test "between birthdays, everyone grows smoothly and stands flat" {
  expect_true_growth(between_birthdays())
}

test "no hairstyle stands above the top of the head" {
  view = Viewer("<g>{wardrobe.head(each(wardrobe.Hair.all)).xml()}</g>")
  expect Bounds.around(view.silhouette(0, 0)).top == 0.0
}

// Returns the places of those who are up on their toes while their arms are down.
fn Viewer.cheats(self, count: Int, stop: Stop) -> List<Int> {
  List.filled_by(count, place => place).filter(place => {
    child = @child(place)
    any tick in stop.start..stop.end {
      @hands_above_chin(child, tick) == 0 and @heel(child, tick) > 0.04 * @stature(child, tick)
    }
  })
}

test "a close runner-up is seen on tiptoe, and nobody else is" {
  people = [person("Ann", 1950, [(3, 950), (6, 1200)]), person("Kit", 2010, [(3, 940), (6, 1100)])]
  view = Viewer(picture.draw(people, 7))
  for day in Party(people).birthdays() {
    expect view.cheats(2, day) == if day.age == aged(3) { [1] } else { [] }
  }
}
