// These tests play the finished SVG, and watch the children stretch and grow.
import ./family { aged }
import ./party { Stop }
import ./samples { AnyFamily, Sample, between_birthdays, person }
import ./scene { DrawnFigure, Scene, Side }
import ./spots { Bounds }

// From heel to hair, so that rising on tiptoe doesn't count as growing.
fn DrawnFigure.stature(self, tick: Int) -> F64 { @head_top(tick).y - @back_heel(tick).y }

fn DrawnFigure.hands_above_chin(self, tick: Int) -> Int {
  Side.all.count(side => @wrist(side, tick).y > @chin(tick).y)
}

// Each stop's growth is spread over several ticks, and never turns back. Tilting the head back to
// stretch costs up to 0.4% of a height, and the head and the heel are each rounded to a millimeter.
fn expect_smooth_growth(scene: Scene) {
  for place, person in scene.party.row {
    child = scene.child(place)
    for nth, stop in scene.party.stops {
      from = F64(person.height_at(scene.party.stops[max(nth - 1, 0)].age))
      to = F64(person.height_at(stop.age))
      slack = 0.004 * max(from, to) + 2.0
      expect child.stature(stop.start) == from and child.stature(stop.measuring) == to
      for tick in stop.start..stop.end {
        step = child.stature(tick + 1) - child.stature(tick)
        expect -slack <= step * (to - from).sign() and step.abs() <= (to - from).abs() / 4.0 + slack
      }
    }
  }
}

// At every birthday, there's a moment when everyone has both arms up and their heels off the floor.
fn expect_everyone_to_stretch(scene: Scene) {
  children = List.filled_by(scene.party.row.size, place => scene.child(place))
  for day in scene.party.birthdays() {
    expect any tick in day.start..day.measuring {
      children.all(child => child.hands_above_chin(tick) == 2 and child.back_heel(tick).y > 0.0)
    }
  }
}

// Whoever is being measured has their arms down and their feet flat, and between birthdays they
// never have anything else. All of them, hair included, reaches from the floor to exactly their
// height.
fn expect_fair_measuring(scene: Scene) {
  for place, person in scene.party.row {
    child = scene.child(place)
    for stop in scene.party.stops {
      flat_from = if stop.age.is_birthday() { stop.measuring } else { stop.start }
      for tick in flat_from..stop.end {
        expect child.hands_above_chin(tick) == 0 and child.back_heel(tick).y == 0.0
      }

      whole = Bounds.around(child.silhouette(stop.marked))
      expect whole.bottom == 0.0 and whole.top == F64(person.height_at(stop.age))
    }
  }
}

// From the measuring to the end of the stop, the top of each head is at that age's height.
fn expect_true_heights(scene: Scene) {
  for place, person in scene.party.row {
    child = scene.child(place)
    for stop in scene.party.stops {
      for tick in stop.measuring..stop.end {
        expect child.head_top(tick).y == F64(person.height_at(stop.age))
      }
    }
  }
}

pub fn expect_true_growth(scene: Scene) {
  expect_smooth_growth(scene)
  expect_everyone_to_stretch(scene)
  expect_fair_measuring(scene)
  expect_true_heights(scene)
}

test "everyone stretches, grows smoothly and stands flat, in any family" (family: AnyFamily) {
  set_time_limit(120s)
  expect_true_growth(Scene(family.people()))
}

test "everyone stretches, grows smoothly and stands flat, in the sample families" {
  set_time_limit(120s)
  expect_true_growth(Scene(each(Sample.all).people()))
}

test "between birthdays, everyone grows smoothly and stands flat" {
  expect_true_growth(Scene(between_birthdays()))
}

// Returns the places of those who are up on their toes while their arms are down.
fn Scene.cheats(self, stop: Stop) -> List<Int> {
  List.filled_by(@party.row.size, place => place).filter(place => {
    child = @child(place)
    any tick in stop.start..stop.end {
      child.hands_above_chin(tick) == 0 and child.back_heel(tick).y > 0.04 * child.stature(tick)
    }
  })
}

test "a close runner-up is seen on tiptoe, and nobody else is" {
  people = [person("Ann", 1950, [(3, 950), (6, 1200)]), person("Kit", 2010, [(3, 940), (6, 1100)])]
  scene = Scene(people)
  for day in scene.party.birthdays() {
    expect scene.cheats(day) == if day.age == aged(3) { [1] } else { [] }
  }
}
