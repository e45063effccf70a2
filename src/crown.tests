// These tests play the finished SVG, and follow the crown from head to head.
import ./family { aged }
import ./family_file
import ./samples { AnyFamily, Sample, between_birthdays, rosa_and_kit_file, stop_at }
import ./scene { Scene }

// This goes by the heads that are drawn, and not by whom the party chose.
fn expect_the_tallest_crowned(scene: Scene) {
  Scene { party, view, .. } = scene
  figures = List.filled_by(party.row.size, place => scene.child(place))
  for day in party.birthdays() {
    heads = figures.map(figure => figure.head_top(day.end))
    worn_at = view.locate(view.get("crown"), day.end)
    expect heads.has(worn_at) and heads.all(head => head.y <= worn_at.y)
  }
}

fn expect_a_hopping_crown(scene: Scene) {
  Scene { party, view, .. } = scene
  crown = view.get("crown")
  picture_top = view.edges().top
  for nth, day in party.birthdays() {
    // It's in the air for a few ticks, above the straight way from where it was to where it lands.
    landing = day.marked + 6
    (from, to) = (view.locate(crown, day.marked), view.locate(crown, landing))
    for tick in day.marked + 1..landing {
      flying = view.locate(crown, tick)
      straight = from.toward(to, F64(tick - day.marked) / 6.0)
      expect (flying.x - straight.x).abs() <= 2.0 and flying.y > straight.y + 50.0
    }

    // Then it rides on the winner's head, through the next stretch, until the next hop.
    winner = scene.child(day.crowned)
    for tick in landing..=(party.birthdays().get(nth + 1)?.marked else day.end) {
      (worn_at, top) = (view.locate(crown, tick), winner.head_top(tick))
      expect (worn_at.x - top.x).abs() <= 1.0 and worn_at.y == top.y
    }
  }

  for tick in 0..view.ticks {
    expect view.opacity(crown, tick) == 1.0
    expect view.silhouette(crown, tick).all(point => point.y < picture_top)
  }
}

pub fn expect_a_true_crown(scene: Scene) {
  expect_the_tallest_crowned(scene)
  expect_a_hopping_crown(scene)
}

test "the crown hops to each year's winner and stays there, in any family" (family: AnyFamily) {
  set_time_limit(120s)
  expect_a_true_crown(Scene(family.people()))
}

test "the crown hops to each year's winner and stays there, in the sample families" {
  set_time_limit(120s)
  expect_a_true_crown(Scene(each(Sample.all).people()))
}

test "the crown rides on its wearer between birthdays" {
  expect_a_true_crown(Scene(between_birthdays()))
}

test "Kit wins the crown at seven, and keeps it while Rosa passes him, until she's eight" {
  scene = Scene(family_file.parse(rosa_and_kit_file), unit: :inches)
  Scene { party, view, .. } = scene
  (rosa, kit, crown) = (scene.child(0), scene.child(1), view.get("crown"))

  // Her height at seven is bridged from the marks on either side.
  seven = party.birthday(7).end - 1
  expect [aged(6, 6), aged(7, 5)].map(age => scene.mark(0, age).from.y) == [1194.0, 1257.0]
  expect rosa.head_top(seven).y == 1228.0 and not scene.has_mark(0, aged(7))
  expect view.locate(crown, seven) == kit.head_top(seven)

  later = stop_at(party, aged(7, 5)).end - 1
  expect view.locate(crown, later) == kit.head_top(later)

  eight = party.birthday(8).end - 1
  expect view.locate(crown, eight) == rosa.head_top(eight)
}
