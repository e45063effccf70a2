// These tests play the finished SVG, and follow the crown from head to head.
import ./samples { AnyFamily, Sample, between_birthdays }
import ./scene { Scene }

fn expect_a_hopping_crown(scene: Scene) {
  Scene { party, view, .. } = scene
  crown = view.get("crown")
  picture_top = view.edges().top
  for nth, day in party.birthdays() {
    // It's in the air for a few ticks, above the straight way from where it was to where it lands.
    landing = day.marked + 6
    (from, to) = (view.locate(crown, day.marked), view.locate(crown, landing))
    for tick in day.marked + 1..landing {
      flying = view.locate(crown, tick)
      straight = from.toward(to, F64(tick - day.marked) / 6.0)
      expect (flying.x - straight.x).abs() <= 2.0 and flying.y > straight.y + 50.0
    }

    // Then it rides on the winner's head, through the next stretch, until the next hop.
    winner = scene.child(day.crowned)
    for tick in landing..=(party.birthdays().get(nth + 1)?.marked else day.end) {
      (worn_at, top) = (view.locate(crown, tick), winner.head_top(tick))
      expect (worn_at.x - top.x).abs() <= 1.0 and worn_at.y == top.y
    }
  }

  for tick in 0..view.ticks {
    expect view.opacity(crown, tick) == 1.0
    expect view.silhouette(crown, tick).all(point => point.y < picture_top)
  }
}

test "the crown hops to each year's winner and stays there, in any family" (family: AnyFamily) {
  set_time_limit(120s)
  expect_a_hopping_crown(Scene(family.people()))
}

test "the crown hops to each year's winner and stays there, in the sample families" {
  set_time_limit(120s)
  expect_a_hopping_crown(Scene(each(Sample.all).people()))
}

test "the crown rides on its wearer between birthdays" {
  expect_a_hopping_crown(Scene(between_birthdays()))
}
