// These tests play the finished SVG, and check how the figures are printed. test/browser.py looks
// at the colors that come of it.
import ./invented
import ./party { Party }
import ./picture
import ./samples { Sample }
import ./viewer { Viewer }

const multiply = "mix-blend-mode:multiply"

test "each child and their grown self are printed in one flat ink, which is theirs alone" {
  people = each(Sample.all).people()
  view = Viewer(picture.draw(people, 7))
  var inks = Set<Text>()
  for place in 0..people.size {
    ink = view.inherited(view.get("child-{place}"), "fill")
    inks.add(ink)
    for name in ["child", "leader"] {
      whole = view.get("{name}-{place}")
      expect view.inherited(whole, "fill") == ink
      for shape in ["path", "circle", "ellipse"].flat_map(tag => view.inside(whole, tag)) {
        // White is where the block is cut away.
        expect ["fill", "stroke"].all(
          paint => [ink, "#fff", "none"].has(view.inherited(shape, paint))
        )
        expect view.opacity(shape, 0) == view.opacity(whole, 0)
      }
    }
  }

  expect inks.size == people.size and not inks.has("#fff")
}

// A figure only blends with what's in the nearest group that has a blend, a clip or a part opacity
// of its own. So they all have to share that group, and it has to blend with the room.
test "the figures' inks are multiplied with each other, and with the room" {
  people = each(Sample.all).people()
  view = Viewer(picture.draw(people, 7))
  everyone = view.parent(view.get("child-0"))
  expect view.elements[everyone].attribute("style") == multiply and view.parent(everyone) == 0
  for place in 0..people.size {
    child = view.get("child-{place}")
    leader = view.get("leader-{place}")
    expect [child, leader].all(whole => view.elements[whole].attribute("style") == multiply)

    switch = view.parent(leader)
    expect view.parent(child) == everyone and view.parent(switch) == everyone
    expect view.elements[switch].attributes.keys() == ["opacity"]
    expect every tick in 0..view.ticks { [0.0, 1.0].has(view.opacity(switch, tick)) }
  }
}

test "partners overlap at every birthday, so there's a new color to see" {
  people = invented.family_of(each(0..4))
  view = Viewer(picture.draw(people, 7))
  for day in Party(people).birthdays() {
    for place in 1..people.size by 2 {
      partner = view.silhouette(view.get("child-{place - 1}"), day.marked)
      expect view.inside(view.get("child-{place}"), "path").any(path => {
        outline = view.outline(path, day.marked)
        outline.first() == outline.last() and partner.any(point => point.is_inside(outline))
      })
    }
  }
}
