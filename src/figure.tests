// These tests play the finished SVG, and check how the figures are printed. test/colors.py looks
// at the colors that come of it.
import ./invented
import ./samples { Sample, person }
import ./scene { Scene }

const multiply = "mix-blend-mode:multiply"

test "each child and their grown self are printed in one flat ink, which is theirs alone" {
  scene = Scene(each(Sample.all).people())
  Scene { party, view, .. } = scene
  var inks = Set<Text>()
  for place in 0..party.row.size {
    ink = scene.child(place).ink()
    inks.add(ink)
    for whole in [scene.child(place).whole, scene.leader(place).whole] {
      expect view.inherited(whole, "fill") == ink
      for shape in ["path", "circle", "ellipse"].flat_map(tag => view.inside(whole, tag)) {
        // White is where the block is cut away.
        expect ["fill", "stroke"].all(
          paint => [ink, "#fff", "none"].has(view.inherited(shape, paint))
        )
        expect view.opacity(shape, 0) == view.opacity(whole, 0)
      }
    }
  }

  expect inks.size == party.row.size and not inks.has("#fff")
}

// A figure only blends with what's in the nearest group that has a blend, a clip or a part opacity
// of its own. So they all have to share that group, and it has to blend with the room.
test "the figures' inks are multiplied with each other, and with the room" {
  scene = Scene(each(Sample.all).people())
  Scene { party, view, .. } = scene
  everyone = view.parent(scene.child(0).whole)
  expect view.elements[everyone].attribute("style") == multiply and view.parent(everyone) == 0
  for place in 0..party.row.size {
    child = scene.child(place).whole
    leader = scene.leader(place).whole
    expect [child, leader].all(whole => view.elements[whole].attribute("style") == multiply)

    switch = view.parent(leader)
    expect view.parent(child) == everyone and view.parent(switch) == everyone
    expect view.elements[switch].attributes.keys() == ["opacity"]
    expect every tick in 0..view.ticks { [0.0, 1.0].has(view.opacity(switch, tick)) }
  }
}

test "partners stand back to back, each in an ink of their own" {
  scene = Scene([person("Ann", 1950, [(7, 1250)]), person("Kit", 2010, [(7, 1190)])])
  tick = scene.party.birthday(7).measuring
  (ann, kit) = (scene.child(0), scene.child(1))
  left_to_right = [kit.nose(tick), kit.head_top(tick), ann.head_top(tick), ann.nose(tick)]
  expect left_to_right.map(spot => spot.x).is_sorted()
  expect ann.ink() != kit.ink()
}

test "partners overlap at every birthday, so there's a new color to see" {
  scene = Scene(invented.family_of(each(0..4)))
  Scene { party, view, .. } = scene
  for day in party.birthdays() {
    for place in 1..party.row.size by 2 {
      partner = scene.child(place - 1).silhouette(day.marked)
      expect view.inside(scene.child(place).whole, "path").any(path => {
        outline = view.outline(path, day.marked)
        outline.first() == outline.last() and partner.any(point => point.is_inside(outline))
      })
    }
  }
}
