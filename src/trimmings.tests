// These tests play the finished SVG, and read the headline and the captions.
import ./picture
import ./samples { Sample, person }
import ./viewer { Viewer }

// Returns the text that shows at a tick, with its baseline between two heights.
fn Viewer.texts_between(self, low: Int, high: Int, tick: Int) -> List<Int> {
  @inside(0, "text").filter(text => {
    @opacity(text, tick) > 0.0 and F64(low) < @in_text(text, tick).1 < F64(high)
  })
}

test "the headline gives everyone's age at each birthday" {
  people = Sample.alone.people()
  party = Party(people)
  stage = Stage(party)
  view = Viewer(picture.draw(people, 7))
  headlines = party.birthdays.map(day => {
    view.texts_between(stage.frame_top, stage.ceiling, day.hop)
      .map(text => copy view.elements[text].text)
      .join(" ")
  })

  ages = "one two three four five six seven eight nine ten eleven twelve thirteen fourteen fifteen "
    + "sixteen seventeen eighteen"
  expect headlines == ages.words().map(age => "Everyone is {age}")
}

test "under each child is their own name, and the year of this birthday" {
  set_time_limit(120s)
  people = each(Sample.all).people()
  party = Party(people)
  view = Viewer(picture.draw(people, 7))
  for day in party.birthdays {
    captions = view.texts_between(-floor_depth - captions_depth - 80, -floor_depth, day.hop)
    for place, child in party.row {
      // A caption starts behind its child's feet, and runs the way that they face.
      head = view.get("child-{place}-head")
      x = view.locate(head, day.hop).0
      anchor = if view.locate(head, day.hop, (50.0, 60.0)).0 > x { "start" } else { "end" }
      own = captions.filter(text => {
        view.inherited(text, "text-anchor") == anchor
          and (view.in_text(text, 0).0 - x).abs() < 300.0
      })

      [name, year] =
        own.map(text => copy view.elements[text].text) else panic("a caption has two lines")
      expect year == "{child.born + day.age}"
      expect name == child.name
        or (name.strip_suffix("…") is some(kept) and kept.size > 3 and child.name.starts_with(kept))
    }
  }
}

test "Grandma Margaret and Grandpa William are written whole under their feet" {
  people = [
    person("Grandma Margaret", 1946, [(1, 375), (7, 608)]),
    person("Grandpa William", 1944, [(6, 1168), (7, 495), (8, 1295)]),
  ]
  view = Viewer(picture.draw(people, 7)).still()
  captions = view.texts_between(-1000, -floor_depth, 0)
  expect captions.map(text => copy view.elements[text].text).join(" ")
    == "Grandpa William 1951 Grandma Margaret 1953"
}
