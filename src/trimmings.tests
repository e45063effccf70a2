// These tests play the finished SVG, and read the headline and the captions.
import unicode
import ./family { Person }
import ./paths
import ./samples { Sample, between_birthdays, monthly, person, said }
import ./scene { Scene }
import ./spots { Bounds }
import ./viewer { Viewer }
import ./family_file

// Returns the text that shows at a tick, with its baseline between two heights.
fn Viewer.texts_between(self, low: Int, high: Int, tick: Int) -> List<Int> {
  @inside(0, "text").filter(text => {
    @opacity(text, tick) > 0.0 and F64(low) < @in_text(text, tick).y < F64(high)
  })
}

test "the headline gives everyone's age at each stop" {
  people = if each(false, true) { between_birthdays() } else { Sample.alone.people() }
  Scene { party, stage, view } = Scene(people)
  for stop in party.stops {
    for tick in stop.growth..stop.end {
      words = view.texts(view.texts_between(stage.frame_top, stage.ceiling, tick))
      expect words.join(" ") == "Everyone is {said(stop.age)}"
    }
  }
}

test "the longest headline fits inside the picture, however wide the room is" {
  set_time_limit(120s)
  people = List.filled_by(each(1..=9), _ => monthly("Al", 1950, [(17, 10, 1700)]))
  Scene { stage, view, .. } = Scene(people)
  for text in view.inside(0, "text")
      .filter(text => view.in_text(text, 0).y > F64(stage.frame_top)) {
    area = view.area(text)
    expect F64(stage.left) < area.left and area.right <= F64(stage.right)
    expect area.top < F64(stage.ceiling)
  }
}

// A name has this much room, and is never written smaller than this.
const name_room = 365
const least_size = 44

fn fits(line: Str) -> Bool { lettering.width(line, least_size) <= name_room }

// A line is whole if it can be, and otherwise has as much as fits before its ellipsis.
fn is_written_as(wanted: Str, line: Str) -> Bool {
  if fits(wanted) { return line == wanted }
  kept = line.strip_suffix("…") else return false
  rest = wanted.strip_prefix(kept) else return false
  kept.size > 3 and not fits("{kept}{unicode.graphemes(rest).first() else ""}…")
}

// Returns each pair of lines that a name may be broken into, from the shortest first line up.
// That's at any space, or if there's none, after any hyphen that isn't its last letter.
fn breaks_in(name: Str) -> List<(Text, Text)> {
  var breaks = List<(Text, Text)>()
  for (at, c) in unicode.char_indices(name) {
    (before, after) = (name[..at], name[at + c.utf8_size()..])
    if c == ' ' { breaks.push((before, after)) }
    if c is '-' | '\u{2010}' and not name.has(' ') and not after.is_empty() {
      breaks.push(("{before}{c}", after))
    }
  }

  breaks
}

// A name is broken only if it doesn't fit, with as much as fits on the first line. It's cut only if
// no break makes it fit.
fn expect_all_that_fits(name: Str, lines: [Text]) {
  breaks = breaks_in(name)
  if fits(name) or breaks.is_empty() {
    expect lines is [line] and is_written_as(name, line)
    return
  }

  [upper, lower] = lines else panic("{name} needs two lines")
  (above, below) = breaks.last_where(((first, _)) => fits(first)) else breaks[0]
  expect is_written_as(above, upper) and is_written_as(below, lower)
  if breaks.any(((first, rest)) => fits(first) and fits(rest)) { expect breaks.has((upper, lower)) }
}

// Returns the room that a line of text may take, with its accents and descenders.
fn Viewer.area(self, text: Int) -> Bounds {
  ems = F64(lettering.width(@elements[text].text, 100)) / 100.0
  from = if @inherited(text, "text-anchor") == "end" { -ems } else { 0.0 }
  low = @in_text(text, 0, along: from, up: -0.22)
  high = @in_text(text, 0, along: from + ems, up: 0.92)
  Bounds.around([low, high])
}

// Every line is below the floor, inside the picture and clear of all the others.
fn expect_clear_captions(view: Viewer, captions: [Int]) {
  edges = view.edges()
  areas = captions.map(text => view.area(text))
  for nth, area in areas {
    expect paths.numbers_in(view.inherited(captions[nth], "font-size"))[0] >= F64(least_size)
    expect edges.left < area.left and area.right < edges.right
    expect edges.bottom < area.bottom and area.top < F64(-floor_depth)
    expect areas[..nth].all(other => other.is_clear_of(area))
  }
}

fn expect_true_captions(people: [Person]) {
  scene = Scene(people)
  Scene { party, view, .. } = scene
  expect_clear_captions(view, view.texts_between(-1000, -floor_depth, 0))
  for stop in party.stops {
    captions = view.texts_between(-1000, -floor_depth, stop.marked)
    expect_clear_captions(view, captions)
    for place, child in party.row {
      // A caption starts behind its child's feet, and runs the way that they face.
      figure = scene.child(place)
      x = figure.head_top(stop.marked).x
      anchor = if figure.nose(stop.marked).x > x { "start" } else { "end" }
      own = captions.filter(text => {
        view.inherited(text, "text-anchor") == anchor
          and (view.in_text(text, 0).x - x).abs() < 300.0
      })

      lines = view.texts(own.sorted_by(text => -view.in_text(text, 0).y))
      expect lines.last() == "{child.born.year + stop.age.years()}"
      expect_all_that_fits(child.name, lines[..lines.size - 1])
    }
  }
}

test "under each child is their own name, and the year of this birthday" {
  set_time_limit(120s)
  expect_true_captions(each(Sample.all).people())
}

test "the years under the feet stay between birthdays" { expect_true_captions(between_birthdays()) }

const name_parts: List<Text> = [
  "Jo",
  "de",
  "Mary",
  "Great",
  "Jean-Baptiste",
  "Grandma",
  "Margaret",
  "William",
  "Bartholomew",
  "WILHELMINA",
  "Featherstonehaugh",
  "Zoe\u{308}",
  "花子",
  "👵🏽",
  "கண்ணன்",
]

// Twenty words are far more than two lines hold, and few enough to try every break.
data AnyName { first: u8, others: List<u8> } where others.size < 20

fn AnyName.text(self) -> Text {
  ([@first] + @others).map(part => copy name_parts[Int(part) % name_parts.size]).join(" ")
}

// Of three in a row, two stand back to back, and the third faces the second.
test "any names are as whole as two lines allow" (first: AnyName, second: AnyName, third: AnyName) {
  set_time_limit(120s)
  expect_true_captions([first, second, third].map(name => person(name.text(), 1950, [(7, 1250)])))
}

// The last of these is a hyphen that mustn't be broken at.
const hyphens: List<Text> = ["-", "--", "\u{2010}", "\u{2011}"]

test "any names with hyphens are as whole as two lines allow" (name: AnyName) {
  set_time_limit(120s)
  names = hyphens.map(hyphen => name.text().replace(" ", hyphen)) + ["-{name.text()}-"]
  expect_true_captions(names.map(joined => person(joined, 1950, [(7, 1250)])))
}

test "a name of thousands of words still takes two lines" {
  people = [person("👵🏽" + " கண்ணன்".repeat(5000), 1950, [(7, 1250)])]
  view = Scene(people).view.still()
  captions = view.texts_between(-1000, -floor_depth, 0)
  expect_clear_captions(view, captions)
  expect view.texts(captions) == ["👵🏽 கண்ணன்", "கண்ணன் கண்ணன் …", "1957"]
}

test "Grandma Margaret and Grandpa William are written whole under their feet" {
  people = [
    person("Grandma Margaret", 1946, [(1, 375), (7, 608)]),
    person("Grandpa William", 1944, [(6, 1168), (7, 495), (8, 1295)]),
  ]
  view = Scene(people).view.still()
  captions = view.texts_between(-1000, -floor_depth, 0)
  expect view.texts(captions).join(" ") == "Grandpa William 1951 Grandma Margaret 1953"
}

test "Great-Grandma and Great-Grandpa have different names under their feet" {
  people = family_file.parse("""
    Great-Grandma, 1920, 7:120, dress
    Great-Grandpa, 1918, 7:121
    Jean-Baptiste, 1985, 7:124
    Mary-Jo, 2017, 7:119
    """)
  view = Scene(people).view.still()
  captions = view.texts_between(-1000, -floor_depth, 0)
  expect view.texts(captions).join("|")
    == "Great-|Grandpa|1925|Mary-Jo|2024|Great-|Grandma|1927|Jean-|Baptiste|1992"
}
