// These tests play the finished SVG, and check it as a whole: the loop, the still picture and the
// bytes. Each part, such as the crown or the marks, is checked beside the code that draws it.
import codec
import sha256
import ./family { aged }
import ./family_file
import ./invented
import ./samples {
  AnyFamily, between_birthdays, lowest_door, person, rosa_and_joe, rosa_and_joe_file,
}
import ./scene { Scene }
import ./viewer { Viewer }

// Everything is still, and just the same, on each side of the moment when the loop starts again.
fn expect_a_closed_loop(view: Viewer) {
  for element in view.elements {
    animation = element.animation else continue
    expect [1, view.ticks - 1, view.ticks].all(tick => animation.at(tick) == animation.at(0))
  }
}

// Without animation, the picture is the last moment of the seventh birthday, in every detail.
fn expect_a_still_at_seven(scene: Scene) {
  Scene { party, view, .. } = scene
  still = Scene { ..scene, view: view.still() }
  for index, element in view.elements {
    animation = element.animation else continue
    expect still.view.elements[index].numbers(animation.attribute, 0)
      == animation.at(party.birthday(7).end - 1)
  }

  expect still.view.words(0).has("seven")
    and still.flame_heights(0).count(height => height > 0.0) == 7
  for place, child in party.row {
    for mark in child.marks {
      expect still.view.opacity(still.mark(place, mark.age).band, 0)
        == if mark.age <= aged(7) { 1.0 } else { 0.0 }
    }
  }
}

fn expect_a_true_whole(scene: Scene) {
  expect_a_closed_loop(scene.view)
  expect_a_still_at_seven(scene)
}

test "the loop closes, and the still picture is at seven, in any family" (family: AnyFamily) {
  set_time_limit(120s)
  expect_a_true_whole(Scene(family.people()))
}

test "the loop closes, and the still picture is at seven, with stops between birthdays" {
  expect_a_true_whole(Scene(between_birthdays()))
}

// A walk once ended a rounding error short, which showed when a toddler's spot was on a half.
test "a toddler ends the loop on the very spot where they began" {
  heights: List<(Height, Height)> = [
    (900, 1840),
    (900, 1540),
    (500, 1580),
    (900, 1860),
    (500, 1890),
    (500, 1730),
    (900, 1690),
  ]
  people = List.filled_by(heights.size, i => person("Cousin {i}", 1940 + i, [
    (1, heights[i].0),
    (18, heights[i].1),
  ]))
  expect_a_closed_loop(Scene(people).view)
}

// Each subject has its checks and its own families in its own file. The seeds and the doors below
// could upset any of them, and drawing is slow, so each picture is drawn once for them all.
fn expect_every_rule(scene: Scene) {
  growing.expect_true_growth(scene)
  marks.expect_true_marks(scene)
  crown.expect_a_true_crown(scene)
  names.expect_true_names(scene)
  finale.expect_a_true_procession(scene)
  expect_a_true_whole(scene)
}

test "the rules hold for invented families" {
  set_time_limit(120s)
  seed = each(0..8)
  expect_every_rule(Scene(invented.family_of(seed), seed))
}

test "the rules hold with a family's own door" {
  door: Height = each(1220, 1650, 1830, 2750)
  expect_every_rule(Scene(rosa_and_joe(), door: door))
}

test "the rules hold for any family and any door that's high enough" (
  family: AnyFamily,
  door: Height,
) {
  set_time_limit(120s)
  lowest = lowest_door(family.people()) else return
  expect_every_rule(Scene(family.people(), door: max(door, lowest)))
}

test "a name can't break the markup" {
  svg = draw([person("<b>Jo & 'Al'\u{ffff}", 1950, [(7, 1250)])], 7)
  expect svg.contains(">&lt;b&gt;Jo &amp; &#39;Al&#39;\u{fffd}</text>") and not svg.contains("<b>")
}

test "everyone is seven together, each in their own year" {
  people = [person("Ann", 1950, [(7, 1250)]), person("Kit", 2010, [(6, 1130)])]
  Scene { party, view, .. } = Scene(people)
  words = view.words(party.birthday(7).marked)
  expect ["Everyone is", "seven", "1957", "2017", "125.0 cm", "no mark"].all(
    word => words.has(word)
  )
  expect ["six", "eight", "1956", "2018", "113.0 cm"].all(word => not words.has(word))
}

test "a height at an age makes the same picture, however either is written" {
  unit = each(Unit.all)
  pictures = [
    "1951, 7:121.9 7y5m:133.4",
    "1951, 7y5m:52.5in 7y0m:48\"",
    "1951-01-01, 1958-01-01:4ft 1958-06-01:4ft4.5in",
    "1951-01-02, 1957-12-28:4' 1958-06-10:4'4-1/2\"",
    "1951-12-31, 1959-01-03:4'0\" 1959-05-20:133.35cm",
  ].map(line => fingerprint(draw(family_file.parse("Rosa, {line}"), 7, unit)))
  expect pictures.all(other => other == pictures[0])
}

fn fingerprint(svg: Str) -> Text { codec.hex(sha256.sha256(svg)[..8]) }

fn fingerprint_of(family: Str) -> Text { fingerprint(draw(family_file.parse(family), 7)) }

// Fingerprints change with any edit to the drawing, so only take new ones when every family's
// picture is meant to change.
test "six families' pictures have the very bytes that were recorded for them" {
  three = """
    Nana Rosa, 1951, 2:34in 7:49.5in 8:52.5in 16:64in, dress
    Joe, 1951, 3:96 6:+115 07:1.205e2 17:178 18:179cm
    Kit, 2017, 1:76 2:88.55
    """
  expect fingerprint_of(three) == "b9999846cdf1ad80"
  expect fingerprint_of("Ann, 1950, 7:125") == "db7970d205fc3ab1"
  expect fingerprint(draw(invented.family_of(3), 3)) == "2b40f3e7c029a003"

  // The made-up doorway is decided by the shortest grown-up, the tallest child and a toddler.
  expect fingerprint_of(rosa_and_joe_file) == "7ac26c0e6178cdf5"
  expect fingerprint_of("Ann, 1950, 1:75 12y6m:210 18:160\nKit, 2010, 18:150") == "1cc6cf9b813db389"
  expect fingerprint_of("Ann, 1950, 1:200 18:160") == "b6e7bb141937ba0c"
}
