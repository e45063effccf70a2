// Keyframes, and the SVG animation (SMIL) that plays them in a loop.
import markup

// A viewer that can't animate shows the `poster` tick.
pub data Timeline { ticks: Int, tick_ms: Int, poster: Int }

// What a track changes. `switch` is `fade` without the in-betweens. What they hide still takes the
// pointer, which `presence` stops too. `outline` holds a path's commands, each of which takes its
// points from the track.
pub type Effect = move | turn | scale | fade | switch | presence | outline(Literal)

type Key { tick: Int, value: Text }

// A value that changes steadily between its keys, and holds before the first and after the last.
pub type Track { effect: Effect, keys: List<Key> } where keys.size > 0

pub fn Track.new(effect: Effect, first: [F64]) -> Track {
  Track { effect, keys: [Key { tick: 0, value: spell(effect, first) }] }
}

// Returns a track with a key for every tick of the loop.
pub fn Track.sampled(timeline: Timeline, effect: Effect, at: fn(Int) -> List<F64>) -> Track {
  var track = Track(effect, at(0))
  for tick in 1..timeline.ticks { track.add(tick, at(tick)) }
  track
}

pub fn Track.add(edit self, tick: Int, numbers: [F64]) {
  require tick >= @keys[@keys.size - 1].tick

  @add_key(Key { tick, value: spell(@effect, numbers) })
}

// Holds the last value until `start`, and then changes to a new one, which takes `ticks`.
pub fn Track.change(edit self, start: Int, ticks: Int, numbers: [F64]) {
  require start >= @keys[@keys.size - 1].tick, ticks >= 0

  @add_key(Key { tick: start, value: @keys[@keys.size - 1].value })
  @add(start + ticks, numbers)
}

// A value that holds still only needs the keys at the two ends of the hold.
fn Track.add_key(edit self, take key: Key) {
  if @keys.size >= 2 and @keys.last_items(2).all(earlier => earlier.value == key.value) {
    @keys[@keys.size - 1].tick = key.tick
  } else {
    @keys.push(key)
  }
}

// Returns `content` in a group that this track animates. An outline is a path, and has no content.
pub fn Track.play(self, timeline: Timeline, content: Html = "") -> Html {
  require @keys[@keys.size - 1].tick <= timeline.ticks

  // Everything ends as it began, or it would jump when the loop starts again.
  require @keys[@keys.size - 1].value == @keys[0].value

  poster = (@keys.last_where(key => key.tick <= timeline.poster) else @keys[0]).value
  animation = @animation(timeline)
  match @effect {
    :move => "<g transform='translate({poster})'>{animation}{content}</g>"
    :turn => "<g transform='rotate({poster})'>{animation}{content}</g>"
    :scale => "<g transform='scale({poster})'>{animation}{content}</g>"
    :fade | :switch => "<g opacity='{poster}'>{animation}{content}</g>"
    :presence => "<g visibility='{poster}'>{animation}{content}</g>"
    :outline(_) => "<path d='{poster}'>{animation}</path>"
  }
}

fn Track.animation(self, timeline: Timeline) -> Html {
  if @keys.all(key => key.value == @keys[0].value) { return "" }

  var times = "", values = ""
  for key in @keys {
    times.add("{number(F64(key.tick) / F64(timeline.ticks), 6)};")
    values.add("{key.value};")
  }

  times.add("1")
  values.add(@keys[0].value)
  opening = match @effect {
    :move => "animateTransform attributeName='transform' type='translate'"
    :turn => "animateTransform attributeName='transform' type='rotate'"
    :scale => "animateTransform attributeName='transform' type='scale'"
    :fade => "animate attributeName='opacity'"
    :switch => "animate attributeName='opacity' calcMode='discrete'"
    :presence => "animate attributeName='visibility' calcMode='discrete'"
    :outline(_) => "animate attributeName='d'"
  }

  // Html refuses data in `values`. This is safe, since a track only holds numbers and literals.
  duration = "dur='{timeline.ticks * timeline.tick_ms}ms' repeatCount='indefinite'"
  markup.any_html("<{opening} {duration} keyTimes='{times}' values='{values}'/>\n")
}

fn spell(effect: Effect, numbers: [F64]) -> Text {
  match effect {
    :move => spaced(numbers, 0)
    :turn => spaced(numbers, 1)
    :scale | :fade | :switch => spaced(numbers, 3)
    :presence => if numbers == [0.0] { "hidden" } else { "visible" }
    :outline(commands) => path_data(commands, numbers)
  }
}

table numbers_taken(command: Char) -> Int {
  'C'  => 6
  'Q'  => 4
  'Z'  => 0
  else => 2
}

fn path_data(commands: Literal, numbers: [F64]) -> Text {
  var path = "", used = 0
  for command in "{commands}".chars {
    path.add("{command}{spaced(numbers[used..used + numbers_taken(command)], 0)}")
    used += numbers_taken(command)
  }

  path
}

fn spaced(numbers: [F64], places: Int) -> Text { numbers.map(n => number(n, places)).join(" ") }

// Adding 0 turns -0 into 0.
fn number(n: F64, places: Int) -> Text {
  require n.is_finite()

  (n.round_to(places) + 0.0).without_exponent()
}
