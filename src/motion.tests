import ./spots { Spot }
import ./viewer { Viewer }

const timeline = Timeline { ticks: 10, tick_ms: 80, poster: 6 }

test "a change holds and then moves, and the poster is the still value" {
  var track = Track(:move, [0.0, -0.2])
  track.change(2, 4, [40.0, -80.0])
  track.add(9, [0.0, 0.0])
  svg = track.play(timeline, "<path id='dot'/>").xml()
  expect svg.starts_with("<g transform='translate(40 -80)'>")
  expect svg.contains("keyTimes='0;0.2;0.6;0.9;1' values='0 0;0 0;40 -80;0 0;0 0'")
  expect Viewer(svg).locate(1, 3) == Spot(10.0, 20.0)
}

test "a track that never changes isn't animated" {
  track = Track.sampled(timeline, :outline("MQZ"), _ => [1.0, 2.0, 3.0, 4.0, 5.0, 6.4])
  expect track.play(timeline).xml() == "<path d='M1 2Q3 4 5 6Z'></path>"
}

test "a switch has no in-betweens" {
  var track = Track(:switch, [0.0])
  track.add(5, [1.0])
  track.add(8, [0.0])
  view = Viewer(track.play(timeline).xml())
  expect [view.opacity(0, 4), view.opacity(0, 5)] == [0.0, 1.0]
}

test "leaving out keys never changes what's played" (middle: [Bool; 8], ends: Bool) {
  steps = List.filled_by(10, tick => middle.get(tick - 1) else ends)
  track = Track.sampled(timeline, :fade, tick => [if steps[tick] { 1.0 } else { 0.0 }])
  view = Viewer(track.play(timeline).xml())
  for tick, is_shown in steps {
    expect view.opacity(0, tick) == if is_shown { 1.0 } else { 0.0 }
  }
}
