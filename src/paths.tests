// Reads an SVG path as a browser would, for the viewer.
import ./spots { Spot }

const separators = ascii_set_where(c => c is not '0'..='9' | '-' | '.')

pub fn numbers_in(text: Str) -> List<F64> {
  text.replace("-", " -").split_in(separators).filter_map(word => word.to_float())
}

table numbers_taken(command: u8) -> Int {
  'z'        => 0
  'h' or 'v' => 1
  'm' or 'l' => 2
  'q'        => 4
  'c'        => 6
  'a'        => 7
  else       => -1
}

// Returns points along a path. `numbers` are its own, or those that an animation gives it.
pub fn traced(path: Str, numbers: [F64]) -> List<Spot> {
  var points = List<Spot>(), pen = Spot(0.0, 0.0), start = pen, used = 0
  for letter in path.bytes.filter(c => c.is_letter()) {
    command = letter.lower_ascii()
    if numbers_taken(command) < 0 { panic("the viewer doesn't know {path}") }
    own = numbers[used..used + numbers_taken(command)]
    used += own.size
    Spot { x, y } = if letter == command { pen } else { Spot(0.0, 0.0) }
    points.append(match command {
      'z' => [start]
      'h' => [Spot(x + own[0], pen.y)]
      'v' => [Spot(pen.x, y + own[0])]
      'm' | 'l' => [Spot(x + own[0], y + own[1])]
      'a' => arc(pen, Spot(x + own[5], y + own[6]), own[0], own[3] == 1.0, own[4] == 1.0)
      else => curve([pen] + own.chunks(2).map(pair => Spot(x + pair[0], y + pair[1])))
    })

    pen = points[points.size - 1]
    if command == 'm' { start = pen }
  }

  expect used == numbers.size
  points
}

const steps = 8

fn curve(controls: [Spot]) -> List<Spot> {
  List.filled_by(steps, step => {
    part = F64(step + 1) / F64(steps)
    var points = copy controls
    for round in 1..controls.size {
      for i in 0..controls.size - round { points[i] = points[i].toward(points[i + 1], part) }
    }

    points[0]
  })
}

// Only a circle's arcs are needed.
fn arc(from: Spot, to: Spot, radius: F64, is_long: Bool, is_clockwise: Bool) -> List<Spot> {
  short = 2.0 * (from.distance_to(to) / 2.0 / radius).asin().to_degrees()
  turn = (if is_long { 360.0 - short } else { short }).to_radians()
    * if is_clockwise { 1.0 } else { -1.0 }
  first_heading = (to.y - from.y).atan2(to.x - from.x) - turn / 2.0
  List.filled_by(steps, step => {
    half = turn * F64(step + 1) / F64(steps) / 2.0
    chord = 2.0 * radius * half.sin().abs()
    bearing = first_heading + half
    Spot(from.x + chord * bearing.cos(), from.y + chord * bearing.sin())
  })
}

fn rounded(path: Str) -> List<Text> {
  traced(path, numbers_in(path)).map(spot => "{spot.x.round()} {spot.y.round()}")
}

expect rounded("M1 2h3V-4l1-1Z") == ["1 2", "4 2", "4 -4", "5 -5", "1 2"]
expect rounded("M10 0q10-20 20 0")[4] == "20 -10"
expect rounded("M0 0a10 10 0 0 1 20 0")[4] == "10 -10"
expect rounded("M0 0a10 10 0 1 0 10 10")[4] == "-7 17"
