// Makes room for names. The viewer chooses the font, so widths are generous guesses for a bold
// serif.
import unicode

pub fn width(text: Str, font_size: Int) -> Int {
  (text.char_list().sum(c => hundredths_of_em(c)) * font_size).ceil_div(100)
}

fn hundredths_of_em(c: Char) -> Int {
  match c {
    ' ' | 'i' | 'j' | 'l' | '.' | '\'' => 38
    'f' | 'r' | 't' | 'I' | '-' => 52
    'm' | 'w' | 'M' | 'W' | '@' | '%' => 115
    'a'..='z' | '0'..='9' => 68
    '!'..='~' => 92
    else => if unicode.is_upper(c) { 115 } else { min(80 * unicode.char_width(c), 135) }
  }
}

// Returns as much of the text as fits, with an ellipsis if that isn't all of it.
pub fn shortened(text: Str, font_size: Int, room: Int) -> Text {
  if width(text, font_size) <= room { return text }
  var kept = ""
  for letter in unicode.graphemes(text) {
    if width("{kept}{letter}…", font_size) > room { break }
    kept.add(letter)
  }

  "{kept}…"
}

// Returns a height for each label, given the ones that they want, from the lowest up. A crowd
// spreads out evenly both ways, since this averages pushing them all up with pushing them all down.
pub fn spread(wanted: [Int], pitch: Size, lowest: Int) -> List<Int> {
  claim result.size == wanted.size

  // No label covers another, or sinks too low.
  claim every i in 1..result.size { result[i] - result[i - 1] >= pitch }
  claim every height in result { height >= lowest }

  var up = copy wanted, down = copy wanted
  for i in 1..up.size {
    invariant every j in 1..i { up[j] - up[j - 1] >= pitch }

    up[i] = max(up[i], up[i - 1] + pitch)
  }

  for i in reverse 1..down.size {
    invariant every j in i..down.size { down[j] - down[j - 1] >= pitch }

    down[i - 1] = min(down[i - 1], down[i] - pitch)
  }

  List.filled_by(wanted.size, i => max((up[i] + down[i]).floor_div(2), lowest + i * pitch))
}
