// Makes room for names. The viewer chooses the font, so widths are generous guesses for a bold
// serif.
import unicode

pub fn width(text: Str, font_size: Int) -> Int {
  (unicode.graphemes(text).list().sum(letter => hundredths_of_em(letter)) * font_size).ceil_div(100)
}

// An emoji, or a letter that's as wide as one, may be made of several characters.
fn hundredths_of_em(letter: Str) -> Int {
  columns = unicode.display_width(letter)
  if columns > 1 { return 135 }
  first = letter.chars.first() else panic("a letter has a character")
  match first {
    ' ' | 'i' | 'j' | 'l' | '.' | '\'' => 38
    'f' | 'r' | 't' | 'I' | '-' => 52
    'ш' | 'щ' | '…' => 100
    'm' | 'w' | 'M' | 'W' | '@' | '%' => 115
    'a'..='z' | '0'..='9' => 68
    '!'..='~' => 92
    else => if unicode.is_upper(first) { 115 } else { 80 * columns }
  }
}

// Returns the width that the viewer has to stretch or squeeze this text to, as SVG's `textLength`,
// or none if the guess can be trusted. Other scripts and symbols come from fonts of any width.
pub fn forced_width(text: Str, font_size: Int) -> Int? {
  if unicode.nfc(text).chars.all(c => is_familiar(c)) { none } else { width(text, font_size) }
}

fn is_familiar(c: Char) -> Bool {
  match c {
    ' '..='ſ' | 'Ơ'..='ư' | 'Ș'..='ț' | 'Ạ'..='ỹ' | '’' | '…' => true  // Latin
    'Ά'..='ώ' | 'Ѐ'..='џ' | '\u{5d0}'..='\u{5ea}' => true  // Greek, Cyrillic and Hebrew
    else => unicode.char_width(c) == 2  // Chinese, Japanese, Korean and most emoji
  }
}

// Returns as much of the text as fits, with an ellipsis if that isn't all of it.
pub fn shortened(text: Str, font_size: Int, room: Int) -> Text {
  if width(text, font_size) <= room { return text }
  var kept = ""
  for letter in unicode.graphemes(text) {
    if width("{kept}{letter}…", font_size) > room { break }
    kept.add(letter)
  }

  "{kept}…"
}

// Returns the text as one line if it fits or is one word. Otherwise the first line takes as many
// words as fit, or at least one, and a second takes the rest. Either may still be too long. In text
// that has no space, a word ends after each hyphen.
pub fn broken(text: Str, font_size: Int, room: Int) -> List<Text> {
  gap = if text.has(' ') { " " } else { "" }
  words = if gap.is_empty() { split_after_hyphens(text) } else { text.split(' ').list() }
  if words.size == 1 or width(text, font_size) <= room { return [text] }
  var taken = 1
  while width(words[..taken + 1].join(gap), font_size) <= room { taken += 1 }
  [words[..taken].join(gap), words[taken..].join(gap)]
}

fn split_after_hyphens(text: Str) -> List<Str> {
  var words = List<Str>(), start = 0, end = 0
  for letter in unicode.graphemes(text) {
    end += letter.size
    if letter is "-" | "\u{2010}" and end < text.size {
      words.push(text[start..end])
      start = end
    }
  }

  words.push(text[start..])
  words
}

// A label is only too high if it rests on the one below or is as low as any may go, and is only too
// low if it touches the one above.
pub spec fn moves_only_when_pushed(wanted: [Int], hung: [Int], pitch: Int, lowest: Int) -> Bool {
  hung.size == wanted.size and every i in 0..hung.size {
    (hung[i] <= wanted[i] or hung[i] == if i == 0 { lowest } else { hung[i - 1] + pitch })
      and (hung[i] >= wanted[i] or (i + 1 < hung.size and hung[i + 1] == hung[i] + pitch))
  }
}

// However far a label is moved, one in the same unbroken stack is moved as far the other way, to
// within a millimeter. But a stack that can go no lower may be moved further up than down.
pub spec fn spreads_evenly(wanted: [Int], hung: [Int], pitch: Int, lowest: Int) -> Bool {
  hung.size == wanted.size and every i in 0..hung.size {
    (any j in 0..hung.size {
      hung[j] - j * pitch == hung[i] - i * pitch and hung[j] - wanted[j] >= wanted[i] - hung[i] - 1
    })
      and (hung[i] == lowest + i * pitch or any j in 0..hung.size {
        hung[j] - j * pitch == hung[i] - i * pitch and wanted[j] - hung[j] >= hung[i] - wanted[i]
      })
  }
}

// Returns a height for each label, given the ones that they want, from the lowest up.
pub fn spread(wanted: [Int], pitch: Size, lowest: Int) -> List<Int> {
  claim result.size == wanted.size

  // No label covers another, or sinks too low.
  claim every i in 1..result.size { result[i] - result[i - 1] >= pitch }
  claim every height in result { height >= lowest }

  claim moves_only_when_pushed(wanted, result, pitch, lowest)
  claim spreads_evenly(wanted, result, pitch, lowest)

  // A label's base is its height less a pitch for each label below. So labels touch if their bases
  // are equal, and would overlap if the upper one's were lower.
  crowds = gathered(List.filled_by(wanted.size, i => wanted[i] - i * pitch))
  List.filled_by(wanted.size, i => max(crowds[i].base(), lowest) + i * pitch)
}

// The labels in `first..end` share one base, midway between the extremes of those that they want.
data Crowd { first: Int, end: Int, low: Int, high: Int }

fn Crowd.base(self) -> Int { (@low + @high).floor_div(2) }

// A crowd holds together because its first label is pushed down, and its last is pushed up.
spec fn is_crowd(crowd: Crowd, bases: [Int]) -> Bool {
  0 <= crowd.first < crowd.end <= bases.size
    and bases[crowd.end - 1] <= crowd.base() <= bases[crowd.first]
    and (every i in crowd.first..crowd.end { crowd.low <= bases[i] <= crowd.high })
    and (any i in crowd.first..crowd.end { bases[i] == crowd.low })
    and (any i in crowd.first..crowd.end { bases[i] == crowd.high })
}

spec fn are_gathered(crowds: [Crowd], bases: [Int]) -> Bool {
  (every i in 1..crowds.size { crowds[i - 1].base() <= crowds[i].base() })
    and every i, crowd in crowds {
      is_crowd(crowd, bases)
        and crowd.first <= i < crowd.end <= crowds.size
        and every j in crowd.first..crowd.end { crowds[j] == crowd }
    }
}

// Returns each label's crowd. A label starts alone, and joins any crowds below that are in its way.
fn gathered(bases: [Int]) -> List<Crowd> {
  claim result.size == bases.size and are_gathered(result, bases)

  var crowds = List<Crowd>()
  for nth, base in bases {
    // The labels so far are gathered as if there were no others.
    invariant crowds.size == nth and are_gathered(crowds, bases)

    var crowd = Crowd { first: nth, end: nth + 1, low: base, high: base }
    while crowds.last() is some(below) and below.base() > crowd.base() {
      invariant crowd.first == crowds.size and crowd.end == nth + 1
      invariant is_crowd(crowd, bases) and are_gathered(crowds, bases)

      crowd = Crowd {
        first: below.first,
        end: crowd.end,
        low: min(below.low, crowd.low),
        high: max(below.high, crowd.high),
      }

      crowds.truncate(crowd.first)
    }

    crowds.grow_to(crowd.end, crowd)
  }

  crowds
}
