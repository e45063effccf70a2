// Heights in feet and inches.
import ./family { Height }

// What follows the feet, and what follows the inches.
const notations: List<(Text, Text)> = [("ft", "in"), ("'", "\"")]

const eighth_signs: List<Text> = ["", "⅛", "¼", "⅜", "½", "⅝", "¾", "⅞"]

pub fn ends_in_unit(text: Str) -> Bool {
  notations.any(((foot, inch)) => text.ends_with(foot) or text.ends_with(inch))
}

// Reads a height such as 49.5in, 4ft or 4'1-1/2", to the nearest millimeter, halves up. The result
// may be far outside any human range.
pub fn read_millimeters(text: Str) -> F64? {
  for (foot, inch) in notations {
    if text.strip_suffix(foot) is some(feet) { return from_feet(feet, "0") }
    number = text.strip_suffix(inch) else continue
    (feet, some(inches)) = number.cut_text(foot) else return from_inches(number)
    return from_feet(feet, inches)
  }

  none
}

// The feet are rewritten as inches, so that both ways of writing a height are rounded alike.
fn from_feet(feet_text: Str, inches_text: Str) -> F64? {
  feet = try feet_text.parse_digits(10)
  whole_text = inches_text.cut('-').0.cut('.').0
  whole = try whole_text.parse_digits(10)
  part = inches_text[whole_text.size..]
  if whole >= 12 or not part.bytes.all(c => c.is_digit() or c is '.' | '-' | '/') { return none }
  from_inches("{i128(feet) * 12 + whole}{part}")
}

fn from_inches(text: Str) -> F64? {
  (before_slash, some(denominator_text)) =
    text.cut('/') else return ((try text.to_float()) * 25.4).round()

  (whole_text, some(numerator_text)) = before_slash.cut('-') else return none
  whole = try whole_text.parse_digits(10)
  numerator = try numerator_text.parse_digits(10)
  denominator = try denominator_text.parse_digits(10)
  if numerator >= denominator { return none }

  // Counting in whole tenths of a millimeter is exact, so a half can't come out just under.
  tenths = numerator.mul_div(254, denominator, :floor) else panic("it's less than an inch")
  ((F64(whole) * 254.0 + F64(tenths)) / 10.0).round()
}

// Writes a height to the nearest eighth of an inch, as in 4' 1½".
pub fn written(height: Height) -> Text {
  eighths = nearest_eighths(height)
  whole = eighths / 8
  "{whole / 12}' {whole % 12}{eighth_signs[eighths % 8]}\""
}

// An eighth of an inch is 3,175 micrometers.
fn nearest_eighths(height: Height) -> Int {
  claim 2 * (result * 3175 - height * 1000).abs() < 3175

  // A height that was typed in eighths comes back unchanged, though it's kept in millimeters.
  claim every typed: Int {
    if -500 <= typed * 3175 - height * 1000 <= 500 { result == typed }
  }

  (height * 80 + 127) / 254
}
