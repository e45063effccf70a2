import ./family { typical_height }
import ./samples { AnyMarks, monthly, person }

test "reads people, and skips comments and blank lines" {
  text = "\u{feff}# Our door\r\n\r\n  Nana \t Rosa , 1951, 7:123.5 2:86cm, dress\r\nKit,2016,7:48in,8:50in"
  rosa = Person { ..person("Nana Rosa", 1951, [(2, 860), (7, 1235)]), wears_dress: true }
  expect parse(text) == [rosa, person("Kit", 2016, [(7, 1219), (8, 1270)])]
}

test "reads feet and inches, and believes them however short" {
  expect parse("Ann, 1950, 6:3'11\" 7:4ft 8:4ft2.5in 9:52-1/2in 13:5' 17:20\" 18:1'")
    == parse("Ann, 1950, 6:119.4 7:121.9 8:128.3 9:133.4 13:152.4 17:50.8cm 18:30.5cm")
}

test "an age may have months, and no months is a birthday" {
  expect parse("Ann, 1950, 18y0m:170 7y5m:125 7y0m:122 1y0m:75 17y11m:169") == [
    monthly("Ann", 1950, [(1, 0, 750), (7, 0, 1220), (7, 5, 1250), (17, 11, 1690), (18, 0, 1700)]),
  ]
}

test "accepts the ends of each range" {
  expect parse("A, 1, 1:30cm\nB, 9999, 18:275")
    == [person("A", 1, [(1, 300)]), person("B", 9999, [(18, 2750)])]
}

fn refusal_of(text: Str) -> Text {
  _ = parse(text) catch e { return e.message() }
  "accepted"
}

test "says what's wrong, and on which line" {
  mistakes: List<(Str, LineProblem)> = [
    ("Ann", :incomplete),
    ("Ann, 1950", :incomplete),
    (" , 1950, 7:120", :bad_name),
    ("A\u{1}nn, 1950, 7:120", :bad_name),
    ("Ann, 1950, dress", :no_marks),
  ]
  (line, problem) = mistakes[each(0..mistakes.size)]
  expect refusal_of("Kit, 2016, 7:120\n\n{line}") == "line 3: {problem.message}"
}

test "says what's wrong with a word, and on which line" {
  mistakes: List<(Str, Str, WordProblem)> = [
    ("Ann, 0, 7:120", "0", :bad_year),
    ("Ann, soon, 7:120", "soon", :bad_year),
    ("Ann, 1950, 120", "120", :bad_mark),
    ("Ann, 1950, 7:tall", "7:tall", :bad_mark),
    ("Ann, 1950, 7:120,5", "5", :bad_mark),
    ("Ann, 1950, 0:50", "0:50", :age_out_of_range),
    ("Ann, 1950, 19:170", "19:170", :age_out_of_range),
    ("Ann, 1950, 7.5:120", "7.5:120", :bad_age),
    ("Joe, 1952, 7:3ft11-15/16in 12:4ft12in", "12:4ft12in", :bad_inches),
    ("Ann, 1950, 7:10ft", "7:10ft", :bad_height),
    ("Ann, 1950, 7:1.2", "7:1.2", :needs_unit),
    ("Ann, 1950, 7:29.9", "7:29.9", :needs_unit),
    ("Ann, 1950, 7:1.2cm", "7:1.2cm", :bad_height),
    ("Ann, 1950, 7:29.9cm", "7:29.9cm", :bad_height),
    ("Ann, 1950, 7:275.1", "7:275.1", :bad_height),
    ("Ann, 1950, 7:1e300", "7:1e300", :bad_height),
    ("Ann, 1950, 0y11m:74", "0y11m:74", :age_out_of_range),
    ("Ann, 1950, 18y1m:170", "18y1m:170", :age_out_of_range),
    ("Ann, 1950, 9223372036854775807:170", "9223372036854775807:170", :age_out_of_range),
    ("Ann, 1950, 7:120 7y0m:121", "7y0m:121", :repeated_age),
    ("Ann, 1950, 7y5m:120 07y05m:4ft", "07y05m:4ft", :repeated_age),
    ("Ann, 1950-03-14, 1957-3-14:120", "1957-3-14:120", :bad_date),
    ("Ann, 1950-03-14, 1951-02-28:74", "1951-02-28:74", :age_out_of_range),
    ("Ann, 1950-03-14, 1943-03-14:120", "1943-03-14:120", :age_out_of_range),
    ("Ann, 1950-03-14, 1957-08-20:49", "1957-08-20:49", :needs_unit),
    ("Ann, 1950-03-14, 1957-08-20:120 1957-08-10:120", "1957-08-10:120", :repeated_age),
    ("Ann, 1950-03-14, 1957-08-20:120 7y5m:120", "7y5m:120", :repeated_age),
    ("Ann, 1950, 7:120 7:121", "7:121", :repeated_age),
  ]
  (line, word, problem) = mistakes[each(0..mistakes.size)]
  expect refusal_of("Kit, 2016, 7:120\n\n{line}") == "line 3: \"{word}\": {problem.message}"
}

test "a bad height is quoted whole and as it was typed, wherever it is on a full line" {
  word = each(
    "120",
    "Dress",
    ":",
    "7:",
    ":120",
    "7:tall",
    "7:120:5",
    "7:48IN",
    "7:4'1",
    "7：120",
    "0:50",
    "019:170",
    "7.5:120",
    "07:+49.50",
    "7:029.9cm",
    "7:109in",
    "7:1E300",
    "01:75.00",
  )
  separator = each(" ", ",", " ,\t")
  for place in 1..=18 {
    var words = List.filled_by(18, nth => "{nth + 1}:100")
    words.insert(place, word)
    expect refusal_of("# Our door\nAnn, 1950, {words.join(separator)}")
      .starts_with("line 2: \"{word}\": ")
  }
}

test "a malformed age is refused" {
  age = each("7y", "7y5", "5m", "y5m", "7ym", "7y12m", "0y12m", "7y-1m", "7y1.5m", "7y5mm", "7Y5M")
  expect outcome("{age}:120") == "bad_age"
}

test "a bad birth year is quoted whole and as it was typed" {
  year = each("", "0", "0000", "10000", "99999999999999999999", "-5", "19 50", "1950?", "7:120")
  expect refusal_of("# Our door\nAnn,\t{year} , 7:120").starts_with("line 2: \"{year}\": ")
}

test "a birth date has to be a day that exists" {
  date = each(
    "1951-02-29",
    "1900-02-29",
    "1951-04-31",
    "1951-13-01",
    "0000-03-14",
    "1951-3-14",
    "1951-03",
  )
  expect refusal_of("Ann, {date}, 7:120") == "line 1: \"{date}\": {WordProblem.bad_date.message}"
  expect parse("Ann, 2000-02-29, 7:120")[0].born == Date { year: 2000, month: 2, day: 29 }
}

test "whatever damage spoils one word, the refusal quotes that word" (nth: u8, at: u8, c: Char) {
  var words: List<Text> = ["1951", "1:74", "2:85.5", "7:49in", "8:130cm"]
  damaged = Int(nth) % words.size
  words[damaged].insert(Int(at) % words[damaged].size, "{c}")

  // A space or a comma would make two words of it.
  if c.is_space() or c == ',' { return }
  message = refusal_of("Rosa, {words.join(", ")}")
  expect message == "accepted" or message.starts_with("line 1: \"{words[damaged]}\": ")
}

table SampleLine | text: Str {
  person         | "Ann, 1950, 7:120"
  indented       | "  Cy, 1980, 7:119"
  commented_out  | "# Bo, 1951, 7:121"
  remark         | " # The other side"
  blank          | ""
  spaces         | " \t"
  nameless       | ", 1950, 7:120"
  mistaken       | "Di, 1980, 19:180"
}

test "byte order marks at the start of any line change nothing" (lines: List<(u8, SampleLine)>) {
  ending = each("\n", "\r\n")
  plain = lines.map(((_, line)) => "{line.text}").join(ending)
  marked = lines.map(((count, line)) => "\u{feff}".repeat(count % 4) + line.text).join(ending)
  expect refusal_of(marked) == refusal_of(plain)
  if refusal_of(plain) == "accepted" { expect parse(marked) == parse(plain) }
}

test "a name that can't be seen is blank" {
  name = each("\u{200b}", "\u{feff}", "\u{ad}", "\u{3164}", "\u{200e} \u{200f}")
  expect parse("Kit, 2016, 7:120\n{name}, 1950, 7:120") fails :bad_line(2, :bad_name)
  expect parse("A{name}nn, 1950, 7:120")[0].name == "A{name}nn"
}

expect parse("# nobody\n") fails :nobody

// The least that needs no unit at each age, in millimeters. It's half a typical child's height.
const least_without_unit = [
  375, 433, 475, 510, 545, 578, 608, 638, 665, 693, 720, 750, 783, 810, 830, 840, 846, 849,
]

fn outcome(word: Str) -> Text {
  "{parse("Ann, 1950, {word}")[0].marks[0].height} mm" catch e {
    if e is :bad_word(1, bad) { bad.problem.name } else { e.message() }
  }
}

test "at every age, a height under half a typical child's needs a unit, and no other does" {
  age = each(1..=18)
  for hundredths in 0..=27_600 {
    word = "{age}:{hundredths / 100}.{(hundredths % 100).zero_pad(2)}"
    millimeters = (hundredths + 5) / 10
    believed = if 300 <= millimeters <= 2750 { "{millimeters} mm" } else { "bad_height" }
    expect outcome("{word}cm") == believed
    expect outcome(word)
      == if millimeters < least_without_unit[age - 1] { "needs_unit" } else { believed }
  }

  expect outcome("{age}:12in") == "305 mm" and outcome("{age}:11in") == "bad_height"
  expect outcome("{age}:-120") == "needs_unit" and outcome("{age}:-1e300") == "needs_unit"
}

test "between birthdays, the least that needs no unit runs straight" {
  for months in 12..216 {
    (years, extra) = (months / 12, months % 12)
    twelfths = typical_height(years) * (12 - extra) + typical_height(years + 1) * extra
    least = twelfths.ceil_div(24)
    expect outcome("{years}y{extra}m:{F64(least) / 10.0}") == "{least} mm"
    expect outcome("{years}y{extra}m:{F64(least - 1) / 10.0}") == "needs_unit"
  }
}

test "a door is written and rounded like a mark's height" {
  doors = ["198", "198.1cm", "78in", "6ft6in", "6'6\"", "6'5-1/2\"", "6ft", "9'", "1'"]
  expect doors.filter_map(word => parse_door(word))
    == [1980, 1981, 1981, 1981, 1981, 1969, 1829, 2743, 305]
  for word in doors { expect outcome("1:{word}") == "{parse_door(word) else 0} mm" }
}

test "a door runs from 30 to 275 cm, and never needs a unit" {
  for hundredths in 0..=27_600 {
    word = "{hundredths / 100}.{(hundredths % 100).zero_pad(2)}"
    millimeters = (hundredths + 5) / 10
    expected: Int? = if 300 <= millimeters <= 2750 { millimeters } else { none }
    expect parse_door(word) == expected and parse_door("{word}cm") == expected
  }
}

test "any marks read back to the millimeter" (marks: AnyMarks, born: Year) {
  ann = marks.person("Ann", born)
  words = ann.marks.reversed().map(mark => "{mark.age}:{mark.height / 10}.{mark.height % 10}cm")
  expect parse("Ann, {born}, {words.join(" ")}") == [ann]
}

test "damaged text is read or refused, and never panics" (position: u8, new_byte: u8) {
  var bytes = copy "Rosa, 1951, 1:74 2:85.5 7:49in, dress\nKit, 2016, 7:120cm\nAl, 1951-03-14, 7y1m:4ft1in 1958-08-20:4'1-1/2\"".bytes
  bytes[Int(position) % bytes.size] = new_byte
  _ = parse(bytes.utf8_lossy()) catch _ { [] }
}
