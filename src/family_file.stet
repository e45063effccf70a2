// Reads a family from text, which has a line for each person:
//
//     Rosa, 1951, 1:74 2:85.5 7y5m:4'1-1/2", dress
//     Kit, 2017-03-14, 2024-08-20:125.5
import time { Date }
import unicode
import ./calendar
import ./family { Age, Height, Mark, Person, Year, new_years_day, typical_twelfths }
import ./inches

pub table LineProblem | message: Str {
  incomplete          | "expected a name, a birth year and heights, as in: Rosa, 1951, 2:86 7:123.5"
  bad_name            | "a name can't be blank or hold control characters"
  no_marks            | "each person needs at least one height"
}

pub table WordProblem | message: Str {
  bad_year            | "expected a birth year from 1 to 9999, or a date like 1951-03-14"
  bad_date            | "expected a day that exists, written like 1951-03-14"
  bad_mark            | "expected AGE:HEIGHT, as in 7:123.5 or 7:48in, or the word dress"
  bad_age             | "expected an age like 7 or 7y5m, with months from 0 to 11, or a date like 1958-08-20"
  age_out_of_range    | "an age has to be from exactly 1 to exactly 18"
  needs_birth_date    | "a dated mark needs a birth date like 1951-03-14, and not just a year"
  bad_inches          | "expected a height like 49.5in, 4ft or 4'1-1/2\", with inches under 12 after feet"
  bad_height          | "a height has to be from 30 to 275 cm"
  needs_unit          | "that's very short for this age, so write `in` or `cm` after it"
  repeated_age        | "there are two heights for one age"
}

// A word's problem can't be reported without the word, as it was typed.
pub data BadWord { word: Text, problem: WordProblem }

pub type BadFamily = nobody | bad_line(number: Int, LineProblem) | bad_word(line: Int, BadWord)

pub fn BadFamily.message(self) -> Text {
  match self {
    :nobody => "there's nobody in this family"
    :bad_line(number, problem) => "line {number}: {problem.message}"
    :bad_word(line, bad) => "line {line}: \"{bad.word}\": {bad.problem.message}"
  }
}

pub fn parse(text: Str) -> List<Person> {
  claim if succeeds { result.size > 0 }

  var people = List<Person>()
  for index, line in text.lines() {
    content = unicode.trim(after_byte_order_marks(line))
    if content.is_empty() or content.starts_with("#") { continue }
    person = parse_person(content) catch e {
      match e {
        LineProblem(problem) => fail BadFamily.bad_line(index + 1, problem)
        BadWord(bad) => fail BadFamily.bad_word(index + 1, bad)
      }
    }

    people.push(person)
  }

  if people.is_empty() { fail BadFamily.nobody }
  people
}

// Files that were joined can leave these at the start of any line, and an empty one leaves two.
fn after_byte_order_marks(line: Str) -> Str {
  var rest = line
  while rest.strip_prefix("\u{feff}") is some(after) { rest = after }
  rest
}

fn parse_person(line: Str) -> Person {
  (name_field, some(after_name)) = line.cut(',') else fail LineProblem.incomplete
  (birth_field, some(details)) = after_name.cut(',') else fail LineProblem.incomplete
  name = parse_name(name_field)
  birth_word = unicode.trim(birth_field)
  birth = parse_birth(birth_word) catch problem { fail BadWord { word: birth_word, problem } }

  var marks = List<Mark>(), wears_dress = false
  for word in unicode.words(details.replace(",", " ")) {
    if word == "dress" {
      wears_dress = true
      continue
    }

    mark = parse_mark(word, birth) catch problem { fail BadWord { word, problem } }
    if marks.any(other => other.age == mark.age) { fail BadWord { word, problem: :repeated_age } }
    marks.push(mark)
  }

  if marks.is_empty() { fail LineProblem.no_marks }
  Person { name, born: birth.date(), marks: marks.sorted_by(mark => mark.age), wears_dress }
}

fn parse_name(field: Str) -> Text {
  name = unicode.words(field).join(" ")
  is_blank = name.chars.all(c => c == ' ' or unicode.is_default_ignorable(c))
  if is_blank or name.chars.any(c => c is '\u{0}'..='\u{1f}' | '\u{7f}'..='\u{9f}') {
    fail LineProblem.bad_name
  }

  name
}

type Birth = in_year(Year) | on(Date)

fn Birth.date(self) -> Date {
  match self {
    :in_year(year) => new_years_day(year)
    :on(date) => date
  }
}

fn parse_birth(word: Str) -> Birth {
  if looks_like_date(word) { return :on(parse_date(word)) }
  year = word.parse_digits(10) else fail WordProblem.bad_year
  :in_year(Year.of(year) else fail WordProblem.bad_year)
}

fn looks_like_date(text: Str) -> Bool { text.find('-') == 4 }

fn parse_date(text: Str) -> Date {
  date = Date.parse(text) else fail WordProblem.bad_date
  if Year.of(date.year) is none { fail WordProblem.bad_date }
  date
}

fn parse_mark(word: Str, birth: Birth) -> Mark {
  (age_text, some(height_text)) = word.cut(':') else fail WordProblem.bad_mark
  age = if looks_like_date(age_text) {
    age_on(parse_date(age_text), birth)
  } else {
    parse_age(age_text)
  }

  Mark { age, height: parse_height(height_text, age) }
}

fn age_on(date: Date, birth: Birth) -> Age {
  :on(born) = birth else fail WordProblem.needs_birth_date
  Age.of(calendar.months_old(born, date)) else fail WordProblem.age_out_of_range
}

// Reads 7 or 7y5m.
fn parse_age(text: Str) -> Age {
  (years_text, after_years) = text.cut('y')
  months_text = (after_years else "0m").strip_suffix("m") else fail WordProblem.bad_age
  years = years_text.parse_digits(10) else fail WordProblem.bad_age
  months = months_text.parse_digits(10) else fail WordProblem.bad_age
  if months > 11 { fail WordProblem.bad_age }
  Age.of(i128(years) * 12 + months) else fail WordProblem.age_out_of_range
}

fn parse_height(text: Str, age: Age) -> Height {
  rounded = parse_millimeters(text)

  // A bare number that's this small is most likely in inches.
  has_unit = inches.ends_in_unit(text) or text.ends_with("cm")
  if not has_unit and rounded < F64(typical_twelfths(age)) / 24.0 { fail WordProblem.needs_unit }

  in_range(rounded)
}

// A door's height is written like a mark's, but has no age to be too short for.
pub fn parse_door(text: Str) -> Height? {
  in_range(parse_millimeters(text)) catch _ { none }
}

// Reads centimeters or inches, to the nearest millimeter.
fn parse_millimeters(text: Str) -> F64 {
  if inches.ends_in_unit(text) {
    return inches.read_millimeters(text) else fail WordProblem.bad_inches
  }

  centimeters = text.trim_suffix("cm").to_float() else fail WordProblem.bad_mark
  (centimeters * 10.0).round()
}

fn in_range(rounded: F64) -> Height {
  millimeters = rounded.to_int() else fail WordProblem.bad_height
  Height.of(millimeters) else fail WordProblem.bad_height
}
