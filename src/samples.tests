// People for tests to share.
import ./family { Age, Height, Mark, Person, Year, Years, aged, new_years_day }
import ./family_file
import ./invented
import ./party { Party, Stop }
import ./stage { Stage }

pub fn person(name: Str, born: Year, marks: [(Years, Height)]) -> Person {
  Person {
    name,
    born: new_years_day(born),
    marks: marks.map(((years, height)) => Mark { age: aged(years), height }),
  }
}

pub const rosa_and_joe_file =
  "Rosa, 1951, 1:74 7:123.5 18:168, dress\nJoe, 1949, 1:77 7:126 18:183\n"

pub fn rosa_and_joe() -> List<Person> { family_file.parse(rosa_and_joe_file) }

// Kit is the taller at seven, and Rosa has passed him five months later.
pub const rosa_and_kit_file =
  "Rosa, 1951-03-14, 1957-09-10:3'11\" 1958-08-20:4'1-1/2\", dress\nKit, 2017, 7:124 7y5m:125.5\n"

// Returns the lowest door that isn't refused, or none if they all are.
pub fn lowest_door(people: [Person]) -> Height? {
  _ = Stage(Party(people), 300) catch e { return Height.of(e.least) }
  300
}

pub fn stop_at(party: Party, age: Age) -> Stop {
  party.stops.first_where(stop => stop.age == age) else panic("there's no stop at {age}")
}

// Returns the words that follow "Everyone is" in the headline.
pub fn said(age: Age) -> Text {
  words =
    "one two three four five six seven eight nine ten eleven twelve thirteen fourteen fifteen "
      + "sixteen seventeen eighteen"
  years = words.words().list()[Int(age) / 12 - 1]
  match Int(age) % 12 {
    0 => years
    1 => "{years} and 1 month"
    else => "{years} and {Int(age) % 12} months"
  }
}

// Each mark is years, months and a height.
pub fn monthly(name: Str, born: Year, marks: [(Years, Int, Height)]) -> Person {
  Person {
    name,
    born: new_years_day(born),
    marks: marks.map(((years, months, height)) => Mark { age: aged(years, months), height }),
  }
}

// They're measured between birthdays, alone and together, and on either side of the still picture.
// Kit overtakes Rosa at seven and 1 month, and is taller at twelve and a half than on any birthday.
pub fn between_birthdays() -> List<Person> {
  [
    monthly("Rosa", 1951, [(1, 1, 760), (6, 11, 1220), (7, 0, 1225), (7, 5, 1240), (17, 11, 1650)]),
    monthly("Kit", 2017, [(7, 0, 1220), (7, 1, 1235), (7, 5, 1260), (12, 6, 2100), (13, 0, 1560)]),
    monthly("Bo", 1980, [(8, 11, 1290), (9, 0, 1295)]),
  ]
}

pub data BirthdayMark { years: Years, height: Height }

// Marks that a test can generate: at least one, at any ages and heights, even shrinking ones. Each
// age between birthdays makes the loop longer, so there are only a few of those.
pub data AnyMarks { first: Mark, at_any_age: List<Mark>, on_birthdays: List<BirthdayMark> }
  where at_any_age.size <= 4

pub fn AnyMarks.person(self, name: Str, born: Year = 1980) -> Person {
  yearly = @on_birthdays.map(mark => Mark { age: aged(mark.years), height: mark.height })
  var marks = ([@first] + @at_any_age + yearly).sorted_by(mark => mark.age)
  marks.dedup_by(mark => mark.age)
  Person { name, born: new_years_day(born), marks }
}

// One to three people, with any marks at all.
pub data AnyFamily { first: AnyMarks, second: AnyMarks?, third: AnyMarks? }

pub fn AnyFamily.people(self) -> List<Person> {
  var people: List<Person> = [@first.person("Ann", 1950)]
  if @second is some(marks) { people.push(marks.person("Kit", 2010)) }
  if @third is some(marks) { people.push(marks.person("Bo", 1980)) }
  people
}

pub type CloseChild = Int where 0 <= it <= 2
pub type CloseMonths = Int where 83 <= it <= 96
pub type CloseHeight = Int where 1200 <= it <= 1224
pub data CloseMark { child: CloseChild, months: CloseMonths, height: CloseHeight }

// Up to three people, whose marks are all within 24 mm, from just before seven to eight.
pub data CloseFamily { first: CloseMark, others: List<CloseMark> } where others.size <= 8

pub fn CloseFamily.people(self) -> List<Person> {
  [0, 1, 2].filter_map(child => {
    own = ([@first] + @others).filter(mark => mark.child == child)
    var marks = own.map(mark => Mark { age: Age(mark.months), height: mark.height })
    marks.sort_by(mark => mark.age)
    marks.dedup_by(mark => mark.age)
    if marks.is_empty() { return none }
    Person { name: "Child {child}", born: new_years_day(1950), marks }
  })
}

// Families that a generated one is unlikely to be.
pub type Sample = invented | alone | crowd | tiny_and_giant

pub fn Sample.people(self) -> List<Person> {
  match self {
    :invented => invented.family_of(7)
    :alone => [person("Ann", 1950, [(7, 1250)])]
    // There are more of them than there are inks, and their marks tie or nearly do.
    :crowd => List.filled_by(12, i => {
      heights: [Height; 3] = [1200, 1201, 1215]
      person("{i} cousins removed, with a long name", 1990 + i % 5, [
        (1 + i % 2, 800),
        (7, heights[i % 3]),
        (17, 1700),
        (18, 1705),
      ])
    })
    :tiny_and_giant => [
      person("Thumbelina", 1835, [(1, 300), (18, 300)]),
      person("Robert", 1918, [(1, 1070), (8, 1830), (18, 2750)]),
    ]
  }
}
