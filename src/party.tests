import ./family { Height }
import ./family_file
import ./samples { AnyMarks, between_birthdays, person }

test "the eldest and the youngest stand together, nearest the doorframe" {
  years = [1980, 2015, 1950, 2010, 1978]
  party = Party(years.map(born => person("{born}", born, [(7, 1200)])))
  expect party.row.map(child => child.born.year) == [1950, 2015, 1978, 2010, 1980]
}

test "birth dates decide who's eldest, and a bare year counts as 1 January" {
  people = family_file.parse("""
    March, 1951-03-14, 7:120
    December, 1951-12-31, 7:120
    Second, 1951-01-02, 7:120
    Bare, 1951, 7:120
    Eve, 1950-12-31, 7:120
    """)
  expect Party(people).row.map(child => copy child.name)
    == ["Eve", "December", "Bare", "March", "Second"]
}

test "everyone is in the row once" (marks: List<AnyMarks>, first: AnyMarks) {
  var people = [first.person("first")] + List<Person>()
  for index, each_marks in marks { people.push(each_marks.person("{index}", 2000 - index % 3)) }
  row = Party(people).row
  expect row.size == people.size and people.all(child => row.has(child))
}

test "the crown goes to the tallest, and stays put in a tie" {
  party = Party([
    person("Ann", 1950, [(1, 750), (2, 850), (3, 950), (4, 1030), (6, 1100)]),
    person("Kit", 2010, [(1, 750), (2, 860), (3, 950), (4, 1020), (6, 1200)]),
  ])
  expect party.birthdays()[..5].map(birthday => birthday.crowned) == [0, 1, 1, 0, 1]
}

test "a baby with one mark can win the crown on guesses, from someone who was measured" {
  party = Party([
    person("Ann", 1950, [(1, 830), (7, 1300), (18, 1800)]),
    person("Baby", 2025, [(1, 820)]),
  ])
  expect party.row[1].height_at(aged(7)) == 1328 and party.row[1].height_at(aged(18)) == 1855
  expect party.birthday(1).crowned == 0
  expect party.birthday(7).crowned == 1 and party.birthday(18).crowned == 1
}

test "the pencil works upward, and skips whoever missed the birthday" {
  party = Party([
    person("Ann", 1950, [(7, 1250)]),
    person("Bo", 1980, [(6, 1100), (8, 1300)]),
    person("Kit", 2010, [(7, 1190)]),
  ])
  expect party.birthday(7).measured.map(place => copy party.row[place].name) == ["Kit", "Ann"]
  expect party.birthday(9).measured.is_empty()
}

test "only a close runner-up tries tiptoe" {
  party =
    Party([person("Ann", 1950, [(3, 950), (6, 1200)]), person("Kit", 2010, [(3, 940), (6, 1100)])])
  expect party.birthday(3).on_tiptoe == 1 and party.birthday(6).on_tiptoe is none
  expect Party([person("Ann", 1950, [(3, 950)])]).birthdays().all(day => day.on_tiptoe is none)
}

test "tiptoe is for a runner-up within 3 cm, and doesn't win the crown" {
  short_by = each(0, 30, 31)
  height = Height.of(1200 - short_by) else panic("that's a human height")
  day = Party([
    person("Ann", 1950, [(5, 1190), (6, 1200)]),
    person("Bo", 1980, [(6, 1160)]),
    person("Kit", 2010, [(6, height)]),
  ]).birthday(6)
  expect day.crowned == 0 and day.on_tiptoe == if short_by <= 30 { 1 } else { none }
}

test "the party stops at every birthday, and wherever else anyone was measured" {
  expect Party(between_birthdays()).stops.map(stop => "{stop.age}").join(" ")
    == "1 1y1m 2 3 4 5 6 6y11m 7 7y1m 7y5m 8 8y11m 9 10 11 12 12y6m 13 14 15 16 17 17y11m 18"
}

test "growing ends at the very tick when the tags trade places" {
  for stop in Party(between_birthdays()).stops {
    expect stop.part_grown(stop.growth) == 0.0 and stop.part_grown(stop.grown() - 1) < 1.0
    expect stop.part_grown(stop.grown()) == 1.0 and stop.grown() <= stop.measuring
  }
}

test "the crown waits for a birthday, though its wearer is overtaken" {
  party = Party(between_birthdays())
  stops = party.stops.filter(stop => aged(7) <= stop.age <= aged(8))
  expect stops.map(stop => copy party.row[stop.crowned].name) == ["Rosa", "Rosa", "Rosa", "Kit"]
}
