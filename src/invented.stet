// Makes up three generations of a family from a seed.
import random { Rng }
import ./family {
  Height, Mark, Person, Year, Years, aged, first_birthday, last_birthday, new_years_day,
  typical_height,
}
import ./party { Party }

table Role      | names: Str                                    | is_girl: Bool {
  grandmother   | "Rosa Edith Hana Mabel Ines Olga Pearl Agnes" | true
  grandfather   | "Walter Amos Kenji Otto Cyril Anton Isaac"    | false
  mother        | "Judith Carmen Naomi Helen Anita Yoko Ruth"   | true
  uncle         | "Martin Pablo David Ravi Colin Tomas Paul"    | false
  granddaughter | "Mina Zoe Ada Luz Nell Suki Wren Imogen"      | true
  grandson      | "Theo Kit Milo Sam Jun Leo Arlo Felix"        | false
}

// Returns four to six people, eldest first. It tries families until one makes a good story.
pub fn family_of(seed: Int) -> List<Person> {
  var rng = random.new(seed)
  loop {
    people = any_family(edit rng)
    if is_grandmothers_year(people) and crown_changes(people) >= 6 { return people }
  }
}

// At seven, Grandmother has to win the crown, and be plainly taller than her grandson.
fn is_grandmothers_year(people: [Person]) -> Bool {
  [grandmother, .., grandson] = people else return false
  hers = grandmother.height_at(aged(7))
  hers >= grandson.height_at(aged(7)) + 50
    and people[1..].all(other => other.height_at(aged(7)) < hers)
}

// It asks the party, since who wears the crown in a tie depends on who wore it before.
fn crown_changes(people: [Person]) -> Int {
  var wearers = Party(people).birthdays().map(day => day.crowned)
  wearers.dedup()
  wearers.size - 1
}

fn any_family(edit rng: Rng) -> List<Person> {
  var people = List<Person>(), year = rng.between(1928, 1940)
  for role in Role.all {
    year += if role is :mother | :granddaughter { rng.between(23, 28) } else { rng.between(1, 4) }
    if role is :grandfather | :granddaughter and rng.chance(0.4) { continue }
    name = rng.choice(role.names.words().list()) else panic("every role has names")
    born = new_years_day(Year.of(year) else panic("three generations take less than a century"))
    people.push(Person { name, born, marks: childhood(edit rng, role), wears_dress: role.is_girl })
  }

  people
}

// Everyone grows by fits and starts, so that the crown changes heads.
fn childhood(edit rng: Rng, role: Role) -> List<Mark> {
  var marks = List<Mark>(), height = typical_height(first_birthday) + rng.between(-25, 25)
  for age in first_birthday..=last_birthday {
    if age > first_birthday {
      usual = typical_height(age) - typical_height(age - 1) + spurt(age, role.is_girl)
      height += usual * rng.between(55, 145) / 100
    }

    if age == first_birthday or age == 7 or rng.chance(0.82) {
      marks.push(Mark {
        age: aged(age),
        height: Height.of(height) else panic("that's a human height"),
      })
    }
  }

  marks
}

// The millimeters that a year adds to typical growth. Girls shoot up sooner, and stop sooner.
table spurt(age: Years, is_girl: Bool) -> Int {
  10..=12 | true  => 12
  13..=15 | true  => -24
  10..=12 | false => -4
  14..=16 | false => 22
  _       | _     => 0
}
