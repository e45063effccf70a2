test "a seed always invents the same family, and another seed a different one" {
  expect family_of(7) == family_of(7)
  expect family_of(7) != family_of(8)
}

test "at seven, Grandmother is measured, and is taller than her grandson" (seed: Int) {
  people = family_of(seed)
  expect 4 <= people.size <= 6 and people.map(person => person.born.year).is_sorted()
  grandmother = people[0]
  grandson = people[people.size - 1]
  expect grandmother.wears_dress and not grandson.wears_dress
  expect grandson.born.year - grandmother.born.year >= 46
  expect grandmother.mark_at(aged(7)) is some(hers)
    and grandson.mark_at(aged(7)) is some(his)
    and hers >= his + 50
  party = Party(people)
  expect party.row[party.birthday(7).crowned] == grandmother
}

fn expect_a_busy_crown(seed: Int) {
  days = Party(family_of(seed)).birthdays()
  expect List.filled_by(17, i => days[i].crowned != days[i + 1].crowned).count(moved => moved) >= 6
}

test "the crown changes heads at least six times" (seed: Int) { expect_a_busy_crown(seed) }

// These seeds once counted a tie as a change of heads, and their crowns moved four or five times.
test "a crown that stays put in a tie hasn't changed heads" {
  expect_a_busy_crown(each(48, 73, 112, 115, 141))
}

test "invented children never shrink" (seed: Int) {
  expect family_of(seed).all(person => person.marks.map(mark => mark.height).is_sorted())
}

test "some birthdays are missed" {
  expect family_of(7).any(person => person.marks.size < last_birthday)
}
