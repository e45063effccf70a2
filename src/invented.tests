test "a seed always invents the same family, and another seed a different one" {
  expect family_of(7) == family_of(7)
  expect family_of(7) != family_of(8)
}

test "at seven, Grandmother is measured, and is taller than her grandson" (seed: Int) {
  people = family_of(seed)
  expect 4 <= people.size <= 6 and people.map(person => person.born).is_sorted()
  grandmother = people[0]
  grandson = people[people.size - 1]
  expect grandmother.wears_dress and not grandson.wears_dress
  expect grandson.born - grandmother.born >= 46
  expect grandmother.mark_at(7) is some(hers) and grandson.mark_at(7) is some(his) and hers > his
}

test "invented children never shrink" (seed: Int) {
  expect family_of(seed).all(person => person.marks.map(mark => mark.height).is_sorted())
}

test "some birthdays are missed" {
  expect family_of(7).any(person => person.marks.size < last_age)
}
