import ./samples { AnyMarks, person }

test "a missed birthday has a height but no mark" {
  ann = person("Ann", 1950, [(5, 1100), (8, 1300)])
  expect [ann.mark_at(aged(5)), ann.mark_at(aged(6)), ann.mark_at(aged(8))] == [1100, none, 1300]
  expect [
    ann.height_at(aged(5)),
    ann.height_at(aged(6)),
    ann.height_at(aged(7)),
    ann.height_at(aged(8)),
  ] == [1100, 1170, 1235, 1300]
}

test "one mark is enough to grow up from" {
  ann = person("Ann", 1950, [(7, 1215)])
  years = each(first_birthday..=last_birthday)
  expect ann.height_at(aged(years)) == typical_height(years)
}

test "a long gap keeps the shape of a childhood" {
  ann = person("Ann", 1950, [(1, 750), (18, 1697)])
  years = each(first_birthday..=last_birthday)
  expect ann.height_at(aged(years)) == typical_height(years)
}

test "between birthdays, the typical curve runs straight" {
  ann = person("Ann", 1950, [(7, 1215)])
  expect [1, 5, 11].map(months => ann.height_at(aged(7, months))) == [1220, 1240, 1270]
  expect [1, 6].map(months => ann.height_at(aged(1, months))) == [759, 807]
}

test "a missed age is bridged from the nearest marks, even if they're between birthdays" {
  marks = [Mark { age: aged(6, 6), height: 1194 }, Mark { age: aged(7, 5), height: 1257 }]
  rosa = Person { ..person("Rosa", 1951, [(7, 1200)]), marks }
  expect rosa.mark_at(aged(7)) is none and rosa.height_at(aged(7)) == 1228
  expect rosa.height_at(aged(6)) == 1194 * 1155 / 1185
  expect rosa.height_at(aged(8)) == 1257 * 1275 / 1240
}

test "nobody shrinks unless their marks do" (marks: AnyMarks) {
  ann = marks.person("Ann")
  for age in first_age..last_age {
    before = ann.marks.last_where(mark => mark.age <= age)
    after = ann.marks.first_where(mark => mark.age > age)
    if before is some(earlier) and after is some(later) and later.height < earlier.height {
      expect ann.height_at(age + 1) <= ann.height_at(age)
    } else {
      expect ann.height_at(age + 1) >= ann.height_at(age)
    }
  }
}
