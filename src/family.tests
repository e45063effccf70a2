import ./samples { AnyMarks, person }

test "a missed birthday has a height but no mark" {
  ann = person("Ann", 1950, [(5, 1100), (8, 1300)])
  expect [ann.mark_at(5), ann.mark_at(6), ann.mark_at(8)] == [1100, none, 1300]
  expect [ann.height_at(5), ann.height_at(6), ann.height_at(7), ann.height_at(8)]
    == [1100, 1170, 1235, 1300]
}

test "one mark is enough to grow up from" {
  ann = person("Ann", 1950, [(7, 1215)])
  age = each(first_age..=last_age)
  expect ann.height_at(age) == typical_height(age)
}

test "a long gap keeps the shape of a childhood" {
  ann = person("Ann", 1950, [(1, 750), (18, 1697)])
  age = each(first_age..=last_age)
  expect ann.height_at(age) == typical_height(age)
}

test "nobody shrinks unless their marks do" (marks: AnyMarks) {
  ann = marks.person("Ann")
  for age in first_age..last_age {
    before = ann.marks.last_where(mark => mark.age <= age)
    after = ann.marks.first_where(mark => mark.age > age)
    if before is some(earlier) and after is some(later) and later.height < earlier.height {
      expect ann.height_at(age + 1) <= ann.height_at(age)
    } else {
      expect ann.height_at(age + 1) >= ann.height_at(age)
    }
  }
}
