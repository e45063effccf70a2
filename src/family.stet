// The people on one doorframe, and how tall each of them is on every birthday.

pub const first_age = 1
pub const last_age = 18

pub type Age = Int where first_age <= it <= last_age
pub type Year = Int where 1 <= it <= 9999

// A measured height in millimeters. Nobody has ever stood outside this range, so a number that's
// outside it is a slip of the pen or of the unit.
pub type Height = Int where 300 <= it <= 2750

pub data Mark { age: Age, height: Height }

pub data Person { name: Text, born: Year, marks: List<Mark>, wears_dress: Bool = false }
  where marks.size > 0,
    every i in 0..marks.size {
      every j in 0..i { marks[j].age < marks[i].age }
    }

// The height of a typical child, in millimeters. It lends its shape to missed birthdays, and shows
// up a height whose unit was forgotten.
pub table typical_height(age: Age) -> Int {
  1  => 750
  2  => 865
  3  => 950
  4  => 1020
  5  => 1090
  6  => 1155
  7  => 1215
  8  => 1275
  9  => 1330
  10 => 1385
  11 => 1440
  12 => 1500
  13 => 1565
  14 => 1620
  15 => 1660
  16 => 1680
  17 => 1692
  18 => 1697
}

// A typical child grows every year, but never by more than 12 cm, so the curve has no cliff in it.
claim every age: Age {
  if age > first_age { 0 < typical_height(age) - typical_height(age - 1) <= 120 }
}

// Returns the height that was measured on this birthday, or none if it was missed.
pub fn Person.mark_at(self, age: Age) -> Height? {
  claim (result is not none) == @marks.any(mark => mark.age == age)
  claim every mark in @marks {
    if mark.age == age { result == mark.height }
  }

  @marks.first_where(mark => mark.age == age)?.height
}

// Returns how tall this person stands on a birthday, whether or not anyone measured them.
pub fn Person.height_at(self, age: Age) -> Int {
  // They stand exactly as tall as their mark.
  claim every mark in @marks {
    if mark.age == age { result == mark.height }
  }

  // Across a gap, they never pass the marks on either side of it.
  claim every i in 1..@marks.size {
    if @marks[i - 1].age < age < @marks[i].age {
      is_between(result, @marks[i - 1].height, @marks[i].height)
    }
  }

  // And they follow a typical child's curve from one to the other, to within a millimeter.
  claim every i in 1..@marks.size {
    if @marks[i - 1].age <= age <= @marks[i].age {
      is_on_curve(result, age, @marks[i - 1], @marks[i])
    }
  }

  // Before their first mark and after their last, they keep its proportion to a typical child.
  claim if age < @marks[0].age { is_in_proportion(result, age, @marks[0]) }
  claim if age > @marks[@marks.size - 1].age {
    is_in_proportion(result, age, @marks[@marks.size - 1])
  }

  next =
    @marks.find_where(mark => mark.age >= age) else return extended(@marks[@marks.size - 1], age)
  if @marks[next].age == age { return @marks[next].height }
  if next == 0 { extended(@marks[0], age) } else { bridged(@marks[next - 1], @marks[next], age) }
}

spec fn is_between(height: Int, one: Int, other: Int) -> Bool {
  one <= height <= other or other <= height <= one
}

// The part of the gap that they've grown is the part that a typical child has.
spec fn is_on_curve(height: Int, age: Age, before: Mark, after: Mark) -> Bool {
  typical_so_far = typical_height(age) - typical_height(before.age)
  typical_in_all = typical_height(after.age) - typical_height(before.age)
  error =
    (height - before.height) * typical_in_all - (after.height - before.height) * typical_so_far
  -typical_in_all < error < typical_in_all
}

spec fn is_in_proportion(height: Int, age: Age, mark: Mark) -> Bool {
  0
    <= mark.height * typical_height(age) - height * typical_height(mark.age)
    < typical_height(mark.age)
}

// Between two marks, nobody grows and then shrinks again, or the other way round.
pub proof fn grows_steadily(person: Person, nth: Int, younger: Age, older: Age) {
  require 0 < nth < person.marks.size
  require person.marks[nth - 1].age <= younger <= older <= person.marks[nth].age
  claim is_between(person.height_at(younger), person.marks[nth - 1].height, person.height_at(older))

  before = person.marks[nth - 1]
  after = person.marks[nth]
  if before.age < younger and older < after.age { bridge_is_steady(before, after, younger, older) }
}

proof fn bridge_is_steady(before: Mark, after: Mark, younger: Age, older: Age) {
  require before.age < younger <= older < after.age
  claim is_between(bridged(before, after, younger), before.height, bridged(before, after, older))

  share_is_steady(
    after.height - before.height,
    typical_height(younger) - typical_height(before.age),
    typical_height(older) - typical_height(before.age),
    typical_height(after.age) - typical_height(before.age),
  )
}

proof fn share_is_steady(growth: Int, less: Int, more: Int, whole: Int) {
  require 0 <= less <= more, whole > 0
  claim is_between(growth * less / whole, 0, growth * more / whole)
}

// Shares out the growth between two marks as a typical child's is shared, so that a long gap still
// has its quick years and its slow ones.
fn bridged(before: Mark, after: Mark, age: Age) -> Int {
  require before.age < age < after.age
  claim is_between(result, before.height, after.height)

  so_far = typical_height(age) - typical_height(before.age)
  in_all = typical_height(after.age) - typical_height(before.age)
  before.height + (after.height - before.height) * so_far / in_all
}

// Beyond their marks, a person stays as tall for their age as they were at the nearest one.
fn extended(nearest: Mark, age: Age) -> Int {
  nearest.height * typical_height(age) / typical_height(nearest.age)
}
