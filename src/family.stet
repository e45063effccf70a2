// The people on one doorframe, and how tall each of them is at every age.
import time { Date }

pub const first_birthday = 1
pub const last_birthday = 18

pub type Years = Int where first_birthday <= it <= last_birthday

// An age is counted in months.
pub type Age = distinct Int where 12 <= it <= 216

pub const first_age: Age = aged(first_birthday)
pub const last_age: Age = aged(last_birthday)

pub fn aged(years: Years, months: Int = 0) -> Age { Age(12 * years + months) }

pub fn Age.years(self) -> Years { Int(self) / 12 }

pub fn Age.months_since_birthday(self) -> Int { Int(self) % 12 }

pub fn Age.is_birthday(self) -> Bool { @months_since_birthday() == 0 }

// Returns what follows the years when an age is said: nothing on a birthday, or " and 5 months".
pub fn Age.and_months(self) -> Text {
  if @is_birthday() { "" } else { " and {@months_since_birthday().with_noun("month")}" }
}

// An age prints as it's typed: 7 or 7y5m.
pub Age is Shown {
  fn text(self) -> Text {
    if @is_birthday() { "{@years()}" } else { "{@years()}y{@months_since_birthday()}m" }
  }
}

pub type Year = Int where 1 <= it <= 9999

// Someone whose birth is only a year counts as born on this day.
pub fn new_years_day(year: Year) -> Date { Date { year, month: 1, day: 1 } }

// A measured height in millimeters. Nobody has ever stood outside this range, so a number that's
// outside it is a slip of the pen or of the unit.
pub type Height = Int where 300 <= it <= 2750

pub data Mark { age: Age, height: Height }

pub data Person { name: Text, born: Date, marks: List<Mark>, wears_dress: Bool = false }
  where marks.size > 0,
    every i in 0..marks.size {
      every j in 0..i { marks[j].age < marks[i].age }
    }

// The height of a typical child, in millimeters. It lends its shape to missed ages, and shows
// up a height whose unit was forgotten.
pub table typical_height(years: Years) -> Int {
  1  => 750
  2  => 865
  3  => 950
  4  => 1020
  5  => 1090
  6  => 1155
  7  => 1215
  8  => 1275
  9  => 1330
  10 => 1385
  11 => 1440
  12 => 1500
  13 => 1565
  14 => 1620
  15 => 1660
  16 => 1680
  17 => 1692
  18 => 1697
}

// A typical child grows every year, but never by more than 12 cm, so the curve has no cliff in it.
claim every years: Years {
  if years > first_birthday { 0 < typical_height(years) - typical_height(years - 1) <= 120 }
}

// Returns a typical child's height at any age. It's in twelfths of a millimeter, so that the curve
// runs exactly straight from one birthday to the next.
pub fn typical_twelfths(age: Age) -> Int {
  at_birthday = typical_height(age.years())
  if age.is_birthday() { return 12 * at_birthday }
  12 * at_birthday + age.months_since_birthday() * (typical_height(age.years() + 1) - at_birthday)
}

// The curve meets every birthday's height, and each month adds a twelfth of that year's growth.
claim every years: Years { typical_twelfths(aged(years)) == 12 * typical_height(years) }

claim every age: Age {
  if age < last_age {
    typical_twelfths(age + 1) - typical_twelfths(age)
      == typical_height(age.years() + 1) - typical_height(age.years())
  }
}

// Returns the height that was measured at this age, or none if it was missed.
pub fn Person.mark_at(self, age: Age) -> Height? {
  claim (result is not none) == @marks.any(mark => mark.age == age)
  claim every mark in @marks {
    if mark.age == age { result == mark.height }
  }

  @marks.first_where(mark => mark.age == age)?.height
}

// Returns how tall this person stands at an age, whether or not anyone measured them.
pub fn Person.height_at(self, age: Age) -> Int {
  // They stand exactly as tall as their mark.
  claim every mark in @marks {
    if mark.age == age { result == mark.height }
  }

  // Across a gap, they never pass the marks on either side of it.
  claim every i in 1..@marks.size {
    if @marks[i - 1].age < age < @marks[i].age {
      is_between(result, @marks[i - 1].height, @marks[i].height)
    }
  }

  // And they follow a typical child's curve from one to the other, to within a millimeter.
  claim every i in 1..@marks.size {
    if @marks[i - 1].age <= age <= @marks[i].age {
      is_on_curve(result, age, @marks[i - 1], @marks[i])
    }
  }

  // Before their first mark and after their last, they keep its proportion to a typical child.
  claim if age < @marks[0].age { is_in_proportion(result, age, @marks[0]) }
  claim if age > @marks[@marks.size - 1].age {
    is_in_proportion(result, age, @marks[@marks.size - 1])
  }

  next =
    @marks.find_where(mark => mark.age >= age) else return extended(@marks[@marks.size - 1], age)
  if @marks[next].age == age { return @marks[next].height }
  if next == 0 { extended(@marks[0], age) } else { bridged(@marks[next - 1], @marks[next], age) }
}

spec fn is_between(height: Int, one: Int, other: Int) -> Bool {
  one <= height <= other or other <= height <= one
}

// The part of the gap that they've grown is the part that a typical child has.
spec fn is_on_curve(height: Int, age: Age, before: Mark, after: Mark) -> Bool {
  typical_so_far = typical_twelfths(age) - typical_twelfths(before.age)
  typical_in_all = typical_twelfths(after.age) - typical_twelfths(before.age)
  error =
    (height - before.height) * typical_in_all - (after.height - before.height) * typical_so_far
  -typical_in_all < error < typical_in_all
}

spec fn is_in_proportion(height: Int, age: Age, mark: Mark) -> Bool {
  0
    <= mark.height * typical_twelfths(age) - height * typical_twelfths(mark.age)
    < typical_twelfths(mark.age)
}

// Between two marks, nobody grows and then shrinks again, or the other way round.
pub proof fn grows_steadily(person: Person, nth: Int, younger: Age, older: Age) {
  require 0 < nth < person.marks.size
  require person.marks[nth - 1].age <= younger <= older <= person.marks[nth].age
  claim is_between(person.height_at(younger), person.marks[nth - 1].height, person.height_at(older))

  before = person.marks[nth - 1]
  after = person.marks[nth]
  if before.age < younger and older < after.age { bridge_is_steady(before, after, younger, older) }
}

proof fn bridge_is_steady(before: Mark, after: Mark, younger: Age, older: Age) {
  require before.age < younger <= older < after.age
  claim is_between(bridged(before, after, younger), before.height, bridged(before, after, older))

  share_is_steady(
    after.height - before.height,
    typical_twelfths(younger) - typical_twelfths(before.age),
    typical_twelfths(older) - typical_twelfths(before.age),
    typical_twelfths(after.age) - typical_twelfths(before.age),
  )
}

proof fn share_is_steady(growth: Int, less: Int, more: Int, whole: Int) {
  require 0 <= less <= more, whole > 0
  claim is_between(growth * less / whole, 0, growth * more / whole)
}

// Shares out the growth between two marks as a typical child's is shared, so that a long gap still
// has its quick years and its slow ones.
fn bridged(before: Mark, after: Mark, age: Age) -> Int {
  require before.age < age < after.age
  claim is_between(result, before.height, after.height)
  claim is_on_curve(result, age, before, after)

  so_far = typical_twelfths(age) - typical_twelfths(before.age)
  in_all = typical_twelfths(after.age) - typical_twelfths(before.age)
  prove 0 < so_far < in_all
  before.height + (after.height - before.height) * so_far / in_all
}

// Beyond their marks, a person stays as tall for their age as they were at the nearest one.
fn extended(nearest: Mark, age: Age) -> Int {
  nearest.height * typical_twelfths(age) / typical_twelfths(nearest.age)
}
