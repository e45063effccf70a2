// Decides who stands with whom, who wins the crown, and when each part of a stop happens.
import ./family { Age, Person, Years, aged, first_age, first_birthday, last_age, last_birthday }
import ./geometry { eased, progress }

// All times are counted in ticks from the start of the loop.
pub const tick_ms = 80
pub const stretch_ticks = 10
pub const ticks_per_mark = 2
pub const hop_ticks = 6

// Growing starts with the stretch, but goes this much faster, so it's over before the arms are
// down.
const growing_pace = 1.3

const opening_ticks = 10
const flare_ticks = 3
const tiptoe_ticks = 12

// Between birthdays, this is how long there is to read the tags after the last mark.
const reading_ticks = 10

// How far short of the crown, in millimeters, a child can be and still think it's worth cheating.
const tiptoe_reach = 30

// An age at which the party stops: a birthday, or one between at which someone was measured. A
// child is named by their place in the row, which is 0 for the one beside the doorframe.
pub data Stop {
  age: Age,
  start: Int,      // On a birthday, the candles flare.
  growth: Int,     // Everyone grows. On a birthday, they reach up too.
  measuring: Int,  // Everyone stands flat, and the pencil starts.
  marked: Int,     // The marks are made. On a birthday, the crown hops.
  end: Int,
  measured: List<Int>,  // Those who get a mark, from the shortest up.
  crowned: Int,         // Whoever wears the crown at the end.
  on_tiptoe: Int?,
}

pub type Party { pub readonly row: List<Person>, pub readonly stops: List<Stop> }
  claim @row.size > 0 and @stops.size > 0
  claim every nth in 1..@stops.size { @stops[nth - 1].age < @stops[nth].age }
  claim every age: Age {
    @stops.any(stop => stop.age == age) == is_worth_a_stop(@row, age)
  }
  claim every stop in @stops {
    marks_the_measured(@row, stop) and tempts_the_runner_up(@row, stop)
  }
  claim awards_the_crown(@row, @stops[0], none)
  claim every nth in 1..@stops.size { awards_the_crown(@row, @stops[nth], @stops[nth - 1].crowned) }

spec fn is_worth_a_stop(row: [Person], age: Age) -> Bool {
  Int(age) % 12 == 0 or row.any(person => person.marks.any(mark => mark.age == age))
}

// The crown only changes heads on a birthday.
spec fn awards_the_crown(row: [Person], stop: Stop, holder: Int?) -> Bool {
  if Int(stop.age) % 12 == 0 {
    crowns_the_tallest(row, stop) and breaks_ties_fairly(row, stop, holder)
  } else {
    holder == stop.crowned
  }
}

// Nobody is taller than the one who gets the crown.
spec fn crowns_the_tallest(row: [Person], stop: Stop) -> Bool {
  0 <= stop.crowned < row.size and every person in row {
    person.height_at(stop.age) <= row[stop.crowned].height_at(stop.age)
  }
}

// In a tie, the crown stays with its holder, or else goes to whoever is nearest the doorframe.
spec fn breaks_ties_fairly(row: [Person], stop: Stop, holder: Int?) -> Bool {
  0 <= stop.crowned < row.size
    and (holder == stop.crowned or every place, person in row {
      if place == holder or place < stop.crowned {
        person.height_at(stop.age) < row[stop.crowned].height_at(stop.age)
      }
    })
}

// On every third birthday, the runner-up tries tiptoe if they're within 3 cm of the crown. Nobody
// else ever does.
spec fn tempts_the_runner_up(row: [Person], stop: Stop) -> Bool {
  0 <= stop.crowned < row.size
    and if stop.on_tiptoe is some(cheat) {
      Int(stop.age) % 36 == 0
        and 0 <= cheat < row.size
        and cheat != stop.crowned
        and row[cheat].height_at(stop.age) >= row[stop.crowned].height_at(stop.age) - 30
        and every place, person in row {
          place == stop.crowned or person.height_at(stop.age) <= row[cheat].height_at(stop.age)
        }
    } else {
      Int(stop.age) % 36 != 0 or every place, person in row {
        place == stop.crowned
          or person.height_at(stop.age) < row[stop.crowned].height_at(stop.age) - 30
      }
    }
}

// Everyone who was measured at this age gets one mark, and nobody else gets any.
spec fn marks_the_measured(row: [Person], stop: Stop) -> Bool {
  (every place in stop.measured { 0 <= place < row.size }) and every place, person in row {
    stop.measured.count_of(place)
      == if person.marks.any(mark => mark.age == stop.age) { 1 } else { 0 }
  }
}

// The first of each pair is the eldest of those who are left, and the second is the youngest.
spec fn pairs_eldest_with_youngest(row: [Person]) -> Bool {
  every later in 0..row.size {
    every place in 0..later {
      if place % 2 == 0 {
        row[place].born.day_number() <= row[later].born.day_number()
      } else {
        row[place].born.day_number() >= row[later].born.day_number()
      }
    }
  }
}

pub fn Party.new(people: [Person]) -> Party {
  require people.size > 0

  // Everyone who was invited stands in the row, with their own marks.
  claim result.row.size == people.size and every person in people { result.row.has(person) }
  claim pairs_eldest_with_youngest(result.row)

  row = line_up(people)
  ages = stopping_ages(row)
  var stops = List<Stop>()
  for nth, age in ages {
    invariant nth == 0 or awards_the_crown(row, stops[0], none)

    stops.push(plan(row, age, stops.last()))
  }

  Party { row, stops }
}

fn stopping_ages(row: [Person]) -> List<Age> {
  claim result.size > 0 and result[0] == first_age
  claim every nth in 1..result.size { result[nth - 1] < result[nth] }
  claim every age: Age { result.has(age) == is_worth_a_stop(row, age) }

  var ages: List<Age> = [first_age]
  for months in Int(first_age) + 1..Int(last_age) + 1 {
    invariant every seen: Age {
      ages.has(seen) == (Int(seen) < months and is_worth_a_stop(row, seen))
    }

    age = Age(months)
    if age.is_birthday() or row.any(person => person.marks.any(mark => mark.age == age)) {
      ages.push(age)
    }
  }

  ages
}

pub fn Party.birthday(self, years: Years) -> read Stop {
  claim result.age == aged(years) and @stops.has(result)

  @stops.first_where(stop => stop.age == aged(years)) else panic("every birthday is a stop")
}

pub fn Party.birthdays(self) -> List<Stop> {
  claim result.size == last_birthday
  claim every nth, day in result { day.age == aged(first_birthday + nth) and @stops.has(day) }

  List.filled_by(last_birthday, nth => copy @birthday(first_birthday + nth))
}

// Returns the greatest of a number that each place in the row has. The row is never empty.
pub fn Party.greatest(self, at_place: fn(Int) -> Int) -> Int {
  var greatest = at_place(0)
  for place in 1..@row.size { greatest = max(greatest, at_place(place)) }
  greatest
}

pub fn Party.tallest_at(self, age: Age) -> Int {
  claim every child in @row { child.height_at(age) <= result }
  claim @row.any(child => child.height_at(age) == result)

  heights = @row.map(child => child.height_at(age))
  heights[tallest(heights, none)]
}

pub fn Party.shortest_at(self, age: Age) -> Int {
  var height = @row[0].height_at(age)
  for child in @row[1..] { height = min(height, child.height_at(age)) }
  height
}

// Heights may shrink, so this needn't be anyone's height at eighteen.
pub fn Party.tallest_ever(self) -> Int {
  claim every child in @row {
    every age: Age { child.height_at(age) <= result }
  }

  var height = 0
  for child in @row {
    for age in first_age..=last_age { height = max(height, child.height_at(age)) }
  }

  height
}

// Returns the tick from which everything that's written speaks of this age.
pub fn Stop.announcement(self) -> Int { @start + 2 }

// Returns how much of the growing to this age is done at a tick, from 0 to 1.
pub fn Stop.part_grown(self, tick: Int) -> F64 {
  eased(progress(tick, @growth, stretch_ticks) * growing_pace)
}

// Returns the first tick at which `part_grown` is 1, though everyone may still be stretching. The
// tags trade places then, so they'd hang by the wrong heads if the two disagreed.
pub fn Stop.grown(self) -> Int {
  @growth + (F64(stretch_ticks) / growing_pace).ceil().to_int_clamped()
}

// Returns the tick at which the pencil starts the nth mark of this stop.
pub fn Stop.mark_time(self, nth: Int) -> Int { @measuring + nth * ticks_per_mark }

// Pairs the eldest with the youngest, then the next eldest with the next youngest, and so on.
fn line_up(people: [Person]) -> List<Person> {
  claim result.size == people.size and every person in people { result.has(person) }
  claim pairs_eldest_with_youngest(result)

  by_birth = people.sorted_by(person => person.born.day_number())
  row = List.filled_by(by_birth.size, place => {
    copy by_birth[if place % 2 == 0 { place / 2 } else { by_birth.size - 1 - place / 2 }]
  })

  prove every nth, person in by_birth { row[min(2 * nth, 2 * (row.size - 1 - nth) + 1)] == person }
  row
}

fn plan(row: [Person], age: Age, previous: Stop?) -> Stop {
  require row.size > 0,
    age.is_birthday() or (previous is some(last) and 0 <= last.crowned < row.size)
  claim result.age == age and marks_the_measured(row, result)
  claim awards_the_crown(row, result, previous?.crowned)
  claim tempts_the_runner_up(row, result)

  heights = row.map(person => person.height_at(age))
  crowned = if previous is some(before) and not age.is_birthday() {
    before.crowned
  } else {
    tallest(heights, previous?.crowned)
  }

  on_tiptoe = if age.is_birthday() and age.years() % 3 == 0 {
    rival(heights, crowned)
  } else {
    none
  }

  measured = measured_at(row, age).sorted_by(place => heights[place])

  start = previous?.end else opening_ticks
  growth = start + flare_ticks
  measuring = growth + stretch_ticks + if on_tiptoe is none { 0 } else { tiptoe_ticks }
  marked = measuring + measured.size * ticks_per_mark
  end = marked + lingering_ticks(age)
  Stop { age, start, growth, measuring, marked, end, measured, crowned, on_tiptoe }
}

fn lingering_ticks(age: Age) -> Int {
  if not age.is_birthday() { return reading_ticks }
  hop_ticks + if age == aged(7) { 30 } else { 5 }
}

fn measured_at(row: [Person], age: Age) -> List<Int> {
  // The pencil marks everyone who was measured at this age, and nobody else.
  claim every place in result { 0 <= place < row.size }
  claim every place in 0..row.size {
    result.count_of(place) == if row[place].marks.any(mark => mark.age == age) { 1 } else { 0 }
  }

  var places = List<Int>()
  for place, person in row {
    if person.mark_at(age) is not none { places.push(place) }
  }

  places
}

fn tallest(heights: [Int], holder: Int?) -> Int {
  require heights.size > 0
  claim 0 <= result < heights.size and every height in heights { height <= heights[result] }

  // A tie isn't enough to take the crown from someone.
  claim if holder is some(place) and 0 <= place < heights.size and result != place {
    heights[result] > heights[place]
  }

  // If it does move, it goes to the first of those who tie.
  claim result == holder or every place in 0..result { heights[place] < heights[result] }

  var best = if holder is some(place) and 0 <= place < heights.size { place } else { 0 }
  for place, height in heights {
    if height > heights[best] { best = place }
  }

  best
}

// Returns the runner-up, if tiptoe would be enough to win them the crown.
fn rival(heights: [Int], crowned: Int) -> Int? {
  others = List.filled_by(heights.size, place => place).filter(place => place != crowned)
  runner_up = try others.max_by(place => heights[place])
  if heights[crowned] - heights[runner_up] <= tiptoe_reach { runner_up } else { none }
}
