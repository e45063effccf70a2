// Decides who stands with whom, who wins the crown, and when each part of a birthday happens.
import ./family { Age, Person, first_age, last_age }

// All times are counted in ticks from the start of the loop.
pub const tick_ms = 80
pub const stretch_ticks = 10
pub const ticks_per_mark = 2
pub const hop_ticks = 6

const opening_ticks = 10
const flare_ticks = 3
const tiptoe_ticks = 12

// How far short of the crown, in millimeters, a child can be and still think it's worth cheating.
const tiptoe_reach = 30

// A child is named by their place in the row, which is 0 for the one beside the doorframe.
pub data Birthday {
  age: Age,
  start: Int,      // The candles flare.
  stretch: Int,    // Everyone reaches up, and grows.
  measuring: Int,  // Everyone stands flat, and the pencil starts.
  hop: Int,        // The crown leaves last year's head.
  end: Int,
  measured: List<Int>,  // Those who get a mark, from the shortest up.
  crowned: Int,
  on_tiptoe: Int?,
}

pub data Party { row: List<Person>, birthdays: List<Birthday> }

pub fn Party.new(people: [Person]) -> Party {
  require people.size > 0

  row = line_up(people)
  var birthdays = List<Birthday>()
  for age in first_age..=last_age { birthdays.push(plan(row, age, birthdays.last())) }
  Party { row, birthdays }
}

pub fn Party.birthday(self, age: Age) -> read Birthday { @birthdays[age - first_age] }

// Returns the tick at which the pencil starts the nth mark of this birthday.
pub fn Birthday.mark_time(self, nth: Int) -> Int { @measuring + nth * ticks_per_mark }

// Pairs the eldest with the youngest, then the next eldest with the next youngest, and so on.
fn line_up(people: [Person]) -> List<Person> {
  by_birth = people.sorted_by(person => person.born)
  List.filled_by(by_birth.size, place => {
    copy by_birth[if place % 2 == 0 { place / 2 } else { by_birth.size - 1 - place / 2 }]
  })
}

fn plan(row: [Person], age: Age, previous: Birthday?) -> Birthday {
  require row.size > 0

  // Nobody is taller than the one who gets the crown.
  claim 0 <= result.crowned < row.size
  claim every person in row { person.height_at(age) <= row[result.crowned].height_at(age) }

  // Everyone who was measured at this age gets a mark, and nobody else does.
  claim every place in 0..row.size {
    result.measured.has(place) == row[place].marks.any(mark => mark.age == age)
  }

  heights = row.map(person => person.height_at(age))
  crowned = tallest(heights, previous?.crowned)
  on_tiptoe = if age % 3 == 0 { rival(heights, crowned) } else { none }
  measured = measured_at(row, age).sorted_by(place => heights[place])

  start = previous?.end else opening_ticks
  stretch = start + flare_ticks
  measuring = stretch + stretch_ticks + if on_tiptoe is none { 0 } else { tiptoe_ticks }
  hop = measuring + measured.size * ticks_per_mark
  end = hop + hop_ticks + if age == 7 { 30 } else { 5 }
  Birthday { age, start, stretch, measuring, hop, end, measured, crowned, on_tiptoe }
}

fn measured_at(row: [Person], age: Age) -> List<Int> {
  // The pencil marks everyone who was measured at this age, and nobody else.
  claim every place in result { 0 <= place < row.size }
  claim every place in 0..row.size {
    result.has(place) == row[place].marks.any(mark => mark.age == age)
  }

  var places = List<Int>()
  for place, person in row {
    if person.mark_at(age) is not none { places.push(place) }
  }

  places
}

fn tallest(heights: [Int], holder: Int?) -> Int {
  require heights.size > 0
  claim 0 <= result < heights.size and every height in heights { height <= heights[result] }

  // A tie isn't enough to take the crown from someone.
  claim if holder is some(place) and 0 <= place < heights.size and result != place {
    heights[result] > heights[place]
  }

  var best = if holder is some(place) and 0 <= place < heights.size { place } else { 0 }
  for place, height in heights {
    if height > heights[best] { best = place }
  }

  best
}

// Returns the runner-up, if tiptoe would be enough to win them the crown.
fn rival(heights: [Int], crowned: Int) -> Int? {
  others = List.filled_by(heights.size, place => place).filter(place => place != crowned)
  runner_up = try others.max_by(place => heights[place])
  if heights[crowned] - heights[runner_up] <= tiptoe_reach { runner_up } else { none }
}
