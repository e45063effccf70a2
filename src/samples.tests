// People for tests to share.
import ./family { Age, Height, Mark, Person, Year }

pub fn person(name: Str, born: Year, marks: [(Age, Height)]) -> Person {
  Person { name, born, marks: marks.map(((age, height)) => Mark { age, height }) }
}

// Marks that a test can generate: at least one, at any ages and heights, even shrinking ones.
pub data AnyMarks { first: Mark, others: List<Mark> }

pub fn AnyMarks.person(self, name: Str, born: Year = 1980) -> Person {
  var marks = ([@first] + @others).sorted_by(mark => mark.age)
  marks.dedup_by(mark => mark.age)
  Person { name, born, marks }
}
