fn day(text: Str) -> Date { Date.parse(text) else panic("{text} is a date") }

fn months_between(born: Str, date: Str) -> Int { months_old(day(born), day(date)) }

test months_between {
  "1951-03-14", "1958-08-20" => 89
  "1951-03-14", "1957-09-10" => 78
  "1951-03-14", "1958-02-28" => 83  // It's 14 days from both.
  "1951-03-14", "1958-03-01" => 84
  "2016-02-29", "2017-02-28" => 12
  "2016-02-29", "2034-03-14" => 216
  "2016-02-29", "2034-03-15" => 217
  "1951-01-02", "1957-12-28" => 84
  "1951-03-14", "1950-03-14" => -12
  "9990-01-01", "9999-12-31" => 120
  "0001-01-31", "0001-01-01" => -1
}

// This walks the calendar a day at a time, and looks both ways for a day when a month is turned.
test "every date takes the age of the nearest month's turn, the earlier in a tie" {
  born = day(each("1899", "1999", "2000") + each("-01-31", "-02-28", "-03-01", "-08-30", "-12-29"))
  days = born.through(Date { year: born.year + 6, month: 3, day: 31 })
  var turned = List<Int?>(), months = 0
  for nth, date in days {
    is_months_end = days.get(nth + 1)?.day == 1
    turns = date.day == born.day or (is_months_end and date.day < born.day)
    turned.push(if turns { months } else { none })
    if turns { months += 1 }
  }

  for nth, date in days[..days.size - 31] {
    var apart = 0
    while turned[nth - apart] is none and turned[nth + apart] is none { apart += 1 }
    expect months_old(born, date) == (turned[nth - apart] else turned[nth + apart])
  }
}
