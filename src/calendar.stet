// Works out ages from dates.
import time { Date, days_in_month }

// Returns how many months old someone turns on the nearest day that they turn a month older, or the
// earlier of two that are as near. It's negative well before their birth.
pub fn months_old(born: Date, date: Date) -> Int {
  // No such day is nearer, and none that's earlier is as near.
  claim every months: Int {
    if born.plus_months(result) is some(chosen) and born.plus_months(months) is some(other) {
      days_apart(chosen, date) <= days_apart(other, date)
        and (months >= result or days_apart(chosen, date) < days_apart(other, date))
    }
  }

  // The three days are counted from the start of the date's month, since a Date couldn't hold the
  // next one in December 9999.
  length = days_in_month(date.year, date.month)
  length_before = if date.month == 1 { 31 } else { days_in_month(date.year, date.month - 1) }
  length_after = if date.month == 12 { 31 } else { days_in_month(date.year, date.month + 1) }
  previous = min(born.day, length_before) - length_before
  current = min(born.day, length)
  next = length + min(born.day, length_after)

  turning = born.year_month().months_until(date.year_month())
  if 2 * date.day <= previous + current { return turning - 1 }
  if 2 * date.day <= current + next { turning } else { turning + 1 }
}

spec fn days_apart(one: Date, other: Date) -> Int { time.days_between(one, other).abs() }
