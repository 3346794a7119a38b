// Puts written dates on the calendar, including those that have no year.
import time { Date }
import ./dates { WrittenDate }

pub const week = 7

// A date that's missing, or isn't real, gives none.
pub fn on_calendar(dates: [WrittenDate?]) -> List<Date?> {
  // Each date is the one that was written.
  claim result.size == dates.size and every at, placed in result {
    if placed is some(date) {
      dates[at] is some(written)
        and date.month == written.month
        and date.day == written.day
        and (written.year else date.year) == date.year
    }
  }

  known = dates.filter_map(date => date)
  if known.all(date => date.year is not none) { return dates.map(date => (try date).real()) }
  year = first_year(known)
  dates.map(date => forward_from(known[0], year, try date))
}

// These stand in when no year is written, and are never shown. Both of the common year's neighbors
// are common too.
pub const leap_year = 2004
const common_year = 2002

fn first_year(dates: [WrittenDate]) -> Int {
  clue = dates.first_where(date => date.real() is not none)
    else dates.first_where(date => date == WrittenDate { year: none, month: 2, day: 29 })
    else return common_year
  (clue.year else leap_year) - new_years_between(dates[0], clue)
}

pub fn new_years_between(first: WrittenDate, later: WrittenDate) -> Int {
  if (later.month, later.day) < (first.month, first.day) { 1 } else { 0 }
}

fn forward_from(first: WrittenDate, starting_year: Int, written: WrittenDate) -> Date? {
  // The date is the one that was written.
  claim if result is some(date) {
    date.month == written.month
      and date.day == written.day
      and (written.year else date.year) == date.year
  }

  // It's no earlier than the first date, and is before that comes round again.
  claim if result is some(date) {
    (starting_year, first.month, first.day) <= (Int(date.year), Int(date.month), Int(date.day))
      and (Int(date.year) - 1, Int(date.month), Int(date.day))
        < (starting_year, first.month, first.day)
  }

  year = starting_year + new_years_between(first, written)
  if written.year is some(given) and given != year { return none }
  Date.of(year, written.month, written.day)
}

const half_a_year = 183

// In a list that begins on Mar 3, Mar 2 falls in the next year, but it's a step back and not a gap.
pub fn steps_back(from: Date, to: Date) -> Bool {
  to < from or (to.year > from.year and time.days_between(from, to) > half_a_year)
}
