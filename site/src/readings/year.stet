// Turns dated readings, in any order, into one temperature for each day.
import time { Date }
import ../rules/temperature { Temperature, degrees }
import ./problem { Problem }

pub const longest_year = 366
pub const longest_gap = 14

pub data Reading { line: Int, date: Date, temperature: Temperature }

pub data Year {
  days: List<Temperature>,
  // This is none if the readings had no dates.
  first_date: Date? = none,
  // The days that had no reading.
  estimated: List<Size> = [],
  // How many days with no reading were left off, just before the first row and just after the last.
  left_off_start: Size = 0,
  left_off_end: Size = 0,
}

// The date has a row, or is among the days that were left off.
pub spec fn Year.accounts_for(self, date: Date) -> Bool {
  @first_date is some(start)
    and -@left_off_start <= time.days_between(start, date) < @days.size + @left_off_end
}

pub spec fn Year.has_reading(self, date: Date, temperature: Temperature) -> Bool {
  @first_date is some(start) and @days.get(time.days_between(start, date)) == temperature
}

// There's a reading, they span 366 days at most, no day has two that differ, and no more than 14
// days in a row have none.
pub spec fn make_a_year(readings: [Reading]) -> Bool {
  readings.size > 0 and are_close_together(readings) and every one in readings {
    every other in readings {
      apart = time.days_between(one.date, other.date)
      apart < 366 and (apart != 0 or one.temperature == other.temperature)
    }
  }
}

spec fn are_close_together(readings: [Reading]) -> Bool {
  every one in readings {
    (every other in readings { time.days_between(one.date, other.date) <= 0 })
      or any next in readings { 1 <= time.days_between(one.date, next.date) <= 15 }
  }
}

// From one reading to the next, each day is less than a tenth of a degree from the straight line.
pub spec fn has_straight_gaps(year: Year) -> Bool {
  every to in 0..year.days.size {
    every from in 0..to {
      if is_gap_between(year, from, to) {
        every day in from + 1..to {
          is_on_line(year.days[day], year.days[from], year.days[to], day - from, to - from)
        }
      }
    }
  }
}

spec fn is_gap_between(year: Year, from: Size, to: Size) -> Bool {
  not year.estimated.has(from)
    and not year.estimated.has(to)
    and every day in from + 1..to { year.estimated.has(day) }
}

spec fn is_on_line(estimate: Int, from: Int, to: Int, step: Int, steps: Int) -> Bool {
  opaque
  -steps < (estimate - from) * steps - (to - from) * step < steps
}

pub fn from_readings(readings: [Reading]) -> Year {
  // No reading is lost, changed or moved to another day.
  claim if succeeds {
    every reading in readings { result.has_reading(reading.date, reading.temperature) }
  }

  // A day is marked as an estimate just when it has no reading.
  claim if succeeds and result.first_date is some(start) {
    every day in 0..result.days.size {
      result.estimated.has(day)
        == every reading in readings { time.days_between(start, reading.date) != day }
    }
  }

  // The year runs from a reading to a reading, and fits in a scarf.
  claim if succeeds {
    1 <= result.days.size <= 366
      and every day in result.estimated { 0 < day < result.days.size - 1 }
  }

  // An estimate is on the line between the readings on either side of its gap.
  claim if succeeds { has_straight_gaps(result) }

  // Readings are refused only for a reason that the README gives.
  claim succeeds == make_a_year(readings)
  claim never panics

  dates = readings.map(reading => reading.date)
  first = dates.min() else fail Problem.no_readings
  last = dates.max() else fail Problem.no_readings
  count = time.days_between(first, last) + 1
  if count > longest_year { fail Problem.too_many_days(count) }
  known = place_by_date(readings, first, count)
  proof gaps_agree(readings, first, known)
  fill_gaps(known, first)
}

fn Reading.day(self, first: Date) -> Int { Int(@date.day_number()) - first.day_number() }

fn place_by_date(readings: [Reading], first: Date, count: Size) -> List<Temperature?> {
  proved require count <= longest_year
    and every reading in readings { 0 <= reading.day(first) < count }

  // No reading is lost, or moved to another day.
  claim if succeeds {
    result.size == count and every reading in readings {
      result.get(reading.day(first)) == some(some(reading.temperature))
    }
  }

  // Nor is one made up.
  claim if succeeds {
    every day, placed in result {
      placed is none or any reading in readings { reading.day(first) == day }
    }
  }

  claim fails == any one in readings {
    any other in readings {
      one.day(first) == other.day(first) and one.temperature != other.temperature
    }
  }

  var days: List<Temperature?> = List.filled(count, none)
  for reading in readings {
    day = reading.day(first)
    if days[day] is some(earlier) and earlier != reading.temperature {
      fail Problem.second_reading(reading.line, reading.date)
    }

    days[day] = reading.temperature
  }

  days
}

// As far as the year goes, it has each known reading, and marks just the other days as estimates.
spec fn keeps_readings(year: Year, known: [Temperature?]) -> Bool {
  year.days.size <= known.size
    and (every day, temperature in year.days { known[day] is none or known[day] == temperature })
    and every day: Size {
      year.estimated.has(day) == (day < year.days.size and known[day] is none)
    }
}

// Each reading before `end`, but the last, has another within 15 days.
spec fn has_short_gaps(known: [Temperature?], end: Int) -> Bool {
  every day in 0..end - 1 {
    known[day] is none or any next in day + 1..end { next <= day + 15 and known[next] is not none }
  }
}

proof fn gaps_agree(readings: [Reading], first: Date, known: [Temperature?]) {
  require known.size > 0 and known[known.size - 1] is not none
  require every reading in readings {
    known.get(reading.day(first)) == some(some(reading.temperature))
  }

  require every day, placed in known {
    placed is none or any reading in readings { reading.day(first) == day }
  }

  claim if has_short_gaps(known, known.size) { are_close_together(readings) }
  claim if are_close_together(readings) { has_short_gaps(known, known.size) }
}

// A day with no reading still gets its row, from a straight line between its neighbors.
fn fill_gaps(known: [Temperature?], first: Date) -> Year {
  proved require known.size > 0 and known[0] is not none and known[known.size - 1] is not none
  claim if succeeds {
    result.first_date == first and result.days.size == known.size
  }

  claim if succeeds { keeps_readings(result, known) and has_straight_gaps(result) }
  claim succeeds == has_short_gaps(known, known.size)

  var year = Year { days: [], first_date: first }
  for day, reading in known {
    invariant year.days.size <= day and keeps_readings(year, known)
    invariant every at in year.days.size..day { known[at] is none }
    invariant day == 0 or year.days.size > 0 and known[year.days.size - 1] is not none
    invariant has_short_gaps(known, year.days.size) and has_straight_gaps(year)

    next = reading else continue
    gap = day - year.days.size
    if gap > longest_gap {
      fail Problem.long_gap(days_after(first, day - gap), days_after(first, day - 1))
    }

    previous = year.days.last() else next
    for step in 1..=gap {
      invariant year.days.size == day - gap + step - 1 and keeps_readings(year, known)
      invariant has_straight_gaps(year) and (gap == 0 or year.days[day - gap - 1] == previous)
      invariant every at in day - gap..year.days.size {
        is_on_line(year.days[at], previous, next, at - (day - gap - 1), gap + 1)
      }

      year.estimated.push(year.days.size)
      year.days.push(previous + (next - previous) * step / (gap + 1))
    }

    year.days.push(next)
  }

  year
}

pub fn days_after(date: Date, days: Int) -> Date {
  claim time.days_between(date, result) == days

  proof time.date_round_trip_from_day(date.day_number() + days)
  Date.from_day_number(date.day_number() + days)
}

const months: List<Text> = [
  "Jan", "Feb", "Mar", "Apr", "May", "Jun", "Jul", "Aug", "Sep", "Oct", "Nov", "Dec",
]

pub fn month_and_day(date: Date) -> Text { "{months[date.month - 1]} {date.day}" }

// A day's name, such as "Mar 9", or "Day 68" if there are no dates.
pub fn Year.name_of(self, day: Size) -> Text {
  month_and_day(days_after(@first_date else return "Day {day + 1}", day))
}

pub fn Year.reading_of(self, day: Size) -> Text {
  if @estimated.has(day) { "about {degrees(@days[day])}" } else { degrees(@days[day]) }
}

// The estimates before the first reading and after the last are copies of those.
pub fn Year.is_between_readings(self, day: Size) -> Bool {
  @estimated.count(other => other < day) < day
    and @estimated.count(other => other > day) < @days.size - 1 - day
}

// What's written beside a row to find one's way by: each new month, or else every fiftieth day.
pub fn Year.landmark(self, day: Size) -> Text? {
  first = @first_date else return if day == 0 or day % 50 == 49 { @name_of(day) } else { none }
  date = days_after(first, day)
  if date.day == 1 { months[date.month - 1] } else { none }
}
