// Days that are listed with no reading, before the first reading or after the last.
import time { Date }
import ./problem { Problem }
import ./year {
  Reading, Year, days_after, from_readings, has_straight_gaps, longest_gap, longest_year,
  make_a_year,
}

// The year for some readings, and for all the dates that were listed, with a reading or without.
pub fn from_listed(readings: [Reading], listed: [Date]) -> Year {
  proved require every reading in readings { listed.has(reading.date) }

  // No reading is lost or moved, and just the days that have none are marked as estimates.
  claim if succeeds {
    every reading in readings { result.has_reading(reading.date, reading.temperature) }
  }

  claim if succeeds and result.first_date is some(start) {
    every day in 0..result.days.size {
      result.estimated.has(day)
        == every reading in readings { time.days_between(start, reading.date) != day }
    }
  }

  // The rows and the days that were left off run from the earliest date to the latest.
  claim if succeeds {
    every date in listed { result.accounts_for(date) }
  }

  claim if succeeds { begins_and_ends_in(result, listed) }

  claim if succeeds {
    1 <= result.days.size <= 366 and has_straight_gaps(result) and has_fair_ends(result)
  }

  // Readings are refused only for a reason that the README gives.
  claim succeeds == (make_a_year(readings) and fit_with_ends(readings, listed))
  claim never panics

  year = from_readings(readings)
  start = year.first_date else panic("the readings have dates")
  prove not year.estimated.has(0) and not year.estimated.has(year.days.size - 1)
  prove any reading in readings { time.days_between(start, reading.date) == 0 }
  prove any reading in readings { time.days_between(start, reading.date) == year.days.size - 1 }
  (before, after) = overhang(year, start, listed)
  proof runs_fit(readings, listed, start, year.days.size, before, after)
  with_ends(year, before, after)
}

// The days from the first reading to the last, with the runs that get rows, are 366 at most.
spec fn fit_with_ends(readings: [Reading], listed: [Date]) -> Bool {
  opaque
  dates = readings.map(reading => reading.date)
  (some(first), some(last)) = (dates.min(), dates.max()) else return false
  (some(earliest), some(latest)) = (listed.min(), listed.max()) else return false
  lead = rows_for(time.days_between(earliest, first))
  trail = rows_for(time.days_between(last, latest))
  lead + time.days_between(first, last) + 1 + trail <= 366
}

proof fn runs_fit(
  readings: [Reading],
  listed: [Date],
  start: Date,
  days: Size,
  before: Size,
  after: Size,
) {
  require every reading in readings { 0 <= time.days_between(start, reading.date) < days }
  require any reading in readings { time.days_between(start, reading.date) == 0 }
  require any reading in readings { time.days_between(start, reading.date) == days - 1 }
  require every date in listed { -before <= time.days_between(start, date) < days + after }
  require any date in listed { time.days_between(start, date) == -before }
  require any date in listed { time.days_between(start, date) == days + after - 1 }
  claim fit_with_ends(readings, listed) == (rows_for(before) + days + rows_for(after) <= 366)

  dates = readings.map(reading => reading.date)
  prove dates.min() is some(first) and time.days_between(start, first) == 0
  prove dates.max() is some(last) and time.days_between(start, last) == days - 1
  prove listed.min() is some(earliest) and time.days_between(start, earliest) == -before
  prove listed.max() is some(latest) and time.days_between(start, latest) == days + after - 1
}

pub spec fn begins_and_ends_in(year: Year, listed: [Date]) -> Bool {
  last = year.days.size + year.left_off_end - 1
  year.first_date is some(start)
    and (any date in listed { time.days_between(start, date) == -year.left_off_start })
    and any date in listed { time.days_between(start, date) == last }
}

// The listed dates reach this many days before the year's first row, and after its last.
fn overhang(year: Year, start: Date, listed: [Date]) -> (Size, Size) {
  spec before = result.0
  spec after = result.1
  claim every date in listed {
    -before <= time.days_between(start, date) < year.days.size + after
  }

  claim before == 0 or any date in listed { time.days_between(start, date) == -before }
  claim after == 0
    or any date in listed { time.days_between(start, date) == year.days.size + after - 1 }

  earliest = listed.min() else return (0, 0)
  latest = listed.max() else return (0, 0)
  (
    max(time.days_between(earliest, start), 0),
    max(time.days_between(start, latest) + 1 - year.days.size, 0),
  )
}

// A run of up to 14 days gets its rows, and a longer one gets none.
spec fn rows_for(run: Int) -> Int {
  if run <= 14 { run } else { 0 }
}

// At each end, up to 14 estimates copy the nearest reading, or else more than 14 days were left off
// and the scarf stops at that reading.
pub spec fn has_fair_ends(year: Year) -> Bool {
  last = year.days.size - 1
  (year.left_off_start == 0 or year.left_off_start > 14 and not year.estimated.has(0))
    and (year.left_off_end == 0 or year.left_off_end > 14 and not year.estimated.has(last))
    and every day in 0..=last {
      (if every earlier in 0..day { year.estimated.has(earlier) } {
        day <= 14 and year.days[0] == year.days[day]
      })
        and if every later in day + 1..=last { year.estimated.has(later) } {
          last - day <= 14 and year.days[last] == year.days[day]
        }
    }
}

// Adds the runs of days on either side of a year that goes from a reading to a reading.
fn with_ends(year: Year, before: Size, after: Size) -> Year {
  proved require year.first_date is some(first)
    and time.DayNumber.of(first.day_number() - before) is not none
  proved require 1 <= year.days.size <= 366
  proved require every day in year.estimated { 0 < day < year.days.size - 1 }

  spec lead = rows_for(before)
  spec trail = rows_for(after)
  claim succeeds == (lead + year.days.size + trail <= 366)
  claim never panics

  // Each day of a run has a row, or else the whole run is counted as left off.
  claim if succeeds {
    result.days.size == lead + year.days.size + trail
      and result.left_off_start == before - lead
      and result.left_off_end == after - trail
  }

  // No day moves to another date.
  claim if succeeds {
    (result.first_date, year.first_date) is (some(new), some(start))
      and time.days_between(new, start) == lead
  }

  // The new rows copy the nearest reading and are marked as estimates. The others are as they were.
  claim if succeeds {
    every day, temperature in result.days {
      temperature == year.days[(day - lead).clamp(0, year.days.size - 1)]
    }
  }

  claim if succeeds {
    every day in 0..result.days.size {
      result.estimated.has(day)
        == (day < lead or day >= lead + year.days.size or year.estimated.has(day - lead))
    }
  }

  claim if succeeds and has_straight_gaps(year) { has_straight_gaps(result) }
  claim if succeeds { has_fair_ends(result) }

  (start, end) = (copied(before), copied(after))
  count = start + year.days.size + end
  if count > longest_year { fail Problem.too_many_days(count) }
  var whole = Year {
    days: [],
    first_date: year.first_date.map(date => days_after(date, -start)),
    left_off_start: before - start,
    left_off_end: after - end,
  }

  for day in 0..count {
    invariant whole.days.size == day and every done, temperature in whole.days {
      temperature == year.days[(done - start).clamp(0, year.days.size - 1)]
    }

    invariant every done: Size {
      whole.estimated.has(done)
        == (done < day
          and (done < start or done >= start + year.days.size or year.estimated.has(done - start)))
    }

    nearest = (day - start).clamp(0, year.days.size - 1)
    if nearest != day - start or year.estimated.has(nearest) { whole.estimated.push(day) }
    whole.days.push(year.days[nearest])
  }

  prove not whole.estimated.has(start) and not whole.estimated.has(start + year.days.size - 1)

  whole
}

// A longer run, such as the rest of the year in a prepared sheet, is too long to guess.
fn copied(run: Size) -> Size {
  if run > longest_gap { 0 } else { run }
}
