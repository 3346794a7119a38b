// Builds the year from a sheet, in one of three ways: by its dates, with a day on each line, or
// with a day for every number.
import time
import ../rules/temperature { Temperature }
import ./calendar { on_calendar }
import ./cells { is_gap, is_number, is_unit, temperature_in }
import ./dates { WrittenDate }
import ./ends { begins_and_ends_in, from_listed, has_fair_ends }
import ./problem { Problem }
import ./refusals { check_undated_days, check_undated_line, checked_date, checked_temperature }
import ./sheet { Sheet }
import ./year { Reading, Year, has_straight_gaps }

// Each line's reading, unless that's a gap, is in the year on that line's date.
pub spec fn is_kept_by_date(sheet: Sheet, year: Year, column: Size) -> Bool {
  dates = on_calendar(sheet.dates)
  every at, line in sheet.lines {
    is_gap(line.cell(column))
      or dates.get(at) is some(some(date))
        and temperature_in(line.cell(column)) is some(temperature)
        and year.has_reading(date, temperature)
  }
}

// A day is marked as an estimate just when no line gives it a reading.
pub spec fn marks_the_gaps(sheet: Sheet, year: Year, column: Size) -> Bool {
  dates = on_calendar(sheet.dates)
  year.first_date is some(start) and every day in 0..year.days.size {
    year.estimated.has(day) == every at, line in sheet.lines {
      is_gap(line.cell(column))
        or dates.get(at) is some(some(date)) and time.days_between(start, date) != day
    }
  }
}

// Every line's date has a row, or is among the days that were left off.
pub spec fn loses_no_date(sheet: Sheet, year: Year) -> Bool {
  dates = on_calendar(sheet.dates)
  every at in 0..sheet.lines.size {
    dates.get(at) is some(some(date)) and year.accounts_for(date)
  }
}

// Each line is one day.
pub spec fn is_kept_in_order(sheet: Sheet, days: [Temperature], column: Size) -> Bool {
  days.size == sheet.lines.size
    and every at, line in sheet.lines { temperature_in(line.cell(column)) == days[at] }
}

pub fn dated_year(sheet: Sheet, column: Size) -> Year {
  claim if succeeds {
    1 <= result.days.size <= 366 and is_kept_by_date(sheet, result, column)
  }

  claim if succeeds { marks_the_gaps(sheet, result, column) }
  claim if succeeds {
    loses_no_date(sheet, result)
      and begins_and_ends_in(result, on_calendar(sheet.dates).filter_map(date => date))
  }

  claim if succeeds { has_straight_gaps(result) and has_fair_ends(result) }

  is_yearless = sheet.dates.any(date => date is some(WrittenDate { year: none, .. }))
  dates = on_calendar(sheet.dates)
  var readings = List<Reading>()
  for at, line in sheet.lines {
    invariant every done in 0..at { dates.get(done) is some(some(_)) }
    invariant every done in 0..at {
      is_gap(sheet.lines[done].cell(column)) or any reading in readings {
        dates.get(done) == some(some(reading.date))
          and temperature_in(sheet.lines[done].cell(column)) == reading.temperature
      }
    }

    invariant every reading in readings {
      any done in 0..at {
        not is_gap(sheet.lines[done].cell(column)) and dates.get(done) == some(some(reading.date))
      }
    }

    date = checked_date(sheet, column, dates, at, is_yearless)
    if is_gap(line.cell(column)) { continue }
    readings.push(Reading {
      line: line.number,
      date,
      temperature: checked_temperature(line, column),
    })
  }

  from_listed(readings, dates.filter_map(date => date)) catch problem {
    fail if is_yearless { Problem.yearless(problem) } else { problem }
  }
}

pub fn undated_year(sheet: Sheet, column: Size) -> Year {
  days = if sheet.is_plain_list() { every_number(sheet) } else { one_on_each_line(sheet, column) }
  check_undated_days(sheet, column, days.size)
  Year { days }
}

fn one_on_each_line(sheet: Sheet, column: Size) -> List<Temperature> {
  claim if succeeds { is_kept_in_order(sheet, result, column) }

  var days = List<Temperature>()
  for line in sheet.lines {
    check_undated_line(sheet, line)
    days.push(checked_temperature(line, column))
  }

  days
}

fn every_number(sheet: Sheet) -> List<Temperature> {
  var days = List<Temperature>()
  for line in sheet.lines {
    for position, cell in line.cells {
      // A calendar's first week may begin with blanks.
      if cell.is_empty() and days.is_empty() { continue }
      is_after_last_comma = cell.is_empty() and position == line.cells.size - 1
      is_its_unit = is_unit(cell) and position > 0 and is_number(line.cell(position - 1))
      if not is_after_last_comma and not (line.is_spaced and is_its_unit) {
        days.push(checked_temperature(line, position))
      }
    }
  }

  days
}
