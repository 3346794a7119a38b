// Tells a column of readings from the other numbers on a line, where no title does.
import time { Date }
import ./calendar { on_calendar, week }
import ./cells { Line, is_gap, number_in }
import ./dated_lines { are_daily, could_be_years, counts_days }
import ./dates { WrittenDate }

// What a column seems to hold, from the least like readings to the most. The temperatures could
// look like any of these by chance, so a column is only passed over for a likelier one.
pub type Role =
  | day_numbers
  | years
  | months_and_days
  | large_numbers
  | only_gaps
  | count_after_date
  | readings

// Each of the columns has a number, or else has nothing but gaps.
pub fn roles_of(positions: [Size], lines: [Line], written: [WrittenDate?]) -> List<Role> {
  claim result.size == positions.size

  dates = on_calendar(written)
  leading = positions.first_where(position => not are_large(position, lines))
  month_and_day = positions.first_where(position => are_months_and_days(position, lines))
  positions.map(position => {
    is_before_date = dates.is_empty()
      or position == 0
      or lines[0].date_cells() is some((start, _)) and position < start
    is_label = leading == position and positions.last() != position and is_before_date
    if lines.all(line => is_gap(line.cell(position))) { return :only_gaps }
    if is_label and are_day_numbers(whole_numbers(position, lines)) { return :day_numbers }
    if are_years(position, lines, has_dates: not dates.is_empty()) { return :years }
    if month_and_day is some(start) and start <= position <= start + 1 { return :months_and_days }
    if are_large(position, lines) { return :large_numbers }
    if follow_dates(whole_numbers(position, lines), dates) { :count_after_date } else { :readings }
  })
}

pub fn whole_numbers(position: Size, lines: [Line]) -> List<Int?> {
  lines.map(line => line.cell(position).trim_suffix(".").to_int())
}

// The weather could rise for a few days by chance, so a count that skips or repeats a day has to
// start at 1, or last a week. One that lasts a week may also run backward.
pub fn are_day_numbers(numbers: [Int?]) -> Bool {
  if counts_days(numbers) { return true }
  if numbers.has(none) { return false }
  known = numbers.filter_map(number => number)
  if known == List.filled_by(known.size, at => at) { return known.size > 1 }
  different = Set.of(known).size
  if different < week {
    return different > 1 and known[0] == 1 and counts_days(numbers, has_gaps: true)
  }

  counts_days(numbers, has_gaps: true)
    or counts_days(numbers.reversed(), has_gaps: true)
    or known == known.sorted()
}

// With no date to stand beside, as in "9 Mai 25", two digits have to stay the same for a week.
fn are_years(position: Size, lines: [Line], has_dates: Bool) -> Bool {
  if has_dates {
    return lines.size > 1
      and lines[0].named_date?.end == position
      and could_be_years(position, lines)
  }

  year = lines[0].cell(position)
  lines.size >= week
    and year.size == 2
    and year.parse_digits(10) is not none
    and lines.all(line => line.cell(position) == year)
}

// This column and the next go through the calendar day by day, as in "2025, 1, 9, 34".
fn are_months_and_days(position: Size, lines: [Line]) -> Bool {
  lines.size > 1 and [(position, position + 1), (position + 1, position)].any(((month, day)) => {
    are_daily(lines.map(line => WrittenDate {
      year: none,
      month: try line.cell(month).parse_digits(10),
      day: try line.cell(day).parse_digits(10),
    }))
  })
}

// These are years, stations' numbers or air pressures. Smaller ones could be in kelvins or in
// tenths of a degree, which are refused, but mustn't be passed over for the rain.
const least_large_number = 500.0

fn are_large(position: Size, lines: [Line]) -> Bool {
  lines.all(line => {
    not line.has_reading_at(position)
      or number_in(line.cell(position)) is some(number) and number >= least_large_number
  })
}

// Each number is its line's, or its date's day of the month or of the year.
fn follow_dates(numbers: [Int?], dates: [Date?]) -> Bool {
  numbers.size > 1
    and (numbers == List.filled_by(numbers.size, at => some(at + 1))
      or numbers == dates.map(date => date.map(known => Int(known.day)))
      or numbers == dates.map(date => date?.day_of_year()))
}
