// What gets a paste refused. She's only told of the first fault that's found, and the checks here
// are in the order in which they're made, so the higher one wins.
//
// 1. As the paste is laid out: `check_size`, `check_layout` and `check_first_day`.
// 2. If no column can be chosen, it ends with `why_no_column`.
// 3. The chosen column as a whole: `check_column`.
// 4. Each line in turn, so that the earliest wins: `checked_date` or `check_undated_line`, and then
//    `checked_temperature`.
// 5. The days as a whole: `check_undated_days`. Dated ones are refused by `from_listed` instead, in
//    ends.stet, which claims just when.
import time { Date }
import ../rules/temperature { Temperature }
import ./calendar { on_calendar, steps_back }
import ./cells { Line, Scale, is_number, starts_like_number, temperature_in }
import ./headings { day_with_no_reading }
import ./odd_lines { buried_reading, slipped_in_column, slipped_in_every_column }
import ./problem { Problem }
import ./sheet { Sheet }
import ./titles { titles_grid_of_months }
import ./undated { blank_day }
import ./year { longest_year }

// Each column is compared with every line and every title, so this limits how long a paste takes.
const largest_table = 1_000_000

pub fn check_size(lines: [Line]) {
  widest = lines.map(line => line.cells.size).max() else fail Problem.no_readings
  if widest * max(widest, lines.size) > largest_table { fail Problem.too_large }
}

// The headings end at `start`.
pub fn check_layout(lines: [Line], start: Size) {
  if titles_grid_of_months(lines[..start], lines[start..]) { fail Problem.grid_of_months }
  if buried_reading(lines, start) is some(line) { fail Problem.odd_line(line) }
}

// This is for days with no dates, which would all move up a row if the first were skipped.
pub fn check_first_day(headings: [Line], days: [Line]) {
  if day_with_no_reading(headings, days) is some((line, cell)) {
    fail Problem.bad_temperature(line, cell)
  }
}

// She's asked for a column, unless every choice would be refused.
pub fn why_no_column(sheet: Sheet) -> Problem {
  for at, date in on_calendar(sheet.dates) {
    if date is none { return :bad_date(sheet.lines[at].number) }
    if has_two_days(sheet, sheet.lines[at]) { return :second_date(sheet.lines[at].number) }
  }

  if slipped_in_every_column(sheet) is some(line) { return :odd_line(line) }
  if blank_day(sheet, none) is some(line) { return :blank_day(line) }
  :no_column
}

pub fn check_column(sheet: Sheet, column: Size) {
  if slipped_in_column(sheet, column) is some(line) { fail Problem.odd_line(line) }
  if change_of_scale(sheet, column) is some(line) { fail Problem.second_scale(line) }
}

// The date of the line at this place. `dates` are the sheet's, on the calendar.
pub fn checked_date(
  sheet: Sheet,
  column: Size,
  dates: [Date?],
  at: Size,
  is_yearless: Bool,
) -> Date {
  line = sheet.lines[at]
  date = dates[at] else fail Problem.bad_date(line.number)
  if is_yearless and at > 0 and dates[at - 1] is some(previous) and steps_back(previous, date) {
    fail Problem.steps_back(line.number)
  }

  if line.belongs_to_second_day(column) or has_two_days(sheet, line) {
    fail Problem.second_date(line.number)
  }

  date
}

// This is for a day on each line, and not for a plain list.
pub fn check_undated_line(sheet: Sheet, line: Line) {
  first = sheet.lines[0]
  if line.cells.size != first.cells.size { fail Problem.uneven(line.number) }

  // Among numbered days, a line such as "Average, 37.5" isn't one.
  label = line.cell(0)
  is_word = not label.is_empty() and not starts_like_number(label)
  if is_word and sheet.titles.has_day_column and is_number(first.cell(0)) {
    fail Problem.bad_date(line.number)
  }
}

pub fn checked_temperature(line: Line, position: Size) -> Temperature {
  cell = line.cell(position)
  temperature_in(cell) else fail Problem.bad_temperature(line.number, cell)
}

pub fn check_undated_days(sheet: Sheet, column: Size, count: Size) {
  if count == 0 { fail Problem.no_readings }
  if blank_day(sheet, column) is some(line) { fail Problem.blank_day(line) }
  if count > longest_year { fail Problem.too_many_days(count) }
}

// The bands compare bare numbers, by which 20°C would be colder than 38°F.
fn change_of_scale(sheet: Sheet, column: Size) -> Int? {
  is_list = sheet.is_plain_list()
  var earlier: Scale? = none
  for line in sheet.lines {
    for position in 0..line.cells.size {
      if position != column and not is_list { continue }
      scale = line.scale_at(position) else continue
      if earlier is some(other) and other != scale { return line.number }
      earlier = scale
    }
  }

  none
}

// A second date under a title of its own, such as "Record set", is only a detail of the first day.
fn has_two_days(sheet: Sheet, line: Line) -> Bool {
  start = line.second_date() else return false
  not sheet.titles.is_table or sheet.titles.is_date_part(start)
}
