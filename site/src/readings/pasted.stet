// Reads a year from whatever a knitter pastes: a list of numbers, columns from a spreadsheet, or a
// weather service's CSV.
import time
import ../rules/temperature { Temperature }
import ./calendar { on_calendar, steps_back }
import ./cells { Line, Scale, is_gap, is_number, is_unit, starts_like_number, temperature_in }
import ./columns { column_to_read, contenders }
import ./dates { WrittenDate }
import ./ends { begins_and_ends_in, from_listed, has_fair_ends }
import ./passes { lay_out }
import ./problem { Problem }
import ./roles { roles_of }
import ./sheet { Column, Sheet }
import ./undated { blank_line, has_label }
import ./year { Reading, Year, has_straight_gaps, longest_year }

// A paste that's refused before it's been laid out has no columns, so there's nothing to pick.
pub type Pasted = laid_out(Sheet) | refused(Problem)

pub fn Pasted.new(text: Str) -> Pasted {
  :laid_out(lay_out(text) catch problem { return :refused(problem) })
}

pub fn Pasted.heading_count(self) -> Size {
  if self is :laid_out(sheet) { sheet.headings.size } else { 0 }
}

pub fn Pasted.columns(self) -> List<Column> {
  if self is :laid_out(sheet) { sheet.columns() } else { [] }
}

pub fn Pasted.titled_columns(self) -> List<Column> {
  @columns().filter(column => @has_title_at(column.position))
}

pub fn Pasted.title_at(self, position: Size) -> Text {
  if self is :laid_out(sheet) { sheet.title_at(position) } else { "" }
}

pub fn Pasted.has_title_at(self, position: Size) -> Bool {
  self is :laid_out(sheet) and sheet.has_title_at(position)
}

// The column to read, if there is one.
pub fn Pasted.column(self, chosen: Size?) -> Size? {
  if self is :laid_out(sheet) { column_to_read(sheet, chosen) } else { none }
}

// The page can't choose a column for her.
pub fn Pasted.needs_a_pick(self) -> Bool { self is :laid_out(_) and @column(none) is none }

pub fn Pasted.year(self, chosen: Size? = none) -> Year {
  claim if succeeds { self is :laid_out(_) and 1 <= result.days.size <= 366 }
  claim if succeeds and self is :laid_out(sheet) and not sheet.dates.is_empty() {
    @column(chosen) is some(column) and is_kept_by_date(sheet, result, column)
  }

  claim if succeeds and self is :laid_out(sheet) and not sheet.dates.is_empty() {
    @column(chosen) is some(column) and marks_the_gaps(sheet, result, column)
  }

  claim if succeeds and self is :laid_out(sheet) and not sheet.dates.is_empty() {
    loses_no_date(sheet, result)
      and begins_and_ends_in(result, on_calendar(sheet.dates).filter_map(date => date))
  }

  claim if succeeds and self is :laid_out(sheet) and not sheet.dates.is_empty() {
    has_straight_gaps(result) and has_fair_ends(result)
  }

  claim if succeeds
      and self is :laid_out(sheet)
      and sheet.dates.is_empty()
      and not sheet.is_plain_list() {
    @column(chosen) is some(column) and is_kept_in_order(sheet, result.days, column)
  }

  sheet = match self {
    :laid_out(found) => found
    :refused(problem) => fail problem
  }

  column = @column(chosen) else fail problem_with_any_column(sheet) else Problem.no_column
  if odd_line(sheet, column) is some(problem) { fail problem }
  check_scales(sheet, column)
  if not sheet.dates.is_empty() { return dated_year(sheet, column) }
  days = if sheet.is_plain_list() { every_number(sheet) } else { one_on_each_line(sheet, column) }
  if days.is_empty() { fail Problem.no_readings }
  if blank_day(sheet, column) is some(problem) { fail problem }
  if days.size > longest_year { fail Problem.too_many_days(days.size) }
  Year { days }
}

// Each line's reading, unless that's a gap, is in the year on that line's date.
spec fn is_kept_by_date(sheet: Sheet, year: Year, column: Size) -> Bool {
  dates = on_calendar(sheet.dates)
  every at, line in sheet.lines {
    is_gap(line.cell(column))
      or dates.get(at) is some(some(date))
        and temperature_in(line.cell(column)) is some(temperature)
        and year.has_reading(date, temperature)
  }
}

// A day is marked as an estimate just when no line gives it a reading.
spec fn marks_the_gaps(sheet: Sheet, year: Year, column: Size) -> Bool {
  dates = on_calendar(sheet.dates)
  year.first_date is some(start) and every day in 0..year.days.size {
    year.estimated.has(day) == every at, line in sheet.lines {
      is_gap(line.cell(column))
        or dates.get(at) is some(some(date)) and time.days_between(start, date) != day
    }
  }
}

// Every line's date has a row, or is among the days that were left off.
spec fn loses_no_date(sheet: Sheet, year: Year) -> Bool {
  dates = on_calendar(sheet.dates)
  every at in 0..sheet.lines.size {
    dates.get(at) is some(some(date)) and year.accounts_for(date)
  }
}

// Each line is one day.
spec fn is_kept_in_order(sheet: Sheet, days: [Temperature], column: Size) -> Bool {
  days.size == sheet.lines.size
    and every at, line in sheet.lines { temperature_in(line.cell(column)) == days[at] }
}

// There's no use in asking for a column if every choice would be refused.
fn problem_with_any_column(sheet: Sheet) -> Problem? {
  for at, date in on_calendar(sheet.dates) {
    if date is none { return :bad_date(sheet.lines[at].number) }
    if has_two_days(sheet, sheet.lines[at]) { return :second_date(sheet.lines[at].number) }
  }

  first = if sheet.alignment.slips.is_empty() { 0 } else { contenders(sheet).first() else 0 }
  if sheet.alignment.slips.first_where(slip => slip.from <= first) is some(slip) {
    return :odd_line(sheet.lines[slip.at].number)
  }

  blank_day(sheet, none)
}

// A missing date, or a cell that can't be read, is refused later with a message that says more.
fn odd_line(sheet: Sheet, column: Size) -> Problem? {
  if sheet.is_plain_list() or sheet.dates.has(none) { return none }
  slip = try sheet.alignment.slips.first_where(slip => slip.from <= column)
  line = sheet.lines[slip.at]
  if is_gap(line.cell(column)) or line.has_number_at(column) {
    :odd_line(line.number)
  } else {
    none
  }
}

// Where nothing says which day a line is about, a blank one may be a spreadsheet's empty cell.
fn blank_day(sheet: Sheet, column: Size?) -> Problem? {
  if not sheet.dates.is_empty() or sheet.is_plain_list() { return none }
  line = try blank_line(sheet.lines)
  if sheet.lines.all(has_label) or has_days_beside(sheet, column) { none } else { :blank_day(line) }
}

// Another column is titled as part of a date, or counts the days.
fn has_days_beside(sheet: Sheet, column: Size?) -> Bool {
  if sheet.positions().size < sheet.width() { return true }
  offered = sheet.columns().map(other => other.position)
  for at, role in roles_of(offered, sheet.lines, sheet.dates) {
    is_count = role is :day_numbers | :months_and_days | :count_after_date
    if is_count and offered[at] != column and not sheet.titles.vouch_for(offered[at]) {
      return true
    }
  }

  false
}

// The bands compare bare numbers, by which 20°C would be colder than 38°F.
fn check_scales(sheet: Sheet, column: Size) {
  is_list = sheet.is_plain_list()
  var earlier: Scale? = none
  for line in sheet.lines {
    for position in 0..line.cells.size {
      if position != column and not is_list { continue }
      scale = line.scale_at(position) else continue
      if earlier is some(other) and other != scale { fail Problem.second_scale(line.number) }
      earlier = scale
    }
  }
}

fn every_number(sheet: Sheet) -> List<Temperature> {
  var days = List<Temperature>()
  for line in sheet.lines {
    for position, cell in line.cells {
      // A calendar's first week may begin with blanks.
      if cell.is_empty() and days.is_empty() { continue }
      is_after_last_comma = cell.is_empty() and position == line.cells.size - 1
      is_its_unit = is_unit(cell) and position > 0 and is_number(line.cell(position - 1))
      if not is_after_last_comma and not (line.is_spaced and is_its_unit) {
        days.push(temperature_at(line, position))
      }
    }
  }

  days
}

fn one_on_each_line(sheet: Sheet, column: Size) -> List<Temperature> {
  claim if succeeds { is_kept_in_order(sheet, result, column) }

  is_numbered = sheet.titles.has_day_column and is_number(sheet.lines[0].cell(0))
  var days = List<Temperature>()
  for line in sheet.lines {
    if line.cells.size != sheet.lines[0].cells.size { fail Problem.uneven(line.number) }

    // A line such as "Average, 37.5" isn't a day.
    label = line.cell(0)
    if is_numbered and not label.is_empty() and not starts_like_number(label) {
      fail Problem.bad_date(line.number)
    }

    days.push(temperature_at(line, column))
  }

  days
}

fn dated_year(sheet: Sheet, column: Size) -> Year {
  claim if succeeds {
    1 <= result.days.size <= 366 and is_kept_by_date(sheet, result, column)
  }

  claim if succeeds { marks_the_gaps(sheet, result, column) }
  claim if succeeds {
    loses_no_date(sheet, result)
      and begins_and_ends_in(result, on_calendar(sheet.dates).filter_map(date => date))
  }

  claim if succeeds { has_straight_gaps(result) and has_fair_ends(result) }

  is_yearless = sheet.dates.any(date => date is some(WrittenDate { year: none, .. }))
  dates = on_calendar(sheet.dates)
  var readings = List<Reading>()
  for at, line in sheet.lines {
    invariant every done in 0..at { dates.get(done) is some(some(_)) }
    invariant every done in 0..at {
      is_gap(sheet.lines[done].cell(column)) or any reading in readings {
        dates.get(done) == some(some(reading.date))
          and temperature_in(sheet.lines[done].cell(column)) == reading.temperature
      }
    }

    invariant every reading in readings {
      any done in 0..at {
        not is_gap(sheet.lines[done].cell(column)) and dates.get(done) == some(some(reading.date))
      }
    }

    date = dates[at] else fail Problem.bad_date(line.number)
    if is_yearless and at > 0 and dates[at - 1] is some(previous) and steps_back(previous, date) {
      fail Problem.steps_back(line.number)
    }

    if line.belongs_to_second_day(column) or has_two_days(sheet, line) {
      fail Problem.second_date(line.number)
    }

    if is_gap(line.cell(column)) { continue }
    readings.push(Reading { line: line.number, date, temperature: temperature_at(line, column) })
  }

  from_listed(readings, dates.filter_map(date => date)) catch problem {
    fail if is_yearless { Problem.yearless(problem) } else { problem }
  }
}

// A second date under a title of its own, such as "Record set", is only a detail of the first day.
fn has_two_days(sheet: Sheet, line: Line) -> Bool {
  start = line.second_date() else return false
  not sheet.titles.is_table or sheet.titles.is_date_part(start)
}

fn temperature_at(line: Line, position: Size) -> Temperature {
  cell = line.cell(position)
  temperature_in(cell) else fail Problem.bad_temperature(line.number, cell)
}
