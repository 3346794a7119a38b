// Reads a year from whatever a knitter pastes: a list of numbers, columns from a spreadsheet, or a
// weather service's CSV.
import time
import ../rules/temperature { Temperature }
import ./calendar { on_calendar, steps_back }
import ./cells {
  Line, Scale, is_gap, is_high_and_low, is_number, is_unit, is_unreadable, starts_like_number,
  split_lines, temperature_in,
}
import ./dated_lines
import ./dates { WrittenDate, looks_like_date, run_together }
import ./named_dates { has_month }
import ./problem { Problem }
import ./titles { Titles }
import ./year { Reading, Year, from_readings, longest_year }

pub data Column { key position: Size, title: Text }

pub type Pasted {
  // The lines above the first reading.
  pub readonly headings: List<Line>,
  titles: Titles,
  lines: List<Line>,
  // Each line's date. It's empty if the lines are knitted in the order given.
  dates: List<WrittenDate?>,
  is_too_large: Bool = false,
}

// Each column is compared with every line and every title, so this limits how long a paste takes.
const largest_table = 1_000_000

pub fn Pasted.new(text: Str) -> Pasted {
  var lines = split_lines(text)
  widest = lines.map(line => line.cells.size).max() else 0
  if widest * max(widest, lines.size) > largest_table {
    return Pasted { headings: [], titles: Titles([], []), lines: [], dates: [], is_too_large: true }
  }

  dated_lines.settle_days(edit lines)
  start = dated_lines.count_headings(lines)
  var readings: List<Line> = lines[start..]
  has_dates = dated_lines.are_dated(readings)
  if has_dates { dated_lines.line_up(edit readings, lines[..start]) }
  titles = Titles(lines[..start], readings)
  dates = if has_dates {
    dated_lines.dates_in_cells(readings)
  } else {
    dated_lines.dates_in_columns(readings, titles)
  }

  Pasted { headings: lines[..start], titles, lines: readings, dates }
}

// The columns that might have the temperatures.
pub fn Pasted.columns(self) -> List<Column> {
  var columns = List<Column>()
  if @is_plain_list() { return columns }
  for position in 0..@width() {
    if @is_date_part(position) or not @lines.any(line => line.has_number_at(position)) { continue }

    title = @titles.at(position)
    columns.push(Column {
      position,
      title: if title.is_empty() { "Column {position + 1}" } else { title },
    })
  }

  columns
}

// It's empty if the column has none.
pub fn Pasted.title_at(self, position: Size) -> Text { @titles.at(position) }

// The first line may stop short, if its day has no reading.
fn Pasted.width(self) -> Size {
  cells = @lines[0].cells.size
  if @titles.is_table { return max(cells, @titles.size()) }
  if @could_be_years(cells - 1) { cells + 1 } else { cells }
}

fn Pasted.is_date_part(self, position: Size) -> Bool {
  first = @lines[0]
  if first.named_date is some(date) and date.start <= position < date.end { return true }
  cell = first.cell(position)
  looks_like_date(cell)
    or run_together(cell) is not none
    or first.width() > 1 and @titles.is_date_part(position)
}

// The column to read, which is the chosen one if it's there. Otherwise it's one whose heading
// sounds right, or the first after a date in numbers, or else the last.
pub fn Pasted.column(self, chosen: Size?) -> Size {
  first = @lines.first() else return 0
  positions = @columns().map(column => column.position)

  // With no titles to go by, a first column that counts up has the days' numbers, and one that
  // never changes may have the year.
  leading = if @dates.is_empty() { positions.first() else 0 } else { 0 }
  is_numbered = @counts_days(leading)
  measured = positions.filter(position => {
    is_year = @lines.size > 1 and @could_be_years(position)
    @titles.is_table or not (is_year or position == leading and is_numbered)
  })

  date_position = first.cells.find_where(looks_like_date)
  positions.first_where(position => chosen == position)
    else @titles.likeliest(measured)
    else @unreadable(positions)
    else positions.first_where(position => date_position is some(date) and position > date)
    else @last_of(positions)
    else @first_after_date()
}

// Dated lines may have gaps, so a column that only some of them fill is passed over, though never
// for one that could be the year.
fn Pasted.last_of(self, positions: [Size]) -> Size? {
  if @lines[0].named_date is none { return positions.last() }
  positions.max_by(position => {
    (not @could_be_years(position), @lines.count(line => line.has_number_at(position)), position)
  })
}

fn Pasted.could_be_years(self, position: Size) -> Bool {
  @lines[0].named_date?.end == position and dated_lines.could_be_years(position, @lines)
}

fn Pasted.counts_days(self, position: Size, has_gaps: Bool = false) -> Bool {
  numbers = @lines.map(line => line.cell(position).trim_suffix(".").to_int())
  dated_lines.counts_days(numbers, has_gaps: has_gaps)
}

// Readings such as 34/20 or 34deg have to be refused, and not passed over for the rain, the day's
// number or the year.
fn Pasted.unreadable(self, positions: [Size]) -> Size? {
  first = @lines[0]
  var found = List<Size>()
  for position in 1..first.cells.size {
    if is_unreadable(first.cell(position)) and not @is_date_part(position) { found.push(position) }
  }

  if @titles.is_table and @titles.likeliest(found) is some(titled) { return titled }
  position = try (found.first_where(at => is_high_and_low(first.cell(at))) else found.first())
  is_pair = is_high_and_low(first.cell(position))
  is_first_reading = not first.cells.any(looks_like_date) and positions.all(other => {
    if other > position { return is_pair and first.named_date is not none }
    if is_pair or first.named_date is none {
      @counts_days(other, has_gaps: true)
    } else {
      @could_be_years(other)
    }
  })

  if is_first_reading { position } else { none }
}

fn Pasted.first_after_date(self) -> Size {
  var position = 0
  while @is_date_part(position) { position += 1 }
  position
}

// Each line's reading, unless that's a gap, is in the year on that line's date.
spec fn Pasted.is_kept_by_date(self, year: Year, column: Size) -> Bool {
  dates = on_calendar(@dates)
  every at, line in @lines {
    is_gap(line.cell(column))
      or dates.get(at) is some(some(date))
        and temperature_in(line.cell(column)) is some(temperature)
        and year.has_reading(date, temperature)
  }
}

// A day is marked as an estimate just when no line gives it a reading.
spec fn Pasted.marks_the_gaps(self, year: Year, column: Size) -> Bool {
  dates = on_calendar(@dates)
  year.first_date is some(start) and every day in 0..year.days.size {
    year.estimated.has(day) == every at, line in @lines {
      is_gap(line.cell(column))
        or dates.get(at) is some(some(date)) and time.days_between(start, date) != day
    }
  }
}

// Each line is one day.
spec fn Pasted.is_kept_in_order(self, days: [Temperature], column: Size) -> Bool {
  days.size == @lines.size
    and every at, line in @lines { temperature_in(line.cell(column)) == days[at] }
}

pub fn Pasted.year(self, chosen: Size? = none) -> Year {
  claim if succeeds { 1 <= result.days.size <= 366 }
  claim if succeeds and not @dates.is_empty() { @is_kept_by_date(result, @column(chosen)) }
  claim if succeeds and not @dates.is_empty() { @marks_the_gaps(result, @column(chosen)) }
  claim if succeeds and @dates.is_empty() and not @is_plain_list() {
    @is_kept_in_order(result.days, @column(chosen))
  }

  if @is_too_large { fail Problem.too_large }
  column = @column(chosen)
  @check_scales(column)
  if not @dates.is_empty() { return @dated_year(column) }
  days = if @is_plain_list() { @every_number() } else { @one_on_each_line(column) }
  if days.is_empty() { fail Problem.no_readings }
  if days.size > longest_year { fail Problem.too_many_days(days.size) }
  Year { days }
}

// The bands compare bare numbers, by which 20°C would be colder than 38°F.
fn Pasted.check_scales(self, column: Size) {
  is_list = @is_plain_list()
  var earlier: Scale? = none
  for line in @lines {
    for position in 0..line.cells.size {
      if position != column and not is_list { continue }
      scale = line.scale_at(position) else continue
      if earlier is some(other) and other != scale { fail Problem.second_scale(line.number) }
      earlier = scale
    }
  }
}

// Outside a table, every cell is a reading if the numbers are all on one line, or come a week or
// more to a line. A label such as Jan or "Temps:" makes no table of them, and so is refused.
fn Pasted.is_plain_list(self) -> Bool {
  first = @lines.first() else return true
  if not @dates.is_empty() or @titles.is_table or @titles.has_day_column { return false }
  lead = first.cell(0)
  if is_number(lead) { return @lines.size == 1 or first.cells.size >= 7 }
  first.cells.size >= 7 and (lead.is_empty() or labels_many_days(lead))
}

fn labels_many_days(cell: Str) -> Bool {
  word = cell.cut(' ').0.trim_suffix(":").lower_ascii()
  has_month(word) or word is "week" | "temps" | "temperatures" or word.starts_with("[")
}

fn Pasted.every_number(self) -> List<Temperature> {
  var days = List<Temperature>()
  for line in @lines {
    for position, cell in line.cells {
      // A calendar's first week may begin with blanks.
      if cell.is_empty() and days.is_empty() { continue }
      is_after_last_comma = cell.is_empty() and position == line.cells.size - 1
      is_its_unit = is_unit(cell) and position > 0 and is_number(line.cell(position - 1))
      if not is_after_last_comma and not (line.is_spaced and is_its_unit) {
        days.push(temperature_at(line, position))
      }
    }
  }

  days
}

fn Pasted.one_on_each_line(self, column: Size) -> List<Temperature> {
  claim if succeeds { @is_kept_in_order(result, column) }

  is_numbered = @titles.has_day_column and is_number(@lines[0].cell(0))
  var days = List<Temperature>()
  for line in @lines {
    if line.cells.size != @lines[0].cells.size { fail Problem.uneven(line.number) }

    // A line such as "Average, 37.5" isn't a day.
    label = line.cell(0)
    if is_numbered and not label.is_empty() and not starts_like_number(label) {
      fail Problem.bad_date(line.number)
    }

    days.push(temperature_at(line, column))
  }

  days
}

fn Pasted.dated_year(self, column: Size) -> Year {
  claim if succeeds {
    1 <= result.days.size <= 366 and @is_kept_by_date(result, column)
  }

  claim if succeeds { @marks_the_gaps(result, column) }

  is_yearless = @dates.any(date => date is some(WrittenDate { year: none, .. }))
  dates = on_calendar(@dates)
  var readings = List<Reading>()
  for at, line in @lines {
    invariant every done in 0..at {
      is_gap(@lines[done].cell(column)) or any reading in readings {
        dates.get(done) == some(some(reading.date))
          and temperature_in(@lines[done].cell(column)) == reading.temperature
      }
    }

    invariant every reading in readings {
      any done in 0..at {
        not is_gap(@lines[done].cell(column)) and dates.get(done) == some(some(reading.date))
      }
    }

    date = dates[at] else fail Problem.bad_date(line.number)
    if is_yearless and at > 0 and dates[at - 1] is some(previous) and steps_back(previous, date) {
      fail Problem.steps_back(line.number)
    }

    if line.is_another_days(column) or @has_two_days(line) { fail Problem.second_date(line.number) }
    if is_gap(line.cell(column)) { continue }
    readings.push(Reading { line: line.number, date, temperature: temperature_at(line, column) })
  }

  from_readings(readings) catch problem {
    fail if is_yearless { Problem.yearless(problem) } else { problem }
  }
}

// A second date under a title of its own, such as "Record set", is only a detail of the first day.
fn Pasted.has_two_days(self, line: Line) -> Bool {
  start = line.second_date() else return false
  not @titles.is_table or @titles.is_date_part(start)
}

fn temperature_at(line: Line, position: Size) -> Temperature {
  cell = line.cell(position)
  temperature_in(cell) else fail Problem.bad_temperature(line.number, cell)
}
