// Reads a year from whatever a knitter pastes: a list of numbers, columns from a spreadsheet, or a
// weather service's CSV.
import ../rules/temperature { Temperature }
import ./cells { Line, is_gap, is_high_and_low, is_number, is_unit, split_lines, temperature_in }
import ./dates { date_in, likelier_order, looks_like_date }
import ./problem { Problem }
import ./titles { Titles, titles_month_alone }
import ./year { Reading, Year, from_readings, longest_year }

pub data Column { key position: Size, title: Text }

pub type Pasted {
  // The lines above the first reading.
  pub readonly headings: List<Line>,
  titles: Titles,
  lines: List<Line>,
  has_dates: Bool,
}

pub fn Pasted.new(text: Str) -> Pasted {
  var lines = split_lines(text)
  if has_months_without_days(lines) {
    for edit line in lines { line.named_date = none }
  }

  first_dated = lines.find_where(line => line.cells.any(looks_like_date))
  start = first_dated else lines.find_where(line => line.has_number()) else 0
  Pasted {
    headings: lines[..start],
    titles: Titles(lines[..start], lines[start..]),
    lines: lines[start..],
    has_dates: first_dated is not none,
  }
}

// "Jan 29" is a month and a reading if it's in a list with "Jan 34", or if a column is titled Month
// and none has the days.
fn has_months_without_days(lines: [Line]) -> Bool {
  start = lines.find_where(line => line.named_date is not none) else return false
  if start > 0 and titles_month_alone(lines[start - 1]) { return true }
  lines.all(line => line.named_date is none or line.named_date?.span() == line.cells.size)
    and (lines.any(line => line.has_number()) or not lines[start].is_spaced)
}

// The columns that might have the temperatures.
pub fn Pasted.columns(self) -> List<Column> {
  var columns = List<Column>()
  if @is_plain_list() { return columns }
  for position in 0..@lines[0].cells.size {
    if @is_date_part(position) or not @lines.any(line => is_number(line.cell(position))) {
      continue
    }

    title = @titles.at(position)
    columns.push(Column {
      position,
      title: if title.is_empty() { "Column {position + 1}" } else { title },
    })
  }

  columns
}

fn Pasted.is_date_part(self, position: Size) -> Bool {
  first = @lines[0]
  if first.named_date is some(date) and date.start <= position < date.end { return true }
  looks_like_date(first.cell(position)) or first.width() > 1 and @titles.is_date_part(position)
}

// The column to read, which is the chosen one if it's there. Otherwise it's one whose heading
// sounds right, or the first after a date, or the last after a label such as "Jan 9".
pub fn Pasted.column(self, chosen: Size?) -> Size {
  first = @lines.first() else return 0
  positions = @columns().map(column => column.position)
  measured = positions.filter(position => position > 0 or not @is_numbered())
  date_position = first.cells.find_where(looks_like_date)
  positions.first_where(position => chosen == position)
    else @titles.likeliest(measured)
    else @highs_and_lows(measured)
    else positions.first_where(position => date_position is some(date) and position > date)
    else positions.last()
    else @first_after_date()
}

// With no title to go by, a first column that counts up has the days' numbers.
fn Pasted.is_numbered(self) -> Bool {
  not @titles.is_table and counts_days(@lines.map(line => line.cell(0).trim_suffix(".").to_int()))
}

// A reading such as 34/20 has to be refused, and not passed over for the rain or the day's number.
fn Pasted.highs_and_lows(self, measured: [Size]) -> Size? {
  position = try @lines[0].cells.find_where(is_high_and_low)
  is_titled = @titles.is_table and @titles.likeliest([position]) is not none
  if position > 0 and (is_titled or measured.is_empty()) { position } else { none }
}

fn Pasted.first_after_date(self) -> Size {
  var position = 0
  while @is_date_part(position) { position += 1 }
  position
}

// Each number is one more than the last, or begins a new month.
fn counts_days(numbers: [Int?]) -> Bool {
  for at in 1..numbers.size {
    (some(before), some(day)) = (numbers[at - 1], numbers[at]) else return false
    if min(before, day) < 1 or (day - 1 != before and not (day == 1 and before >= 28)) {
      return false
    }
  }

  numbers.size > 1
}

pub fn Pasted.year(self, chosen: Size? = none) -> Year {
  column = @column(chosen)
  if @has_dates { return from_readings(@dated_readings(column)) }
  days = if @is_plain_list() { @every_number() } else { @one_on_each_line(column) }
  if days.is_empty() { fail Problem.no_readings }
  if days.size > longest_year { fail Problem.too_many_days(days.size) }
  Year { days }
}

// Outside a table, every cell is a reading if the numbers are all on one line, or come a week or
// more to a line.
fn Pasted.is_plain_list(self) -> Bool {
  first = @lines.first() else return true
  if @has_dates or @titles.is_table { return false }
  is_number(first.cell(0)) and (@lines.size == 1 or first.cells.size >= 7)
}

fn Pasted.every_number(self) -> List<Temperature> {
  var days = List<Temperature>()
  for line in @lines {
    for position, cell in line.cells {
      is_after_last_comma = cell.is_empty() and position == line.cells.size - 1
      is_its_unit = is_unit(cell) and position > 0 and is_number(line.cell(position - 1))
      if not is_after_last_comma and not (line.is_spaced and is_its_unit) {
        days.push(temperature_at(line, position))
      }
    }
  }

  days
}

fn Pasted.one_on_each_line(self, column: Size) -> List<Temperature> {
  var days = List<Temperature>()
  for line in @lines {
    if line.cells.size != @lines[0].cells.size { fail Problem.uneven(line.number) }
    days.push(temperature_at(line, column))
  }

  days
}

fn Pasted.dated_readings(self, column: Size) -> List<Reading> {
  written: List<Text> = @lines.map(line => line.cells.first_where(looks_like_date) else "")
  order = likelier_order(written)
  var readings = List<Reading>()
  for at, line in @lines {
    date = date_in(written[at], order) else fail Problem.bad_date(line.number)
    if is_gap(line.cell(column)) { continue }
    readings.push(Reading { line: line.number, date, temperature: temperature_at(line, column) })
  }

  readings
}

fn temperature_at(line: Line, position: Size) -> Temperature {
  cell = line.cell(position)
  temperature_in(cell) else fail Problem.bad_temperature(line.number, cell)
}
