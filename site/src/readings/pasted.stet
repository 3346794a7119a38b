// Reads a year from whatever a knitter pastes: a list of numbers, columns from a spreadsheet, or a
// weather service's CSV.
import ../rules/temperature { Temperature }
import ./cells { Line, is_gap, is_number, is_unit, split_lines, temperature_in }
import ./dates { date_in, likelier_order, looks_like_date }
import ./problem { Problem }
import ./titles { Titles }
import ./year { Reading, Year, from_readings, longest_year }

pub data Column { key position: Size, title: Text }

pub type Pasted {
  // The lines above the first reading.
  pub readonly headings: List<Line>,
  titles: Titles,
  lines: List<Line>,
  has_dates: Bool,
}

pub fn Pasted.new(text: Str) -> Pasted {
  lines = split_lines(text)
  first_dated = lines.find_where(line => line.cells.any(looks_like_date))
  start = first_dated else lines.find_where(line => line.cells.any(is_number)) else 0
  Pasted {
    headings: lines[..start],
    titles: Titles(lines[..start], lines[start..]),
    lines: lines[start..],
    has_dates: first_dated is not none,
  }
}

// The columns that might have the temperatures.
pub fn Pasted.columns(self) -> List<Column> {
  var columns = List<Column>()
  if @is_plain_list() { return columns }
  for position in 0..@lines[0].cells.size {
    if not @lines.any(line => is_number(line.cell(position))) { continue }
    title = @titles.at(position)
    columns.push(Column {
      position,
      title: if title.is_empty() { "Column {position + 1}" } else { title },
    })
  }

  columns
}

// The column to read, which is the chosen one if it's there. Otherwise it's one whose heading
// sounds right, or the first after a date, or the last after a label such as "Jan 9".
pub fn Pasted.column(self, chosen: Size?) -> Size {
  positions = @columns().map(column => column.position)
  date_position = @lines.first()?.cells.find_where(looks_like_date)
  positions.first_where(position => chosen == position)
    else @titles.likeliest(positions)
    else positions.first_where(position => date_position is some(date) and position > date)
    else positions.last()
    else if @has_dates { 1 } else { 0 }
}

pub fn Pasted.year(self, chosen: Size? = none) -> Year {
  column = @column(chosen)
  if @has_dates { return from_readings(@dated_readings(column)) }
  days = if @is_plain_list() { @every_number() } else { @one_on_each_line(column) }
  if days.is_empty() { fail Problem.no_readings }
  if days.size > longest_year { fail Problem.too_many_days(days.size) }
  Year { days }
}

// Outside a table, every cell is a reading if the numbers are all on one line, or come a week or
// more to a line.
fn Pasted.is_plain_list(self) -> Bool {
  first = @lines.first() else return true
  if @has_dates or @titles.is_table { return false }
  is_number(first.cell(0)) and (@lines.size == 1 or first.cells.size >= 7)
}

fn Pasted.every_number(self) -> List<Temperature> {
  var days = List<Temperature>()
  for line in @lines {
    for position, cell in line.cells {
      is_after_last_comma = cell.is_empty() and position == line.cells.size - 1
      is_its_unit = is_unit(cell) and position > 0 and is_number(line.cell(position - 1))
      if not is_after_last_comma and not (line.is_spaced and is_its_unit) {
        days.push(temperature_at(line, position))
      }
    }
  }

  days
}

fn Pasted.one_on_each_line(self, column: Size) -> List<Temperature> {
  var days = List<Temperature>()
  for line in @lines {
    if line.cells.size != @lines[0].cells.size { fail Problem.uneven(line.number) }
    days.push(temperature_at(line, column))
  }

  days
}

fn Pasted.dated_readings(self, column: Size) -> List<Reading> {
  written: List<Text> = @lines.map(line => line.cells.first_where(looks_like_date) else "")
  order = likelier_order(written)
  var readings = List<Reading>()
  for at, line in @lines {
    date = date_in(written[at], order) else fail Problem.bad_date(line.number)
    if is_gap(line.cell(column)) { continue }
    readings.push(Reading { line: line.number, date, temperature: temperature_at(line, column) })
  }

  readings
}

fn temperature_at(line: Line, position: Size) -> Temperature {
  cell = line.cell(position)
  temperature_in(cell) else fail Problem.bad_temperature(line.number, cell)
}
