// Reads a year from whatever a knitter pastes: a list of numbers, columns from a spreadsheet, or a
// weather service's CSV.
import time
import ../rules/temperature { Temperature }
import ./alignment { Alignment }
import ./calendar { on_calendar, steps_back, week }
import ./cells {
  Line, Scale, is_gap, is_high_and_low, is_number, is_unit, is_unreadable, starts_like_number,
  split_lines, temperature_in,
}
import ./dated_lines
import ./dates { WrittenDate, looks_like_date, run_together }
import ./ends { begins_and_ends_in, from_listed, has_fair_ends }
import ./headings { count_headings, day_with_no_reading }
import ./named_dates { has_month }
import ./odd_lines { buried_reading }
import ./problem { Problem }
import ./roles { roles_of, whole_numbers }
import ./shared_cells { free_readings }
import ./titles { Titles, titles_grid_of_months }
import ./undated { blank_line, has_label }
import ./year { Reading, Year, has_straight_gaps, longest_year }

pub data Column { key position: Size, title: Text, first_reading: Text }

pub type Pasted {
  // The lines above the first reading.
  pub readonly headings: List<Line>,
  titles: Titles,
  lines: List<Line>,
  // Each line's date. It's empty if the lines are knitted in the order given.
  dates: List<WrittenDate?>,
  alignment: Alignment = Alignment {},
  // Why it isn't a year, whichever column is read. Then there are no lines.
  refusal: Problem? = none,
}

// Each column is compared with every line and every title, so this limits how long a paste takes.
const largest_table = 1_000_000

pub fn Pasted.new(text: Str) -> Pasted {
  var lines = split_lines(text)
  dated_lines.settle_days(edit lines)

  // The lines that change get their dates found afresh.
  if free_readings(edit lines) { dated_lines.settle_days(edit lines) }
  widest = lines.map(line => line.cells.size).max() else 0
  if widest * max(widest, lines.size) > largest_table { return refused(:too_large) }

  dated_lines.find_slashed_dates(edit lines)
  start = count_headings(lines)
  var readings: List<Line> = lines[start..]
  if titles_grid_of_months(lines[..start], readings) { return refused(:grid_of_months) }
  if buried_reading(lines, start) is some(line) { return refused(:odd_line(line)) }
  has_dates = dated_lines.are_dated(readings)
  if has_dates { dated_lines.line_up(edit readings, lines[..start]) }
  titles = Titles(lines[..start], readings)
  dates = if has_dates {
    dated_lines.dates_in_cells(readings)
  } else {
    dated_lines.dates_in_columns(readings, titles)
  }

  if dates.is_empty() and day_with_no_reading(lines[..start], readings) is some(problem) {
    return refused(problem)
  }

  alignment = Alignment(readings, titles, not dates.is_empty())
  Pasted { headings: lines[..start], titles, lines: readings, dates, alignment }
}

fn refused(problem: Problem) -> Pasted {
  Pasted { headings: [], titles: Titles([], []), lines: [], dates: [], refusal: problem }
}

// The columns that might have the temperatures.
pub fn Pasted.columns(self) -> List<Column> {
  @positions().filter_map(position => {
    line = try @lines.first_where(line => line.has_reading_at(position))
    Column {
      position,
      title: if @has_title_at(position) { @title_at(position) } else { "Column {position + 1}" },
      first_reading: line.cell(position),
    }
  })
}

pub fn Pasted.titled_columns(self) -> List<Column> {
  @columns().filter(column => @has_title_at(column.position))
}

// Where the columns are, apart from the date's.
fn Pasted.positions(self) -> List<Size> {
  if @is_plain_list() { return [] }
  List
    .filled_by(@width(), position => Size(position))
    .filter(position => not @is_date_part(position))
}

// It's empty if the column has none, or if there are too few to tell which is whose.
pub fn Pasted.title_at(self, position: Size) -> Text {
  if @alignment.overruns_titles { "" } else { @titles.at(position) }
}

// A title that may be above the wrong column doesn't count.
pub fn Pasted.has_title_at(self, position: Size) -> Bool {
  @titles.are_lined_up and not @title_at(position).is_empty()
}

// The first line may stop short, if its day has no reading. Then a column counts if half of the
// lines with readings reach it.
fn Pasted.width(self) -> Size {
  cells = @lines[0].cells.size
  if @titles.is_table { return max(cells, @titles.size()) }
  if @dates.is_empty() { return cells }
  least = if @could_be_years(cells - 1) { cells + 1 } else { cells }
  widths = @lines.filter_map(line => (try line.cells.find_last_where(is_number)) + 1)
  reached = widths.filter(width => width >= least and not @is_date_part(width - 1)).sorted()
  reached.get(reached.size / 2) else least
}

fn Pasted.is_date_part(self, position: Size) -> Bool {
  first = @lines[0]
  if first.named_date is some(date) and date.start <= position < date.end { return true }
  cell = first.cell(position)
  looks_like_date(cell)
    or run_together(cell) is not none
    or first.width() > 1 and @titles.is_date_part(position)
}

// The column to read. It's none if the knitter has to pick one.
pub fn Pasted.column(self, chosen: Size?) -> Size? {
  // A column that she didn't choose, and that no trusted title names, has no rival, or else gets
  // the paste refused.
  claim if result is some(position) and not @lines.is_empty() {
    chosen == position
      or (@titles.vouch_for(position) and not @alignment.overruns_titles)
      or (every other in @contenders() { other == position })
      or is_unreadable(@lines[0].cell(position))
  }

  if @lines.is_empty() { return 0 }
  offered = @columns().map(column => column.position)
  if chosen is some(position) and offered.has(position) { return position }

  // With no title for each column, a first column that counts up has the days' numbers, and one
  // that never changes may have the year.
  leading = if @dates.is_empty() { offered.first() else 0 } else { 0 }
  is_numbered = @counts_days(leading)
  measured = offered.filter(position => {
    is_year = @lines.size > 1 and @could_be_years(position)
    @titles.is_table or not (is_year or position == leading and is_numbered)
  })

  if @titles.likeliest(measured) is some(position) {
    return if @alignment.overruns_titles { none } else { position }
  }

  if @unreadable(offered) is some(position) { return position }

  // If the column titled High is empty, the one that's left may be the rain.
  has_others = not offered.is_empty() and @lines.any(line => line.cells.size > 1)
  if has_others and @titles.likeliest(@empty_columns()) is not none { return none }
  match @contenders() {
    [] => @first_after_date()
    [only] => only
    else => none
  }
}

fn Pasted.empty_columns(self) -> List<Size> {
  @positions().filter(position => @lines.all(line => is_gap(line.cell(position))))
}

// The columns that are most like readings, going by their cells alone.
fn Pasted.contenders(self) -> List<Size> {
  // A column of M's shows that the numbers before it are only the days or the year.
  marked = @empty_columns()
    .first_where(position => { @lines.any(line => not line.cell(position).is_empty()) })

  var positions: List<Size> = @columns().map(column => column.position)
  if marked is some(position) { positions.push(position) }
  positions.sort()
  ranks = roles_of(positions, @lines, @dates).map(role => Int(role))
  best = ranks.max()
  var found = List<Size>()
  for at, position in positions {
    if ranks[at] == best { found.push(position) }
  }

  found
}

fn Pasted.could_be_years(self, position: Size) -> Bool {
  @lines[0].named_date?.end == position and dated_lines.could_be_years(position, @lines)
}

fn Pasted.counts_days(self, position: Size, has_gaps: Bool = false) -> Bool {
  dated_lines.counts_days(whole_numbers(position, @lines), has_gaps: has_gaps)
}

// Readings such as 34/20 or 34deg have to be refused, and not passed over for the rain, the day's
// number or the year.
fn Pasted.unreadable(self, positions: [Size]) -> Size? {
  claim if result is some(position) { is_unreadable(@lines[0].cell(position)) }

  first = @lines[0]
  var found = List<Size>()
  for position in 1..first.cells.size {
    if is_unreadable(first.cell(position)) and not @is_date_part(position) { found.push(position) }
  }

  if @titles.is_table and @titles.likeliest(found) is some(titled) { return titled }
  position = try (found.first_where(at => is_high_and_low(first.cell(at))) else found.first())
  is_pair = is_high_and_low(first.cell(position))
  is_first_reading = not first.cells.any(looks_like_date) and positions.all(other => {
    if other > position { return is_pair and first.named_date is not none }
    if is_pair or first.named_date is none {
      @counts_days(other, has_gaps: true)
    } else {
      @could_be_years(other)
    }
  })

  if is_first_reading { position } else { none }
}

fn Pasted.first_after_date(self) -> Size {
  var position = 0
  while @is_date_part(position) { position += 1 }
  position
}

// Each line's reading, unless that's a gap, is in the year on that line's date.
spec fn Pasted.is_kept_by_date(self, year: Year, column: Size) -> Bool {
  dates = on_calendar(@dates)
  every at, line in @lines {
    is_gap(line.cell(column))
      or dates.get(at) is some(some(date))
        and temperature_in(line.cell(column)) is some(temperature)
        and year.has_reading(date, temperature)
  }
}

// A day is marked as an estimate just when no line gives it a reading.
spec fn Pasted.marks_the_gaps(self, year: Year, column: Size) -> Bool {
  dates = on_calendar(@dates)
  year.first_date is some(start) and every day in 0..year.days.size {
    year.estimated.has(day) == every at, line in @lines {
      is_gap(line.cell(column))
        or dates.get(at) is some(some(date)) and time.days_between(start, date) != day
    }
  }
}

// Every line's date has a row, or is among the days that were left off.
spec fn Pasted.loses_no_date(self, year: Year) -> Bool {
  dates = on_calendar(@dates)
  every at in 0..@lines.size {
    dates.get(at) is some(some(date)) and year.accounts_for(date)
  }
}

// Each line is one day.
spec fn Pasted.is_kept_in_order(self, days: [Temperature], column: Size) -> Bool {
  days.size == @lines.size
    and every at, line in @lines { temperature_in(line.cell(column)) == days[at] }
}

pub fn Pasted.year(self, chosen: Size? = none) -> Year {
  claim if succeeds { 1 <= result.days.size <= 366 }
  claim if succeeds and not @dates.is_empty() {
    @column(chosen) is some(column) and @is_kept_by_date(result, column)
  }

  claim if succeeds and not @dates.is_empty() {
    @column(chosen) is some(column) and @marks_the_gaps(result, column)
  }

  claim if succeeds and not @dates.is_empty() {
    @loses_no_date(result)
      and begins_and_ends_in(result, on_calendar(@dates).filter_map(date => date))
  }

  claim if succeeds and not @dates.is_empty() {
    has_straight_gaps(result) and has_fair_ends(result)
  }

  claim if succeeds and @dates.is_empty() and not @is_plain_list() {
    @column(chosen) is some(column) and @is_kept_in_order(result.days, column)
  }

  if @refusal is some(problem) { fail problem }
  column = @column(chosen) else fail @problem_with_any_column() else Problem.no_column
  if @odd_line(column) is some(problem) { fail problem }
  @check_scales(column)
  if not @dates.is_empty() { return @dated_year(column) }
  days = if @is_plain_list() { @every_number() } else { @one_on_each_line(column) }
  if days.is_empty() { fail Problem.no_readings }
  if @blank_day(column) is some(problem) { fail problem }
  if days.size > longest_year { fail Problem.too_many_days(days.size) }
  Year { days }
}

// There's no use in asking for a column if every choice would be refused.
fn Pasted.problem_with_any_column(self) -> Problem? {
  for at, date in on_calendar(@dates) {
    if date is none { return :bad_date(@lines[at].number) }
    if @has_two_days(@lines[at]) { return :second_date(@lines[at].number) }
  }

  first = if @alignment.slips.is_empty() { 0 } else { @contenders().first() else 0 }
  if @alignment.slips.first_where(slip => slip.from <= first) is some(slip) {
    return :odd_line(@lines[slip.at].number)
  }

  @blank_day(none)
}

// A missing date, or a cell that can't be read, is refused later with a message that says more.
fn Pasted.odd_line(self, column: Size) -> Problem? {
  if @is_plain_list() or @dates.has(none) { return none }
  slip = try @alignment.slips.first_where(slip => slip.from <= column)
  line = @lines[slip.at]
  if is_gap(line.cell(column)) or line.has_number_at(column) {
    :odd_line(line.number)
  } else {
    none
  }
}

// Where nothing says which day a line is about, a blank one may be a spreadsheet's empty cell.
fn Pasted.blank_day(self, column: Size?) -> Problem? {
  if not @dates.is_empty() or @is_plain_list() { return none }
  line = try blank_line(@lines)
  if @lines.all(has_label) or @has_days_beside(column) { none } else { :blank_day(line) }
}

// Another column is titled as part of a date, or counts the days.
fn Pasted.has_days_beside(self, column: Size?) -> Bool {
  if @positions().size < @width() { return true }
  offered = @columns().map(other => other.position)
  for at, role in roles_of(offered, @lines, @dates) {
    is_count = role is :day_numbers | :months_and_days | :count_after_date
    if is_count and offered[at] != column and not @titles.vouch_for(offered[at]) { return true }
  }

  false
}

// The bands compare bare numbers, by which 20°C would be colder than 38°F.
fn Pasted.check_scales(self, column: Size) {
  is_list = @is_plain_list()
  var earlier: Scale? = none
  for line in @lines {
    for position in 0..line.cells.size {
      if position != column and not is_list { continue }
      scale = line.scale_at(position) else continue
      if earlier is some(other) and other != scale { fail Problem.second_scale(line.number) }
      earlier = scale
    }
  }
}

// Outside a table, every cell is a reading if the numbers are all on one line, or come a week or
// more to a line. A label such as Jan or "Temps:" makes no table of them, and so is refused.
fn Pasted.is_plain_list(self) -> Bool {
  first = @lines.first() else return true
  if not @dates.is_empty() or @titles.is_table or @titles.has_day_column { return false }

  // A table that's a title or two short is still a table.
  is_nearly_titled = @alignment.overruns_titles and 2 * @titles.size() > first.cells.size
  if is_nearly_titled and @lines.size > 1 { return false }
  lead = first.cell(0)
  if is_number(lead) { return @lines.size == 1 or first.cells.size >= week }
  first.cells.size >= week and (lead.is_empty() or labels_many_days(lead))
}

fn labels_many_days(cell: Str) -> Bool {
  word = cell.cut(' ').0.trim_suffix(":").lower_ascii()
  has_month(word) or word is "week" | "temps" | "temperatures" or word.starts_with("[")
}

fn Pasted.every_number(self) -> List<Temperature> {
  var days = List<Temperature>()
  for line in @lines {
    for position, cell in line.cells {
      // A calendar's first week may begin with blanks.
      if cell.is_empty() and days.is_empty() { continue }
      is_after_last_comma = cell.is_empty() and position == line.cells.size - 1
      is_its_unit = is_unit(cell) and position > 0 and is_number(line.cell(position - 1))
      if not is_after_last_comma and not (line.is_spaced and is_its_unit) {
        days.push(temperature_at(line, position))
      }
    }
  }

  days
}

fn Pasted.one_on_each_line(self, column: Size) -> List<Temperature> {
  claim if succeeds { @is_kept_in_order(result, column) }

  is_numbered = @titles.has_day_column and is_number(@lines[0].cell(0))
  var days = List<Temperature>()
  for line in @lines {
    if line.cells.size != @lines[0].cells.size { fail Problem.uneven(line.number) }

    // A line such as "Average, 37.5" isn't a day.
    label = line.cell(0)
    if is_numbered and not label.is_empty() and not starts_like_number(label) {
      fail Problem.bad_date(line.number)
    }

    days.push(temperature_at(line, column))
  }

  days
}

fn Pasted.dated_year(self, column: Size) -> Year {
  claim if succeeds {
    1 <= result.days.size <= 366 and @is_kept_by_date(result, column)
  }

  claim if succeeds { @marks_the_gaps(result, column) }
  claim if succeeds {
    @loses_no_date(result)
      and begins_and_ends_in(result, on_calendar(@dates).filter_map(date => date))
  }

  claim if succeeds { has_straight_gaps(result) and has_fair_ends(result) }

  is_yearless = @dates.any(date => date is some(WrittenDate { year: none, .. }))
  dates = on_calendar(@dates)
  var readings = List<Reading>()
  for at, line in @lines {
    invariant every done in 0..at { dates.get(done) is some(some(_)) }
    invariant every done in 0..at {
      is_gap(@lines[done].cell(column)) or any reading in readings {
        dates.get(done) == some(some(reading.date))
          and temperature_in(@lines[done].cell(column)) == reading.temperature
      }
    }

    invariant every reading in readings {
      any done in 0..at {
        not is_gap(@lines[done].cell(column)) and dates.get(done) == some(some(reading.date))
      }
    }

    date = dates[at] else fail Problem.bad_date(line.number)
    if is_yearless and at > 0 and dates[at - 1] is some(previous) and steps_back(previous, date) {
      fail Problem.steps_back(line.number)
    }

    if line.belongs_to_second_day(column) or @has_two_days(line) {
      fail Problem.second_date(line.number)
    }

    if is_gap(line.cell(column)) { continue }
    readings.push(Reading { line: line.number, date, temperature: temperature_at(line, column) })
  }

  from_listed(readings, dates.filter_map(date => date)) catch problem {
    fail if is_yearless { Problem.yearless(problem) } else { problem }
  }
}

// A second date under a title of its own, such as "Record set", is only a detail of the first day.
fn Pasted.has_two_days(self, line: Line) -> Bool {
  start = line.second_date() else return false
  not @titles.is_table or @titles.is_date_part(start)
}

fn temperature_at(line: Line, position: Size) -> Temperature {
  cell = line.cell(position)
  temperature_in(cell) else fail Problem.bad_temperature(line.number, cell)
}
