// Settles, from the whole paste, what one line can't say about its date.
import ./calendar { new_years_between, on_calendar }
import ./cells { Line, is_number }
import ./dates {
  Order, WrittenDate, date_in, likelier_order, looks_like_date, run_together, slashed_date,
}
import ./headings { is_slashed_heading }
import ./named_dates { NamedDate, named_date_in, with_century }
import ./titles { Titles, titles_month_alone }
import ./year { longest_gap }

// Once a line has a date, they all need one. But other languages share some of the months' names,
// so a log with "30 Apr" and "1 Mai" is knitted in order, as long as its days count up.
pub fn are_dated(lines: [Line]) -> Bool {
  if lines.any(line => line.cells.any(looks_like_date)) { return true }
  if lines.any(line => line.named_date is not none and line.starts_slashed()) { return true }
  dates = lines.filter_map(line => line.named_date)
  if dates.size == lines.size { return not lines.is_empty() }
  dates.any(date => date.is_alone)
    and not counts_days(
      lines.map(line => numbers_in_label(line).first_where(number => number <= 31))
    )
}

const not_digits = ascii_set_where(c => not c.is_digit())

fn numbers_in_label(line: Line) -> List<Int> {
  label = line.cells[..line.width() - 1].join(" ")
  label.split_in(not_digits).filter_map(part => part.to_int())
}

// Corrects the lines' dates, if the number that was found beside each month isn't its day.
pub fn settle_days(edit lines: List<Line>) {
  if has_months_without_days(lines) {
    for edit line in lines { line.named_date = none }
  } else if has_row_numbers(lines) {
    for edit line in lines {
      if line.named_date is not none {
        line.named_date = named_date_in(line.cells, order: :month_first)
      }
    }
  }
}

// A 1/9 that starts a line is a date if a reading follows it. Then the others are too, since their
// readings may only be missing.
pub fn find_slashed_dates(edit lines: List<Line>) {
  first = lines.find_where(line => {
    line.starts_slashed() and line.has_number() and line.has_temperature()
  }) else return

  last_heading =
    lines[..first].find_last_where(line => line.starts_slashed() and is_slashed_heading(line))
  start = last_heading.map(at => at + 1) else 0
  order = order_of(lines[start..])
  for edit line in lines[start..] {
    if line.starts_slashed() and slashed_date(line.cells[0], order) is some(written) {
      line.named_date = NamedDate { written, start: 0, end: 1, is_alone: true }
    }
  }
}

fn order_of(lines: [Line]) -> Order {
  likelier_order(lines.filter_map(line => {
    if line.starts_slashed() { line.cells[0] } else { line.cells.first_where(looks_like_date) }
  }))
}

// In "1 Jan 31" and "2 Feb 1" the first numbers count up, but it's the second that follow the
// calendar.
fn has_row_numbers(lines: [Line]) -> Bool {
  dated = lines.filter(line => line.named_date is not none)
  counts_days(dated.map(line => numbers_in_label(line).first()))
    and not are_daily(dated.map(line => line.named_date?.written))
    and are_daily(dated.map(line => named_date_in(line.cells, order: :month_first)?.written))
}

pub fn are_daily(written: [WrittenDate?]) -> Bool {
  dates = on_calendar(written)
  for at in 1..dates.size {
    if dates[at] is none or dates[at] != dates[at - 1]?.plus_days(1) { return false }
  }

  true
}

// "Jan 29" is a month and a reading if it's in a list with "Jan 34", or if a column is titled Month
// and none has the days.
fn has_months_without_days(lines: [Line]) -> Bool {
  start = lines.find_where(line => line.named_date is not none) else return false
  if start > 0 and titles_month_alone(lines[start - 1]) { return true }
  lines.all(line => line.named_date is none or line.named_date?.span() == line.cells.size)
    and (lines.any(line => line.has_number()) or not lines[start].is_spaced)
}

// Makes every line's date end in the same cell as the first's, with any year that stands apart.
pub fn line_up(edit lines: List<Line>, headings: [Line]) {
  (_, end) = lines[0].date_cells() else return
  for edit line in lines { line.end_date_at(end) }
  if not has_years_at(end, lines, Titles(headings, lines)) { return }
  for edit line in lines {
    year = line.cell(end).to_int().map(with_century)
    if edit line.named_date is some(date) {
      date.written.year = year
      date.end += 1
    }
  }
}

// The 25 of "9 Jan 25 34" is a year if no title is left for it.
fn has_years_at(position: Size, lines: [Line], titles: Titles) -> Bool {
  is_spare = lines.size > 1
    and titles.is_date_part(0)
    and titles.size() + 1 == lines[0].width()
    and is_number(lines[0].cell(titles.size()))
  (is_spare or titles.at(position).equals_no_case_ascii("year")) and could_be_years(position, lines)
}

// The dates have no years, and this column has two digits that only change at New Year.
pub fn could_be_years(position: Size, lines: [Line]) -> Bool {
  first = lines[0].named_date?.written else return false
  for line in lines {
    date = line.named_date?.written else return false
    year = line.cell(position).parse_digits(10) else return false
    if date.year is not none or line.cell(position).size != 2 { return false }
    if lines[0].cell(position).to_int() != year - new_years_between(first, date) { return false }
  }

  true
}

pub fn dates_in_cells(lines: [Line]) -> List<WrittenDate?> {
  order = order_of(lines)
  lines.map(line => {
    line.named_date?.written else date_in(line.cells.first_where(looks_like_date) else "", order)
  })
}

pub fn dates_in_columns(lines: [Line], titles: Titles) -> List<WrittenDate?> {
  dates = lines.map(line => titles.date_of(line))
  if dates.all(date => date is none) { return dates_run_together(lines) }

  // A month may be written just once, above its days.
  is_in_order = dates.has(none) and counts_days(lines.map(line => titles.number_under("day", line)))
  if is_in_order { [] } else { dates }
}

// A station's number may look like 19031008 too, but stays the same while the lines change.
fn dates_run_together(lines: [Line]) -> List<WrittenDate?> {
  first = lines.first() else return []
  last = lines[lines.size - 1]
  for position, cell in first.cells {
    if run_together(cell) is not none
        and (last.cell(position) != cell or last.cells == first.cells) {
      return lines.map(line => run_together(line.cell(position)))
    }
  }

  []
}

// Each number is the next day, or a day not long after if there may be gaps.
pub fn counts_days(numbers: [Int?], has_gaps: Bool = false) -> Bool {
  for at in 1..numbers.size {
    (some(before), some(day)) = (numbers[at - 1], numbers[at]) else return false
    if min(before, day) < 1 { return false }
    is_next = day - 1 == before or (day == 1 and before >= 28)
    is_soon = max(before, day) <= 31 and (day - before).floor_mod(31) <= longest_gap + 1
    if not is_next and not (has_gaps and is_soon) { return false }
  }

  numbers.size > 1
}
