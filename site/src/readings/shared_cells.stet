// Frees the readings that share a cell with their date, as the 34 does in "Jan 1 34, 20".
import ./asides { goes_with_date }
import ./cells { Line, is_gap, is_number, is_unit, starts_like_number, words_of }
import ./dates { WrittenDate }
import ./headings { is_heading_with_date }
import ./named_dates { with_century }
import ./words { by_words, date_words, first_reading }

// What's in a cell that has more than its date.
data Shared {
  cell: Size,
  date: Text,
  readings: List<Text>,
  notes: List<Text>,
  // The date that it would be, if its one reading could be its year.
  with_year: WrittenDate?,
}

// Returns whether any line was divided afresh.
pub fn free_readings(edit lines: List<Line>) -> Bool {
  top = lines.find_where(line => line.has_number()) else lines.size
  var found = List.filled_by(lines.size, at => shared_cell(lines[at], may_be_heading: at < top))
  are_years = found.all(shared => shared is none or shared?.with_year is not none)
    and change_at_new_year(found.filter_map(shared => shared?.with_year))
  respaced = respace_notes(edit lines, top)
  for at in respaced { found[at] = none }
  first = found.find_where(shared => shared is not none) else return not respaced.is_empty()
  if are_years {
    join_bare_years(edit lines, found.filter_map(shared => shared?.with_year))
    return not respaced.is_empty()
  }

  for at, shared in found {
    Shared { cell, date, readings, notes, .. } = shared else continue
    if at == first { make_room_in_titles(edit lines, first, cell, readings.size) }
    var cells: List<Text> = lines[at].cells[..cell]
    cells.push(date)
    lines[at] = Line(lines[at].number, cells + readings + lines[at].cells[cell + 1..] + notes)
  }

  true
}

// In a log that spaces divide, a comma after the reading is only part of a note. The first line is
// left as it is, since it sets where the columns are. Returns the places of those that changed.
fn respace_notes(edit lines: List<Line>, top: Size) -> List<Size> {
  if lines.all(line => line.is_spaced) or not lines.any(line => line.is_spaced) { return [] }
  days = lines.filter(line => line.has_number() and date_words(line) is not none)
  if days.is_empty() or 2 * days.count(line => line.is_spaced) < days.size { return [] }
  var changed = List<Size>()
  for at in top + 1..lines.size {
    if date_words(lines[at]) is none or lines[at].is_spaced { continue }
    again = by_words(lines[at])
    if date_words(again) is none { continue }
    word = first_reading(again) else continue
    cells = lines[at].cells
    has_own_cell = cells.any(cell => is_number(cell) and words_of(cell)[0] == again.cells[word])

    // In "Jan 2 26, 35", the 26 may be a year.
    may_be_year = shared_cell(lines[at], may_be_heading: false) is some(shared)
      and shared.with_year is not none
      and shared.notes.is_empty()
      and cells[shared.cell + 1..].any(cell => not cell.is_empty() and is_reading(cell))
    if has_own_cell or may_be_year { continue }
    lines[at] = again
    changed.push(at)
  }

  changed
}

fn shared_cell(line: Line, may_be_heading: Bool) -> Shared? {
  if line.is_spaced { return none }
  (cell, date_size) = try date_words(line)
  words = words_of(line.cells[cell]).map(word => "{word.trim_suffix(",")}")
  var start = date_size
  while goes_with_date(words, start) { start += 1 }

  var readings = List<Text>(), end = start
  while words.get(end) is some(word) and is_reading(word) and not goes_with_date(words, end) {
    size = if is_unit(words.get(end + 1) else "") { 2 } else { 1 }
    readings.push(words[end..end + size].join(" "))
    end += size
  }

  if readings.is_empty() or may_be_heading and is_heading_with_date(words, date_size, end) {
    return none
  }

  Shared {
    cell,
    date: words_of(line.cells[cell])[..start].join(" "),
    readings,
    notes: words[end..],
    with_year: if readings is [digits] { with_year(line, digits) } else { none },
  }
}

fn is_reading(word: Str) -> Bool { starts_like_number(word) or is_number(word) or is_gap(word) }

fn with_year(line: Line, digits: Str) -> WrittenDate? {
  date = try line.named_date
  if digits.size != 2 or date.has_own_year { return none }
  WrittenDate { ..date.written, year: with_century(try digits.parse_digits(10)) }
}

// Put in order, the dates only go from one year to another over New Year, and not over a summer.
fn change_at_new_year(dates: [WrittenDate]) -> Bool {
  months = dates.map(date => (date.year else 0, date.month)).sorted()
  for at in 1..months.size {
    ((year, month), (next_year, next_month)) = (months[at - 1], months[at])
    if next_year != year and (next_year - year) * 12 + next_month - month > 6 { return false }
  }

  true
}

// Among lines such as "9 Jan 25, 34", the line "10 Jan 25" is a day with no reading.
fn join_bare_years(edit lines: List<Line>, dates: [WrittenDate]) {
  for edit line in lines {
    end = line.named_date?.end else continue
    if not line.is_spaced or line.cells.size != end + 1 { continue }
    date = with_year(line, line.cells[end]) else continue
    if change_at_new_year([dates[0], date]) or change_at_new_year([dates[dates.size - 1], date]) {
      line = Line(line.number, [line.cells.join(" ")])
    }
  }
}

// A heading that's divided as the line below it was has to gain the same cells, or else High would
// stand above the low.
fn make_room_in_titles(edit lines: List<Line>, below: Size, cell: Size, count: Size) {
  (width, last_number) = (lines[below].width(), lines[below].cells.find_last_where(is_number))
  for edit heading in lines[..below] {
    if heading.is_spaced or heading.has_number() or heading.date_cells() is not none { continue }
    words = words_of(heading.cells.get(cell) else continue)
    var titles: List<Text> = [heading.cells[cell]]
    if words.size > count and heading.width() == width {
      titles = [words[..words.size - count].join(" ")]
      titles.extend(words[words.size - count..])
    } else if last_number == heading.width() - 1 {
      titles.grow_by(count, "")
    }

    heading.cells = heading.cells[..cell] + titles + heading.cells[cell + 1..]
  }
}
