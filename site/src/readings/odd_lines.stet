// Finds a line that isn't laid out like the others, and gives its number. What can be told depends
// on how much is known, so there are three ways, in the order in which they're tried.
import ./cells { Line, is_gap, is_number, words_of }
import ./columns { contenders }
import ./headings { day_with_buried_reading }
import ./median { median }
import ./sheet { Sheet }
import ./words { date_end, date_words, first_temperature }

// Before there are columns: its reading is still buried among other words, once those that can be
// are freed. The headings end at `start`.
pub fn buried_reading(lines: [Line], start: Size) -> Int? {
  top = start + (try lines[start..].find_where(line => line.has_number()))
  day_with_buried_reading(lines[..top], lines[top]) else buried_by_date(lines[top..])
}

// While there's no column to read: its cells have slipped in every column that's likely.
pub fn slipped_in_every_column(sheet: Sheet) -> Int? {
  if sheet.alignment.slips.is_empty() { return none }
  first_to_slip(sheet, contenders(sheet).first() else 0)?.number
}

// Once there's a column: its cells have slipped, and it would pass for a day. A missing date, or a
// cell that can't be read, is refused later with a message that says more.
pub fn slipped_in_column(sheet: Sheet, column: Size) -> Int? {
  if sheet.is_plain_list() or sheet.dates.has(none) { return none }
  line = try first_to_slip(sheet, column)
  if is_gap(line.cell(column)) or line.has_number_at(column) { line.number } else { none }
}

fn first_to_slip(sheet: Sheet, column: Size) -> read Line? {
  slip = try sheet.alignment.slips.first_where(slip => slip.from <= column)
  sheet.lines[slip.at]
}

// If most lines have no number in their date's cell, one there can only be a year, and only on a
// line that's divided as they are, and has all its readings without it.
fn buried_by_date(lines: [Line]) -> Int? {
  odd = lines.filter(line => line.width() > 1 and has_number_by_date(line))
  if odd.is_empty() { return none }
  plain = lines.filter(line => line.has_number() and not has_number_by_date(line))
  if odd.size > plain.size { return none }
  are_spaced = 2 * plain.count(line => line.is_spaced) > plain.size
  usual = median(plain.map(count_readings))
  odd.first_where(line => are_spaced or count_readings(line) < usual)?.number
}

fn has_number_by_date(line: Line) -> Bool {
  if line.is_spaced { return false }
  (cell, size) = date_words(line) else return false
  first_temperature(words_of(line.cells[cell]), size) is not none
}

fn count_readings(line: Line) -> Size {
  cells = line.cells[date_end(line)..]
  cells.count(cell => is_number(cell) or is_gap(cell) and not cell.is_empty())
}
