// Finds a line whose reading is still buried among other words, once those that can be are freed.
import ./cells { Line, is_gap, is_number, words_of }
import ./headings { day_with_buried_reading }
import ./median { median }
import ./words { date_end, date_words, first_temperature }

// Returns the line's number. The headings end at `start`.
pub fn buried_reading(lines: [Line], start: Size) -> Int? {
  top = start + (try lines[start..].find_where(line => line.has_number()))
  day_with_buried_reading(lines[..top], lines[top]) else buried_by_date(lines[top..])
}

// If most lines have no number in their date's cell, one there can only be a year, and only on a
// line that's divided as they are, and has all its readings without it.
fn buried_by_date(lines: [Line]) -> Int? {
  odd = lines.filter(line => line.width() > 1 and has_number_by_date(line))
  if odd.is_empty() { return none }
  plain = lines.filter(line => line.has_number() and not has_number_by_date(line))
  if odd.size > plain.size { return none }
  are_spaced = 2 * plain.count(line => line.is_spaced) > plain.size
  usual = median(plain.map(count_readings))
  odd.first_where(line => are_spaced or count_readings(line) < usual)?.number
}

fn has_number_by_date(line: Line) -> Bool {
  if line.is_spaced { return false }
  (cell, size) = date_words(line) else return false
  first_temperature(words_of(line.cells[cell]), size) is not none
}

fn count_readings(line: Line) -> Size {
  cells = line.cells[date_end(line)..]
  cells.count(cell => is_number(cell) or is_gap(cell) and not cell.is_empty())
}
