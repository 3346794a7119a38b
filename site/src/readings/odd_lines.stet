// Finds a line whose reading is still hidden among other words, once those that can be are freed.
import ./cells { Line, is_gap, is_number, starts_like_number, words_of }
import ./dated_lines { are_daily }
import ./median { median }
import ./named_dates { has_month, is_weekday }
import ./words { by_words, date_end, date_words, first_reading, first_temperature }

// Returns the line's number. The headings end at `start`.
pub fn hidden_reading(lines: [Line], start: Size) -> Int? {
  top = start + (try lines[start..].find_where(line => line.has_number()))
  hidden_above(lines[..top], by_words(lines[top])) else hidden_by_date(lines[top..])
}

// The highest of the days that stand right above the first line with a number of its own.
fn hidden_above(above: [Line], below: Line) -> Int? {
  var found: Int? = none
  for line in reverse above {
    is_bare_date = line.cells.size == 1 and line.named_date is not none
    if is_bare_date { continue }
    if line.has_number() or not is_like_day_below(by_words(line), below) { break }
    found = line.number
  }

  found
}

// It begins as the line below does, and has a reading in the same place or else the date before.
fn is_like_day_below(line: Line, below: Line) -> Bool {
  reading = first_reading(line) else return false
  (date, next_date) = (line.cells[..date_end(line)], below.cells[..date_end(below)])
  if date.is_empty() != next_date.is_empty() or not date.is_empty() and date == next_date {
    return false
  }

  if not are_alike(line.cells[0], below.cells[0]) { return false }
  if line.starts_slashed() and below.starts_slashed() { return true }

  lead = line.cells[date.size..reading]
  next_lead = below.cells[next_date.size..first_reading(below) else next_date.size]
  is_day_before =
    not date.is_empty() and are_daily([line.named_date?.written, below.named_date?.written])

  // "Jan 1 - 7, Boston" is likelier to be a heading.
  is_range = lead.has("-") and line.cells[reading].to_int() is some(1..=31)
  is_day_before or lead.size == next_lead.size and not is_range
}

fn are_alike(word: Str, other: Str) -> Bool {
  word == other or is_dates_word(word) and is_dates_word(other)
}

fn is_dates_word(word: Str) -> Bool {
  starts_like_number(word) or has_month(word) or is_weekday(word)
}

// If most lines have no number in their date's cell, one there can only be a year, and only on a
// line that's divided as they are, and has all its readings without it.
fn hidden_by_date(lines: [Line]) -> Int? {
  odd = lines.filter(line => line.width() > 1 and has_number_by_date(line))
  if odd.is_empty() { return none }
  plain = lines.filter(line => line.has_number() and not has_number_by_date(line))
  if odd.size > plain.size { return none }
  are_spaced = 2 * plain.count(line => line.is_spaced) > plain.size
  usual = median(plain.map(count_readings))
  odd.first_where(line => are_spaced or count_readings(line) < usual)?.number
}

fn has_number_by_date(line: Line) -> Bool {
  if line.is_spaced { return false }
  (cell, size) = date_words(line) else return false
  first_temperature(words_of(line.cells[cell]), size) is not none
}

fn count_readings(line: Line) -> Size {
  cells = line.cells[date_end(line)..]
  cells.count(cell => is_number(cell) or is_gap(cell) and not cell.is_empty())
}
