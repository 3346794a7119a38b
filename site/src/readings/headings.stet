// Tells the headings at the top of a paste from its days.
//
// Only `count_headings` says where the headings end, and it goes by dates and numbers. The other
// questions here stand on either side of it, and are in the order in which they're asked.
// - Before it, `is_heading_with_date` and `is_slashed_heading` keep the earlier passes from giving
//   a heading a reading or a date, which would make it count as a day.
// - After it, `day_with_buried_reading` and `day_with_no_reading` look for a day that shows no
//   number, and so was passed over. They get the paste refused, and never change the count.
import ./asides { ends_in_am_or_pm }
import ./cells {
  Line, is_gap, is_number, is_unreadable, starts_like_number, temperature_in, words_of,
}
import ./dated_lines { are_daily }
import ./dates { Order, looks_like_date, slashed_date }
import ./named_dates { has_month, is_weekday }
import ./titles { Titles, names_date, names_temperature }
import ./words { by_words, date_end, first_reading }

// A heading may be "Jan 1 - 7, Boston", or "Since Jan 1 7 stations, Boston". These are the words of
// the date's cell, with where the date ends among them, and where the numbers after it do.
pub fn is_heading_with_date(words: [Text], end_of_date: Size, end_of_numbers: Size) -> Bool {
  words.has("-") and words.size > end_of_date + 1 or end_of_numbers < words.size
}

// A heading may begin with a slash too, as in "2024/25" or "1/9 to 1/31".
pub fn is_slashed_heading(line: Line) -> Bool {
  next: Text = if line.is_spaced { line.cell(1) } else { words_of(line.cell(0)).get(1) else "" }
  is_real = Order.all.any(order => slashed_date(line.cell(0), order)?.in_leap_year() is not none)
  not (is_real and (is_gap(next) or starts_like_number(next) or is_weekday(next)))
}

// The headings end at the first date in numbers, or else at the first number, unless the lines just
// above that are days too.
pub fn count_headings(lines: [Line]) -> Size {
  var start = lines.find_where(line => line.cells.any(looks_like_date))
    else lines.find_where(line => line.has_number())
    else lines.find_last_where(line => line.named_date is not none)
    else return 0
  (column, _) = lines[start].date_cells() else return start
  while start > 0 and is_a_day(lines[start - 1], column) { start -= 1 }
  start
}

// A heading may mention a number, or a date such as Jan 9. A day has a reading after a number or a
// date, or else has its date in the dates' column.
fn is_a_day(line: Line, date_column: Size) -> Bool {
  date = line.named_date else return starts_like_number(line.cell(0)) and line.has_temperature()
  date.is_alone and (is_number(line.cell(date.end)) or date.start == date_column)
}

// The highest of the days that stand right above the first line with a number of its own, as
// "Jan 1 34 snow, windy" may. Returns the line's number.
pub fn day_with_buried_reading(above: [Line], first: Line) -> Int? {
  below = by_words(first)
  var found: Int? = none
  for line in reverse above {
    is_bare_date = line.cells.size == 1 and line.named_date is not none
    if is_bare_date { continue }
    if line.has_number() or not is_like_day_below(by_words(line), below) { break }
    found = line.number
  }

  found
}

// It begins as the line below does, and has a reading in the same place or else the date before.
fn is_like_day_below(line: Line, below: Line) -> Bool {
  reading = first_reading(line) else return false
  (date, next_date) = (line.cells[..date_end(line)], below.cells[..date_end(below)])
  if date.is_empty() != next_date.is_empty() or not date.is_empty() and date == next_date {
    return false
  }

  if not are_alike(line.cells[0], below.cells[0]) { return false }
  if line.starts_slashed() and below.starts_slashed() { return true }

  lead = line.cells[date.size..reading]
  next_lead = below.cells[next_date.size..first_reading(below) else next_date.size]
  is_day_before =
    not date.is_empty() and are_daily([line.named_date?.written, below.named_date?.written])

  // "Jan 1 - 7, Boston" is likelier to be a heading.
  is_range = lead.has("-") and line.cells[reading].to_int() is some(1..=31)
  is_day_before or lead.size == next_lead.size and not is_range
}

fn are_alike(word: Str, other: Str) -> Bool {
  word == other or is_dates_word(word) and is_dates_word(other)
}

fn is_dates_word(word: Str) -> Bool {
  starts_like_number(word) or has_month(word) or is_weekday(word)
}

// The highest of the days that stand right above the first reading, where there are no dates.
// Returns the line's number, and what it has in place of a reading.
pub fn day_with_no_reading(headings: [Line], readings: [Line]) -> (Int, Text)? {
  first = try readings.first()
  places = List.filled_by(first.cells.size, at => Size(at)).filter(at => first.has_number_at(at))
  var found: (Int, Text)? = none
  for place, line in reverse headings {
    cells = places.map(at => line.cell(at))
    is_like_a_day = line.width() <= first.cells.size
      and line.named_date is none
      and not names_date(line.cell(0))
      and cells.all(cell => is_gap(cell) or is_garbled(cell))
    if not is_like_a_day { break }
    if cells.first_where(cell => not cell.is_empty()) is some(cell) {
      found = (line.number, cell)
    } else if is_blank_day(line, headings[..place], first) {
      found = (line.number, "")
    } else {
      break
    }
  }

  found
}

const past_a_number = ascii_set_where(c => c is not '0'..='9' | '-' | '.')

// It begins with a temperature, as 34deg does, and isn't a title such as 7am or 2m_temp.
fn is_garbled(cell: Str) -> Bool {
  end = cell.bytes.find_in(past_a_number) else cell.size
  is_unreadable(cell)
    and temperature_in(cell.first_bytes(end)) is not none
    and not ends_in_am_or_pm(cell)
    and not names_temperature(cell)
}

// A heading has blanks above the readings too, so it takes a weekday or the titles to show a day.
fn is_blank_day(line: Line, above: [Line], first: Line) -> Bool {
  is_weekday(line.cell(0)) and is_weekday(first.cell(0))
    or above.last() is some(titles) and not line.is_spaced and Titles([titles], [first]).is_table
}
