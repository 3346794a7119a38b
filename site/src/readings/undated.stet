// Finds the days with no date and no reading, which look like headings or blank lines. Passing over
// one would put every later day a row early.
import ./asides { ends_in_am_or_pm }
import ./cells { Line, is_gap, is_unreadable, temperature_in }
import ./dates { is_slashed }
import ./named_dates { is_weekday }
import ./problem { Problem }
import ./titles { Titles, names_date, names_temperature }

// Refuses the highest of the days that stand right above the first reading.
pub fn missing_first_day(headings: [Line], readings: [Line]) -> Problem? {
  first = try readings.first()
  places = List.filled_by(first.cells.size, at => Size(at)).filter(at => first.has_number_at(at))
  var found: Problem? = none
  for place, line in reverse headings {
    cells = places.map(at => line.cell(at))
    is_like_a_day = line.width() <= first.cells.size
      and line.named_date is none
      and not names_date(line.cell(0))
      and cells.all(cell => is_gap(cell) or is_garbled(cell))
    if not is_like_a_day { break }
    if cells.first_where(cell => not cell.is_empty()) is some(cell) {
      found = :bad_temperature(line.number, cell)
    } else if is_blank_day(line, headings[..place], first) {
      found = :bad_temperature(line.number, "")
    } else {
      break
    }
  }

  found
}

const past_a_number = ascii_set_where(c => c is not '0'..='9' | '-' | '.')

// It begins with a temperature, as 34deg does, and isn't a title such as 7am or 2m_temp.
fn is_garbled(cell: Str) -> Bool {
  end = cell.bytes.find_in(past_a_number) else cell.size
  is_unreadable(cell)
    and temperature_in(cell.first_bytes(end)) is not none
    and not ends_in_am_or_pm(cell)
    and not names_temperature(cell)
}

// A heading has blanks above the readings too, so it takes a weekday or the titles to show a day.
fn is_blank_day(line: Line, above: [Line], first: Line) -> Bool {
  is_weekday(line.cell(0)) and is_weekday(first.cell(0))
    or above.last() is some(titles) and not line.is_spaced and Titles([titles], [first]).is_table
}

// The first blank line between two others.
pub fn blank_line(lines: [Line]) -> Int? {
  for at in 1..lines.size {
    if lines[at].number > lines[at - 1].number + 1 { return lines[at - 1].number + 1 }
  }

  none
}

// It starts with something other than a reading, or has a weekday or a 1/9.
pub fn has_label(line: Line) -> Bool {
  lead = line.cell(0)
  not is_gap(lead) and temperature_in(lead) is none
    or line.cells.any(cell => is_weekday(cell) or is_slashed(cell))
}
