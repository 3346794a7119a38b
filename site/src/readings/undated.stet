// Finds a blank line that may be a day with no date and no reading. Passing over one would put
// every later day a row early.
import ./cells { Line, is_gap, temperature_in }
import ./dates { is_slashed }
import ./named_dates { is_weekday }
import ./roles { roles_of }
import ./sheet { Sheet }

// Where nothing says which day a line is about, a blank one may be a spreadsheet's empty cell.
// Returns its number. `column` is none until one is chosen.
pub fn blank_day(sheet: Sheet, column: Size?) -> Int? {
  if not sheet.dates.is_empty() or sheet.is_plain_list() { return none }
  line = try blank_line(sheet.lines)
  if sheet.lines.all(has_label) or has_days_beside(sheet, column) { none } else { line }
}

// Another column is titled as part of a date, or counts the days.
fn has_days_beside(sheet: Sheet, column: Size?) -> Bool {
  if sheet.positions().size < sheet.width() { return true }
  offered = sheet.columns().map(other => other.position)
  for at, role in roles_of(offered, sheet.lines, sheet.dates) {
    is_count = role is :day_numbers | :months_and_days | :count_after_date
    if is_count and offered[at] != column and not sheet.titles.vouch_for(offered[at]) {
      return true
    }
  }

  false
}

// The first blank line between two others.
fn blank_line(lines: [Line]) -> Int? {
  for at in 1..lines.size {
    if lines[at].number > lines[at - 1].number + 1 { return lines[at - 1].number + 1 }
  }

  none
}

// It starts with something other than a reading, or has a weekday or a 1/9.
fn has_label(line: Line) -> Bool {
  lead = line.cell(0)
  not is_gap(lead) and temperature_in(lead) is none
    or line.cells.any(cell => is_weekday(cell) or is_slashed(cell))
}
