// Lays a paste out. Each pass relies on those above it, so their order matters.
import ./alignment { Alignment }
import ./cells { Line, split_lines }
import ./dated_lines
import ./headings { count_headings }
import ./refusals
import ./shared_cells { free_readings }
import ./sheet { Sheet }
import ./titles { Titles }

pub fn lay_out(text: Str) -> Sheet {
  // 1. Split the lines into cells, and find the dates that have a month's name.
  var lines = split_lines(text)
  dated_lines.settle_days(edit lines)

  // 2. Give each reading its own cell. The lines that change get their dates found afresh.
  if free_readings(edit lines) { dated_lines.settle_days(edit lines) }
  refusals.check_size(lines)

  // 3. Find the dates such as 1/9, which only count as dates before a reading.
  dated_lines.find_slashed_dates(edit lines)

  // 4. Part the headings from the days.
  start = count_headings(lines)
  refusals.check_layout(lines, start)
  headings = lines[..start]
  var days: List<Line> = lines[start..]

  // 5. End every date in the same cell, and then put the titles above their columns.
  has_dates = dated_lines.are_dated(days)
  if has_dates { dated_lines.line_up(edit days, headings) }
  titles = Titles(headings, days)

  // 6. Read each line's date, which may be in columns that only the titles show.
  dates = if has_dates {
    dated_lines.dates_in_cells(days)
  } else {
    dated_lines.dates_in_columns(days, titles)
  }

  if dates.is_empty() { refusals.check_first_day(headings, days) }

  // 7. Find where a line's cells may have moved out of their columns.
  alignment = Alignment(days, titles, not dates.is_empty())
  Sheet { headings, titles, lines: days, dates, alignment }
}
