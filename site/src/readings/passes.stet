// Lays a paste out. Each pass relies on those above it, so their order matters.
import ./alignment { Alignment }
import ./cells { Line, split_lines }
import ./dated_lines
import ./headings { count_headings, day_with_no_reading }
import ./odd_lines { buried_reading }
import ./problem { Problem }
import ./shared_cells { free_readings }
import ./sheet { Sheet }
import ./titles { Titles, titles_grid_of_months }

// Each column is compared with every line and every title, so this limits how long a paste takes.
const largest_table = 1_000_000

pub fn lay_out(text: Str) -> Sheet {
  // 1. Split the lines into cells, and find the dates that have a month's name.
  var lines = split_lines(text)
  dated_lines.settle_days(edit lines)

  // 2. Give each reading its own cell. The lines that change get their dates found afresh.
  if free_readings(edit lines) { dated_lines.settle_days(edit lines) }
  widest = lines.map(line => line.cells.size).max() else fail Problem.no_readings
  if widest * max(widest, lines.size) > largest_table { fail Problem.too_large }

  // 3. Find the dates such as 1/9, which only count as dates before a reading.
  dated_lines.find_slashed_dates(edit lines)

  // 4. Part the headings from the days.
  start = count_headings(lines)
  headings = lines[..start]
  var days: List<Line> = lines[start..]
  if titles_grid_of_months(headings, days) { fail Problem.grid_of_months }
  if buried_reading(lines, start) is some(line) { fail Problem.odd_line(line) }

  // 5. End every date in the same cell, and then put the titles above their columns.
  has_dates = dated_lines.are_dated(days)
  if has_dates { dated_lines.line_up(edit days, headings) }
  titles = Titles(headings, days)

  // 6. Read each line's date, which may be in columns that only the titles show.
  dates = if has_dates {
    dated_lines.dates_in_cells(days)
  } else {
    dated_lines.dates_in_columns(days, titles)
  }

  if dates.is_empty() and day_with_no_reading(headings, days) is some(problem) { fail problem }

  // 7. Find where a line's cells may have moved out of their columns.
  alignment = Alignment(days, titles, not dates.is_empty())
  Sheet { headings, titles, lines: days, dates, alignment }
}
