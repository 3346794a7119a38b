// A paste once it's been laid out in headings, lines and columns, and before a column is chosen.
import ./alignment { Alignment }
import ./calendar { week }
import ./cells { Line, is_number }
import ./dated_lines
import ./dates { WrittenDate, looks_like_date, run_together }
import ./named_dates { has_month }
import ./titles { Titles }

pub data Sheet {
  // The lines above the first reading.
  headings: List<Line>,
  titles: Titles,
  lines: List<Line>,
  // Each line's date. It's empty if the lines are knitted in the order given.
  dates: List<WrittenDate?>,
  alignment: Alignment,
} where not lines.is_empty()

pub data Column { key position: Size, title: Text, first_reading: Text }

// The columns that might have the temperatures.
pub fn Sheet.columns(self) -> List<Column> {
  @positions().filter_map(position => {
    line = try @lines.first_where(line => line.has_reading_at(position))
    Column {
      position,
      title: if @has_title_at(position) { @title_at(position) } else { "Column {position + 1}" },
      first_reading: line.cell(position),
    }
  })
}

// Where the columns are, apart from the date's.
pub fn Sheet.positions(self) -> List<Size> {
  if @is_plain_list() { return [] }
  List
    .filled_by(@width(), position => Size(position))
    .filter(position => not @is_date_part(position))
}

// It's empty if the column has none, or if there are too few to tell which is whose.
pub fn Sheet.title_at(self, position: Size) -> Text {
  if @alignment.overruns_titles { "" } else { @titles.at(position) }
}

// A title that may be above the wrong column doesn't count.
pub fn Sheet.has_title_at(self, position: Size) -> Bool {
  @titles.are_lined_up and not @title_at(position).is_empty()
}

// The first line may stop short, if its day has no reading. Then a column counts if half of the
// lines with readings reach it.
pub fn Sheet.width(self) -> Size {
  cells = @lines[0].cells.size
  if @titles.is_table { return max(cells, @titles.size()) }
  if @dates.is_empty() { return cells }
  least = if @could_be_years(cells - 1) { cells + 1 } else { cells }
  widths = @lines.filter_map(line => (try line.cells.find_last_where(is_number)) + 1)
  reached = widths.filter(width => width >= least and not @is_date_part(width - 1)).sorted()
  reached.get(reached.size / 2) else least
}

pub fn Sheet.is_date_part(self, position: Size) -> Bool {
  first = @lines[0]
  if first.named_date is some(date) and date.start <= position < date.end { return true }
  cell = first.cell(position)
  looks_like_date(cell)
    or run_together(cell) is not none
    or first.width() > 1 and @titles.is_date_part(position)
}

pub fn Sheet.could_be_years(self, position: Size) -> Bool {
  @lines[0].named_date?.end == position and dated_lines.could_be_years(position, @lines)
}

// Outside a table, every cell is a reading if the numbers are all on one line, or come a week or
// more to a line. A label such as Jan or "Temps:" makes no table of them, and so is refused.
pub fn Sheet.is_plain_list(self) -> Bool {
  if not @dates.is_empty() or @titles.is_table or @titles.has_day_column { return false }

  // A table that's a title or two short is still a table.
  first = @lines[0]
  is_nearly_titled = @alignment.overruns_titles and 2 * @titles.size() > first.cells.size
  if is_nearly_titled and @lines.size > 1 { return false }
  lead = first.cell(0)
  if is_number(lead) { return @lines.size == 1 or first.cells.size >= week }
  first.cells.size >= week and (lead.is_empty() or labels_many_days(lead))
}

fn labels_many_days(cell: Str) -> Bool {
  word = cell.cut(' ').0.trim_suffix(":").lower_ascii()
  has_month(word) or word is "week" | "temps" | "temperatures" or word.starts_with("[")
}
