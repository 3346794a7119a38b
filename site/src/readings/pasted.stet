// Reads a year from whatever a knitter pastes: a list of numbers, columns from a spreadsheet, or a
// weather service's CSV. The rest of the page comes here, and this hands out the work.
// 1. passes.stet lays the text out as a Sheet.
// 2. columns.stet chooses the column to read.
// 3. days.stet builds the year from that column.
// All along, refusals.stet says what's refused, and which refusal wins.
import ./calendar { on_calendar }
import ./columns { column_to_read }
import ./days {
  dated_year, is_kept_by_date, is_kept_in_order, loses_no_date, marks_the_gaps, undated_year,
}
import ./ends { begins_and_ends_in, has_fair_ends }
import ./passes { lay_out }
import ./problem { Problem }
import ./refusals
import ./sheet { Column, Sheet }
import ./year { Year, has_straight_gaps }

// A paste that's refused before it's been laid out has no columns, so there's nothing to pick.
pub type Pasted = laid_out(Sheet) | refused(Problem)

pub fn Pasted.new(text: Str) -> Pasted {
  :laid_out(lay_out(text) catch problem { return :refused(problem) })
}

pub fn Pasted.heading_count(self) -> Size {
  if self is :laid_out(sheet) { sheet.headings.size } else { 0 }
}

pub fn Pasted.columns(self) -> List<Column> {
  if self is :laid_out(sheet) { sheet.columns() } else { [] }
}

pub fn Pasted.titled_columns(self) -> List<Column> {
  @columns().filter(column => @has_title_at(column.position))
}

pub fn Pasted.title_at(self, position: Size) -> Text {
  if self is :laid_out(sheet) { sheet.title_at(position) } else { "" }
}

pub fn Pasted.has_title_at(self, position: Size) -> Bool {
  self is :laid_out(sheet) and sheet.has_title_at(position)
}

// The column to read, if there is one.
pub fn Pasted.column(self, chosen: Size?) -> Size? {
  if self is :laid_out(sheet) { column_to_read(sheet, chosen) } else { none }
}

// The page can't choose a column for her.
pub fn Pasted.needs_a_pick(self) -> Bool { self is :laid_out(_) and @column(none) is none }

pub fn Pasted.year(self, chosen: Size? = none) -> Year {
  claim if succeeds { self is :laid_out(_) and 1 <= result.days.size <= 366 }
  claim if succeeds and self is :laid_out(sheet) and not sheet.dates.is_empty() {
    column_to_read(sheet, chosen) is some(column) and is_kept_by_date(sheet, result, column)
  }

  claim if succeeds and self is :laid_out(sheet) and not sheet.dates.is_empty() {
    column_to_read(sheet, chosen) is some(column) and marks_the_gaps(sheet, result, column)
  }

  claim if succeeds and self is :laid_out(sheet) and not sheet.dates.is_empty() {
    loses_no_date(sheet, result)
      and begins_and_ends_in(result, on_calendar(sheet.dates).filter_map(date => date))
  }

  claim if succeeds and self is :laid_out(sheet) and not sheet.dates.is_empty() {
    has_straight_gaps(result) and has_fair_ends(result)
  }

  claim if succeeds
      and self is :laid_out(sheet)
      and sheet.dates.is_empty()
      and not sheet.is_plain_list() {
    column_to_read(sheet, chosen) is some(column) and is_kept_in_order(sheet, result.days, column)
  }

  sheet = match self {
    :laid_out(found) => found
    :refused(problem) => fail problem
  }

  column = @column(chosen) else fail refusals.why_no_column(sheet)
  refusals.check_column(sheet, column)
  if sheet.dates.is_empty() { undated_year(sheet, column) } else { dated_year(sheet, column) }
}
