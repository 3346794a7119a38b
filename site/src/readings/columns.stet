// Chooses the column to knit: her pick, or else the one that a title names, or else the only one
// that looks like readings.
import ./cells { is_gap, is_high_and_low, is_unreadable }
import ./dated_lines
import ./dates { looks_like_date }
import ./roles { roles_of, whole_numbers }
import ./sheet { Sheet }

// The column to read. It's none if the knitter has to pick one.
pub fn column_to_read(sheet: Sheet, chosen: Size?) -> Size? {
  // A column that she didn't choose, and that no trusted title names, has no rival, or else gets
  // the paste refused.
  claim if result is some(position) {
    chosen == position
      or (sheet.titles.vouch_for(position) and not sheet.alignment.overruns_titles)
      or (every other in contenders(sheet) { other == position })
      or is_unreadable(sheet.lines[0].cell(position))
  }

  offered = sheet.columns().map(column => column.position)
  if chosen is some(position) and offered.has(position) { return position }

  // With no title for each column, a first column that counts up has the days' numbers, and one
  // that never changes may have the year.
  leading = if sheet.dates.is_empty() { offered.first() else 0 } else { 0 }
  is_numbered = counts_days(sheet, leading)
  measured = offered.filter(position => {
    is_year = sheet.lines.size > 1 and sheet.could_be_years(position)
    sheet.titles.is_table or not (is_year or position == leading and is_numbered)
  })

  if sheet.titles.likeliest(measured) is some(position) {
    return if sheet.alignment.overruns_titles { none } else { position }
  }

  if unreadable(sheet, offered) is some(position) { return position }

  // If the column titled High is empty, the one that's left may be the rain.
  has_others = not offered.is_empty() and sheet.lines.any(line => line.cells.size > 1)
  if has_others and sheet.titles.likeliest(empty_columns(sheet)) is not none { return none }
  match contenders(sheet) {
    [] => first_after_date(sheet)
    [only] => only
    else => none
  }
}

fn empty_columns(sheet: Sheet) -> List<Size> {
  sheet.positions().filter(position => sheet.lines.all(line => is_gap(line.cell(position))))
}

// The columns that are most like readings, going by their cells alone.
pub fn contenders(sheet: Sheet) -> List<Size> {
  // A column of M's shows that the numbers before it are only the days or the year.
  marked = empty_columns(sheet)
    .first_where(position => { sheet.lines.any(line => not line.cell(position).is_empty()) })

  var positions: List<Size> = sheet.columns().map(column => column.position)
  if marked is some(position) { positions.push(position) }
  positions.sort()
  ranks = roles_of(positions, sheet.lines, sheet.dates).map(role => Int(role))
  best = ranks.max()
  var found = List<Size>()
  for at, position in positions {
    if ranks[at] == best { found.push(position) }
  }

  found
}

fn counts_days(sheet: Sheet, position: Size, has_gaps: Bool = false) -> Bool {
  dated_lines.counts_days(whole_numbers(position, sheet.lines), has_gaps: has_gaps)
}

// Readings such as 34/20 or 34deg have to be refused, and not passed over for the rain, the day's
// number or the year.
fn unreadable(sheet: Sheet, positions: [Size]) -> Size? {
  claim if result is some(position) { is_unreadable(sheet.lines[0].cell(position)) }

  first = sheet.lines[0]
  var found = List<Size>()
  for position in 1..first.cells.size {
    if is_unreadable(first.cell(position)) and not sheet.is_date_part(position) {
      found.push(position)
    }
  }

  if sheet.titles.is_table and sheet.titles.likeliest(found) is some(titled) { return titled }
  position = try (found.first_where(at => is_high_and_low(first.cell(at))) else found.first())
  is_pair = is_high_and_low(first.cell(position))
  is_first_reading = not first.cells.any(looks_like_date) and positions.all(other => {
    if other > position { return is_pair and first.named_date is not none }
    if is_pair or first.named_date is none {
      counts_days(sheet, other, has_gaps: true)
    } else {
      sheet.could_be_years(other)
    }
  })

  if is_first_reading { position } else { none }
}

fn first_after_date(sheet: Sheet) -> Size {
  var position = 0
  while sheet.is_date_part(position) { position += 1 }
  position
}
