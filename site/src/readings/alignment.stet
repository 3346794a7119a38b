// Finds where a line's cells may have moved out of their columns, so that no other number is taken
// for its reading.
import ./cells { Line, is_gap, is_measure, is_number, is_unit }
import ./dates { looks_like_date }
import ./named_dates { is_weekday }
import ./roles { are_day_numbers, whole_numbers }
import ./titles { Titles }

// The line at this place among the readings can't be trusted from this cell on.
pub data Slip { at: Size, from: Size }

pub data Alignment {
  // Most lines have cells that the titles don't account for, so no title can be trusted.
  overruns_titles: Bool = false,
  slips: List<Slip> = [],
}

// An amount is a number that's no temperature, such as the 8 of "8 am" or the 2 of "2 inches".
type Kind = gap | number | amount | word

type Fit = fits | may_overrun | overruns

// A line that has a reading.
data Row { at: Size, kinds: List<Kind>, fit: Fit }

pub fn Alignment.new(lines: [Line], titles: Titles, has_dates: Bool) -> Alignment {
  if not titles.can_be_counted() { return Alignment {} }
  has_day_numbers = not has_dates and are_day_numbers(whole_numbers(titles.end_of_date(), lines))
  var rows = List<Row>()
  for at, line in lines {
    if not line.has_reading() { continue }
    kinds = kinds_of(line)
    rows.push(Row { at, kinds, fit: fit_of(line, kinds, titles, has_day_numbers) })
  }

  overruns_titles = 2 * rows.count(row => row.fit != :fits) > rows.size
  usual = usual_line(lines, rows)
  slips = rows.filter_map(row => {
    line = lines[row.at]
    is_odd = if overruns_titles {
      date_start(line) != usual.date_start
        or row.fit == :fits and row.kinds.size <= titles.measured()
    } else {
      row.fit == :overruns
    }

    Slip {
      at: row.at,
      from: if is_odd { 0 } else { try pushed_along(line, row.kinds, usual, titles) },
    }
  })

  Alignment { overruns_titles, slips }
}

fn kinds_of(line: Line) -> List<Kind> {
  List.filled_by(line.cells.size, position => {
    (cell, next) = (line.cell(position), line.cell(position + 1))
    if line.has_number_at(position) {
      return if is_measure(next) { :amount } else { :number }
    }

    leads_to_note = line.is_spaced and cell == "-" and not is_number(next) and not is_gap(next)
    if is_gap(cell) and not leads_to_note { :gap } else { :word }
  })
}

// A note after the readings starts with a word or an amount, so a bare number there is one too
// many.
fn fit_of(line: Line, kinds: [Kind], titles: Titles, has_day_numbers: Bool) -> Fit {
  if line.width() <= titles.measured() { return :fits }
  is_wider = line.width() > titles.size()
  seems_moved =
    has_day_numbers or has_long_date(line, titles) or has_stray_title(line, kinds, titles)
  spare = spare_number(line, kinds, titles.measured() - 1)
    else return if is_wider and seems_moved { :may_overrun } else { :fits }

  // In "35 3 deer", the 3 may only start a note.
  has_words_after = kinds.get(spare + 1) == some(:word) and not is_unit(line.cell(spare + 1))
  if is_wider {
    return if line.is_spaced and has_words_after { :may_overrun } else { :overruns }
  }

  if titles.end_in_notes() and (line.is_spaced or seems_moved) { :may_overrun } else { :fits }
}

// Where a number stands right after the one at `last` and any unit.
fn spare_number(line: Line, kinds: [Kind], last: Size) -> Size? {
  is_its_unit = is_unit(line.cell(last)) or is_measure(line.cell(last))
  if kinds[last] == :word and not is_its_unit { return none }
  next = last + if is_unit(line.cell(last + 1)) or kinds[last] == :amount { 2 } else { 1 }
  if kinds.get(next) == some(:number) { next } else { none }
}

const brackets = ascii_set("()")

// The first title after the date's is above more of the date.
fn has_long_date(line: Line, titles: Titles) -> Bool {
  at = titles.end_of_date()
  cell = line.cell(at)
  is_hour = line.cell(at + 1).lower_ascii() is "am" | "pm"
  follows_year =
    titles.at(0).lower_ascii() is "date" | "day" and line.cell(0).to_int() is some(1700..=2200)
  cell.starts_with("(") and is_weekday(cell.trim_chars(brackets))
    or cell.starts_with("'")
    or looks_like_date(cell)
    or is_hour and titles.at(at).lower_ascii() is not "time" | "hour"
    or follows_year and at == 1
}

// A title such as High is above a word or an amount, with a number further on.
fn has_stray_title(line: Line, kinds: [Kind], titles: Titles) -> Bool {
  last_number = kinds.find_last_where(kind => kind == :number) else return false
  for position in 0..last_number {
    is_stray = kinds[position] is :word | :amount and not is_unit(line.cell(position))
    if is_stray and titles.is_only_a_temperature(position) { return true }
  }

  false
}

// What most of the lines have.
data Usual {
  // Whether each column has numbers, up to the last that has.
  has_numbers: List<Bool>,
  cells: Size,
  date_start: Size,
}

fn usual_line(lines: [Line], rows: [Row]) -> Usual {
  widest = rows.map(row => row.kinds.size).max() else 0
  var numbers = List.filled(widest, 0), words = List.filled(widest, 0)
  for row in rows {
    for position, kind in row.kinds {
      if kind == :number { numbers[position] += 1 }
      if kind is :word | :amount { words[position] += 1 }
    }
  }

  end = numbers.find_last_where(count => 2 * count > rows.size).map(last => last + 1) else 0
  Usual {
    has_numbers: List.filled_by(end, at => numbers[at] >= max(words[at], 1)),
    cells: median(rows.map(row => row.kinds.size)),
    date_start: median(rows.map(row => date_start(lines[row.at]))),
  }
}

fn median(sizes: [Size]) -> Size { sizes.sorted().get((sizes.size - 1) / 2) else 0 }

fn date_start(line: Line) -> Size { line.date_cells()?.0 else 0 }

// Where words stand in a column of numbers, if the numbers that belong there come right after them.
fn pushed_along(line: Line, kinds: [Kind], usual: Usual, titles: Titles) -> Size? {
  for start, has_numbers in usual.has_numbers {
    if not has_numbers or kinds.get(start) is not some(:word | :amount) { continue }
    end = start + (try kinds[start..].find_where(kind => kind is :number | :gap))

    // With a title to spare, the word may only stand in for a number, as T does for a trace.
    has_spare_cell = kinds.size > titles.measured() - titles.asides
      and (line.is_spaced or kinds.size > usual.cells)
    is_stray = line.is_spaced and titles.is_only_a_temperature(start)
    if (has_spare_cell or is_stray) and fills(kinds[end..], usual.has_numbers[start..]) {
      return start
    }
  }

  none
}

fn fills(kinds: [Kind], has_numbers: [Bool]) -> Bool {
  for at, needs_number in has_numbers {
    if needs_number and kinds.get(at) is not some(:number | :gap) { return false }
  }

  true
}
