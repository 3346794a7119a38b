// Finds where a line's cells may have moved out of their columns, so that no other number is taken
// for its reading.
import ./asides { has_amount_at, has_hour_at }
import ./cells { Line, is_gap, is_number, is_unit }
import ./dates { is_likely_year, looks_like_date }
import ./median { median }
import ./named_dates { is_weekday }
import ./roles { are_day_numbers, whole_numbers }
import ./titles { Titles, names_time }

// The line at this place among the readings can't be trusted from this cell on.
pub data Slip { at: Size, from: Size }

pub data Alignment {
  // Most lines have cells that the titles don't account for, so no title can be trusted.
  overruns_titles: Bool = false,
  slips: List<Slip> = [],
}

// An amount is a number that's no temperature, such as the 8 of "8 am" or the 2 of "2 inches". A
// crowded cell has a number at the end of other words, as "fog 35" has.
type Kind = number | amount | word | crowded | gap

type Fit = fits | may_overrun | overruns

// What each cell of one line holds, and how those fit the titles.
data Shape { at: Size, kinds: List<Kind>, fit: Fit }

pub fn Alignment.new(lines: [Line], heading: Titles, has_dates: Bool) -> Alignment {
  titles = if heading.can_be_counted() { copy heading } else { Titles([], []) }
  has_day_numbers = not has_dates and are_day_numbers(whole_numbers(titles.end_of_date(), lines))
  shapes = List.filled_by(lines.size, at => {
    kinds = kinds_of(lines[at])
    Shape { at, kinds, fit: fit_of(lines[at], kinds, titles, has_day_numbers) }
  })

  with_readings = shapes.filter(shape => lines[shape.at].has_reading())
  overruns_titles = 2 * with_readings.count(shape => shape.fit != :fits) > with_readings.size
  usual = usual_line(lines, with_readings)
  slips = shapes.filter_map(shape => {
    line = lines[shape.at]
    is_odd = if overruns_titles {
      date_start(line) != usual.date_start or shape.kinds.size <= titles.measured()
    } else {
      shape.fit == :overruns
    }

    from = pushed_along(line, shape.kinds, usual, titles)
      else if is_odd and line.has_reading() { 0 } else { try pulled_back(line, shape.kinds, usual) }
    Slip { at: shape.at, from }
  })

  Alignment { overruns_titles, slips }
}

fn kinds_of(line: Line) -> List<Kind> {
  List.filled_by(line.cells.size, position => {
    (cell, next) = (line.cell(position), line.cell(position + 1))
    if line.has_reading_at(position) {
      return if has_amount_at(line, position) { :amount } else { :number }
    }

    // Between words, a dash is as likely to be punctuation as a gap.
    if line.is_spaced and cell == "-" and not next.is_empty() { return :word }
    if cell == "T" { return :number }  // That's a trace of rain.
    if is_gap(cell) { return :gap }
    is_date = line.named_date is some(date) and date.start <= position < date.end
    if not is_date and cell.cut_last(' ').1 is some(last) and is_number(last) {
      :crowded
    } else {
      :word
    }
  })
}

// A note after the readings starts with a word or an amount, so a bare number there is one too
// many.
fn fit_of(line: Line, kinds: [Kind], titles: Titles, has_day_numbers: Bool) -> Fit {
  if titles.size() == 0 or line.width() <= titles.measured() { return :fits }
  is_wider = line.width() > titles.size()
  seems_moved =
    has_day_numbers or has_long_date(line, titles) or has_stray_title(line, kinds, titles)
  spare = spare_number(line, kinds, titles)
    else return if is_wider and seems_moved { :may_overrun } else { :fits }

  // The number may only start a note, as it does in "35 3 deer".
  has_words_after = kinds.get(spare + 1) == some(:word) and not is_unit(line.cell(spare + 1))
  may_be_note = titles.end_in_notes() or line.is_spaced and has_words_after
  if is_wider {
    return if may_be_note { :may_overrun } else { :overruns }
  }

  if titles.end_in_notes() and (line.is_spaced or seems_moved) { :may_overrun } else { :fits }
}

// Where a number stands right after the one under the last title, and any unit that it has.
fn spare_number(line: Line, kinds: [Kind], titles: Titles) -> Size? {
  last = titles.measured() - 1
  shares_title =
    last > 0 and titles.at(last) == titles.at(last - 1) and kinds[last - 1] is :number | :amount
  if kinds[last] is :word | :crowded and not shares_title { return none }
  next = last + if is_unit(line.cell(last + 1)) or kinds[last] == :amount { 2 } else { 1 }
  if kinds.get(next) == some(:number) { next } else { none }
}

const brackets = ascii_set("()")

// The first title after the date's is above more of the date.
fn has_long_date(line: Line, titles: Titles) -> Bool {
  at = titles.end_of_date()
  cell = line.cell(at)
  follows_year =
    titles.at(0).lower_ascii() is "date" | "day" and is_likely_year(line.cell(0).to_int())
  cell.starts_with("(") and is_weekday(cell.trim_chars(brackets))
    or cell.starts_with("'")
    or looks_like_date(cell)
    or has_hour_at(line, at) and not names_time(titles.at(at))
    or follows_year and at == 1
}

// A title such as High is above a word or an amount, with a number further on.
fn has_stray_title(line: Line, kinds: [Kind], titles: Titles) -> Bool {
  last_number = kinds.find_last_where(kind => kind == :number) else return false
  for position in 0..last_number {
    is_stray = kinds[position] is :word | :amount and not is_unit(line.cell(position))
    if is_stray and titles.is_only_a_temperature(position) { return true }
  }

  false
}

// What most of the lines have.
data Usual {
  // What each column holds, up to the last that has numbers.
  kinds: List<Kind>,
  cells: Size,
  date_start: Size,
  is_spaced: Bool,
}

fn usual_line(lines: [Line], shapes: [Shape]) -> Usual {
  widest = shapes.map(shape => shape.kinds.size).max() else 0
  var counts = List.filled(widest, List.filled(Kind.all.size, 0))
  for shape in shapes {
    for position, kind in shape.kinds {
      if kind != :gap { counts[position][Int(kind)] += 1 }
    }
  }

  reach = median(
    shapes.filter_map(shape => (try shape.kinds.find_last_where(kind => kind == :number)) + 1)
  )
  last = counts[..reach].find_last_where(count => 2 * count[Int(Kind.number)] >= shapes.size)
  Usual {
    kinds: counts[..last.map(at => at + 1) else 0].map(commonest),
    cells: median(shapes.map(shape => shape.kinds.size)),
    date_start: median(shapes.map(shape => date_start(lines[shape.at]))),
    is_spaced: 2 * shapes.count(shape => lines[shape.at].is_spaced) > shapes.size,
  }
}

// A tie goes to the number.
fn commonest(counts: List<Int>) -> Kind {
  Kind.all.first_where(kind => counts[Int(kind)] > 0 and counts[Int(kind)] == counts.max())
    else :gap
}

fn date_start(line: Line) -> Size { line.date_cells()?.0 else 0 }

// Where words stand in a column of numbers, if the numbers that belong there come right after them,
// or if the line ends with an amount there.
fn pushed_along(line: Line, kinds: [Kind], usual: Usual, titles: Titles) -> Size? {
  for start, kind in usual.kinds {
    if kind != :number or kinds.get(start) is none | some(:number | :gap) { continue }
    if kinds[start..] is [:amount, _] { return start }
    end = start + (try kinds[start..].find_where(other => other is :number | :gap))

    // With a title to spare, the word may only stand in for a number, as "light" does for the rain.
    has_spare_cell = kinds.size > titles.measured() - titles.asides
      and (line.is_spaced or kinds.size > usual.cells)
    is_stray = line.is_spaced and titles.is_only_a_temperature(start) and line.cell(start) != "-"
    if (has_spare_cell or is_stray) and fills(kinds[end..], usual.kinds[start..]) { return start }
  }

  none
}

fn fills(kinds: [Kind], columns: [Kind]) -> Bool {
  for at, column in columns {
    if column == :number and kinds.get(at) is not some(:number | :gap) { return false }
  }

  true
}

// Where a number has come too soon, on a line that lacks the last one or is divided differently.
fn pulled_back(line: Line, kinds: [Kind], usual: Usual) -> Size? {
  is_short = kinds.get(usual.kinds.size - 1) is not some(:number | :amount | :gap)
  if not is_short and (line.is_spaced or not usual.is_spaced) { return none }
  for position, column in usual.kinds {
    kind = try kinds.get(position)
    if kind is :number | :crowded and column != kind and column != :gap { return position }
  }

  none
}
