// Splits pasted text into cells, and reads the numbers in them.
import csv
import ../rules/temperature { Temperature }
import ./commas { has_decimal_commas, with_decimal_points }
import ./dates { date_in, is_slashed, looks_like_date }
import ./named_dates { NamedDate, named_date_in }

pub data Line {
  number: Int,
  cells: List<Text>,
  // Only spaces divide the cells, so each is one word.
  is_spaced: Bool,
  // A date with a month's name, or a 1/9 that the whole paste has shown to mean Jan 9.
  named_date: NamedDate?,
}

pub fn Line.new(number: Int, cells: [Text], is_spaced: Bool = false) -> Line {
  named_date = if cells.any(looks_like_date) { none } else { named_date_in(cells) }
  Line { number, cells, is_spaced, named_date }
}

// Each cell of a date gives the whole date, so that no part of one is ever read as a number.
pub fn Line.cell(self, position: Size) -> Text {
  if @named_date is some(date) and date.start <= position < date.end {
    return @cells[date.start..date.end].join(" ").trim()
  }

  @cells.get(position) else ""
}

pub fn Line.has_number_at(self, position: Size) -> Bool {
  if @named_date is some(date) and date.start <= position < date.end { return false }
  @cells.get(position) is some(cell) and is_number(cell)
}

pub fn Line.has_reading_at(self, position: Size) -> Bool {
  @has_number_at(position) and not is_missing_marker(@cell(position))
}

pub fn Line.has_reading(self) -> Bool {
  for position in 0..@cells.size {
    if @has_reading_at(position) { return true }
  }

  false
}

pub fn Line.has_number(self) -> Bool {
  for position in 0..@cells.size {
    if @has_number_at(position) { return true }
  }

  false
}

// It may share its cell with other words.
pub fn Line.has_temperature(self) -> Bool {
  @cells.flat_map(words_of).any(word => temperature_in(word) is not none)
}

pub type Scale = celsius | fahrenheit

// The scale that's written after a reading, if any is.
pub fn Line.scale_at(self, position: Size) -> Scale? {
  (cell, next) = (@cell(position), @cell(position + 1))
  if not is_number(cell) or is_missing_marker(cell) { return none }
  match if @is_spaced and is_unit(next) { next[..] } else { cell.last_bytes(1) } {
    "C" | "c" => :celsius
    "F" | "f" => :fahrenheit
    else => none
  }
}

// Where the date's cells start and end.
pub fn Line.date_cells(self) -> (Size, Size)? {
  if @named_date is some(date) { return (date.start, date.end) }
  position = try @cells.find_where(looks_like_date)
  (position, position + 1)
}

// It starts with something like 1/9, and has no other date.
pub fn Line.starts_slashed(self) -> Bool {
  is_slashed(@cells.first() else "") and @date_cells() is none | some((0, 1))
}

// In "Jan 1 34 Jan 2 41", the 2 and the 41 belong to another day.
pub fn Line.belongs_to_second_day(self, position: Size) -> Bool {
  end = @named_date?.end else return false
  end < position < @cells.size
    and is_number(@cell(end))
    and named_date_in(@cells[end..=position]) is not none
}

// Where a later date starts, if one stands between two numbers, as in "Jan 1, 34, Jan 2, 41". A
// time on the line's own day, such as its sunrise, doesn't count.
pub fn Line.second_date(self) -> Size? {
  (own, own_end) = try @date_cells()
  from = own_end + (try @cells[own_end..].find_where(is_number)) + 1
  rest = Line(@number, @cells[from..])
  slashed = if @starts_slashed() { rest.cells.find_where(is_slashed) } else { none }
  (start, end) = try (rest.date_cells() else slashed.map(at => (at, Size(at + 1))))
  is_same_day = looks_like_date(@cell(own))
    and date_in(@cell(own), :day_first) == date_in(rest.cell(start), :day_first)
  if is_same_day or not is_number(rest.cell(end)) { none } else { from + start }
}

// Stretches or shrinks the date, so that what follows "9-Jan" lines up with what follows "Jan 9".
pub fn Line.end_date_at(edit self, end: Size) {
  (start, old_end) = @date_cells() else return
  if end == old_end or end <= start { return }
  var date: List<Text> = [@cell(start)]
  date.grow_by(end - start - 1, "")
  @cells = @cells[..start] + date + @cells[old_end..]
  if edit @named_date is some(named) { named.end = end }
}

// How many cells there are, up to the last that has something in it.
pub fn Line.width(self) -> Int {
  last = @cells.find_last_where(cell => not cell.is_empty()) else return 0
  last + 1
}

// Blank lines are left out. Each line has its own separator, since people add to a paste by hand.
pub fn split_lines(pasted: Str) -> List<Line> {
  text = respell(pasted)
  is_comma_decimal = has_decimal_commas(text)
  written =
    text.lines().map(line => if is_comma_decimal { with_decimal_points(line) } else { "{line}" })
  var lines =
    List.filled_by(written.size, at => split_line(at + 1, written[at], separator_in(written[at])))
  pass_over_strays(edit lines, written)
  lines.filter(line => line.width() > 0)
}

const respellings: List<(Text, Text)> = [
  ("\u{feff}", ""),
  ("\r\n", "\n"),
  ("\r", "\n"),
  ("\u{a0}", " "),
  ("−", "-"),
  ("–", "-"),
  ("º", "°"),
  ("℃", "°c"),
  ("℉", "°f"),
  ("°C", "°c"),
  ("°F", "°f"),
]

fn respell(pasted: Str) -> Text {
  var text: Text = pasted
  for (from, to) in respellings { text = text.replace(from, to) }
  for letter in ["c", "f"] { text = shorten_unit(text, letter) }
  for mark in ["°", " ()", "()"] { text = text.replace(mark, "") }
  text
}

// A reading keeps its scale, so "3 °c" becomes "3c". Anywhere else, as in a title, that's dropped.
fn shorten_unit(text: Str, letter: Str) -> Text {
  parts = text.split_text("°{letter}")
  var short = ""
  for part in parts[..parts.size - 1] {
    bare = part.trim_end_chars(spaces)
    short.add(if bare.bytes.last() is some('0'..='9') { "{bare}{letter}" } else { "{part}" })
  }

  short + parts[parts.size - 1]
}

const spaces = ascii_set(" ")

const separators: List<csv.Separator> = ['\t', ';', ',']

const strays = ascii_set("\t;, ")

// One outside quotes comes first. With none, it's spaces that divide the cells.
fn separator_in(text: Str) -> csv.Separator? {
  unquoted = text.split('"').list().chunks(2).map(pair => pair[0]).join("")
  separators.first_where(mark => unquoted.has(mark))
    else separators.first_where(mark => text.has(mark))
}

// A separator at the end of a line, or in a note, can hide its reading. So a line with no number is
// tried again, with the separator that most of the readings have.
fn pass_over_strays(edit lines: List<Line>, written: [Text]) {
  var uses = Map<csv.Separator?, Int>()
  for at, line in lines {
    mark = if line.is_spaced { none } else { separator_in(written[at]) }
    if line.has_number() { uses.get_or_insert(mark, 0) += 1 }
  }

  usual = uses.keys().max_by(mark => uses[mark]) else return
  for at, text in written {
    if lines[at].has_number() or separator_in(text) == usual { continue }
    bare = text.trim_end_chars(strays)
    again = split_line(at + 1, bare, usual else separator_in(bare))
    is_day = again.date_cells() is not none
      or again.starts_slashed()
      or temperature_in(again.cell(0)) is not none
    if is_day and again.has_number() { lines[at] = again }
  }
}

fn split_line(number: Int, text: Str, mark: csv.Separator?) -> Line {
  if mark is some(separator) {
    line = Line(number, split_at(text, separator))

    // In "January 9, 2025 34" the comma is only the date's.
    is_all_date = line.named_date?.span() == line.cells.size
    if not (is_all_date and line.cells.any(cell => cell.has(' '))) { return line }
    return Line(number, line.cells.flat_map(words_of), is_spaced: true)
  }

  Line(number, words_of(text), is_spaced: true)
}

pub fn words_of(text: Str) -> List<Text> { text.words().list().map(word => "{word}") }

fn split_at(line: Str, separator: csv.Separator) -> List<Text> {
  // A line with a stray quote stays whole, and is reported later as one that can't be read.
  rows = csv.rows(line, separator) catch _ { return [line] }
  rows.flat_map(cells => cells.map(cell => "{cell.trim()}"))
}

pub fn is_unit(text: Str) -> Bool { text is "C" | "F" | "c" | "f" }

pub fn without_unit(cell: Str) -> Str {
  if is_unit(cell.last_bytes(1)) { cell.first_bytes(cell.size - 1) } else { cell }
}

pub fn number_in(cell: Str) -> F64? {
  number = try without_unit(cell).trim().replace(",", ".").to_float()
  if number.is_finite() { number } else { none }
}

pub fn is_number(cell: Str) -> Bool { number_in(cell) is not none }

pub fn starts_like_number(cell: Str) -> Bool {
  cell.trim_prefix("-").bytes.first() is some('0'..='9')
}

// It begins as a reading does, but is neither a number nor a time of day.
pub fn is_unreadable(cell: Str) -> Bool {
  starts_like_number(cell) and not is_number(cell) and not cell.has(':')
}

pub fn is_high_and_low(cell: Str) -> Bool {
  (high, some(low)) = cell.cut('/') else return false
  is_number(high) and is_number(low)
}

pub fn temperature_in(cell: Str) -> Temperature? {
  if is_missing_marker(cell) { return none }
  Temperature.of(try (try number_in(cell) * 10.0).round().to_int())
}

// A temperature that's typed by itself, in any way that a reading can be written.
pub fn lone_temperature(typed: Str) -> Temperature? { temperature_in(respell(typed).trim()) }

// These are the ways that weather records say that there was no reading.
pub fn is_gap(cell: Str) -> Bool {
  cell.lower_ascii() is "" | "-" | "m" | "na" | "n/a" | "nan" | "null" or is_missing_marker(cell)
}

pub fn is_missing_marker(cell: Str) -> Bool {
  cell.starts_with("-")
    and number_in(cell) is some(number)
    and [-99.0, -99.9, -999.0, -9999.0].has(number)
}

expect temperature_in("-3,46") == -35
expect temperature_in("71 F") == 710
expect temperature_in("9999") is none and temperature_in("inf") is none
expect lone_temperature(" −3,46 °C ") == -35 and lone_temperature("34℉") == 340
expect ["151", "warm", "-99", "5 6", "Jan 5"].all(typed => lone_temperature(typed) is none)
