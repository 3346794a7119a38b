// Finds a date with an English month name, which may be spread over several of a line's cells.
import time
import ./dates { Order, WrittenDate, is_likely_year }

pub data NamedDate {
  written: WrittenDate,
  // The date, with any weekday before it, is in the cells start..end.
  start: Size,
  end: Size,
  // Those cells have no other words, as "Since Jan 9" has.
  is_alone: Bool,
  // The word of the last cell at which the date ends, and whether it has a year by then. Two digits
  // that are a word of their own don't count, since they may be a reading.
  last_word: Size = 0,
  has_own_year: Bool = false,
}

pub fn NamedDate.span(self) -> Int { @end - @start }

// A name or a number, and where it was found. The word 9-Jan-25 has three.
data Piece { text: Text, cell: Size, word: Size }

// The order matters only if there could be a day on both sides of the month.
pub fn named_date_in(cells: [Text], order: Order = :day_first) -> NamedDate? {
  if not cells.any(has_month) { return none }
  pieces = pieces_of(cells)
  for at in 0..pieces.size {
    if date_around(pieces, at, order) is some(date) { return date }
  }

  none
}

fn date_around(pieces: [Piece], month_at: Size, order: Order) -> NamedDate? {
  month = try month_named(pieces[month_at].text)
  day_at = try find_day(pieces, month_at, order)
  day = try pieces[day_at].text.to_int()
  var first = min(month_at, day_at), last = max(month_at, day_at), year: Int? = none
  var is_year_loose = false
  if year_after(pieces, last) is some(found) {
    year = found
    is_year_loose = pieces[last + 1].text.size == 2 and pieces[last + 1].word != pieces[last].word
    last += 1
  } else if full_year_at(pieces, first - 1) is some(found) {
    year = found
    first -= 1
  }

  if first > 0 and is_weekday(pieces[first - 1].text) { first -= 1 }
  (start, end) = (pieces[first].cell, pieces[last].cell + 1)
  is_alone = pieces.count(piece => start <= piece.cell < end) == last - first + 1
  NamedDate {
    written: WrittenDate { year, month, day },
    start,
    end,
    is_alone,
    last_word: pieces[if is_year_loose { last - 1 } else { last }].word,
    has_own_year: year is not none and not is_year_loose,
  }
}

// The day is beside the month: in the same cell, or in the next if the month has one to itself.
fn find_day(pieces: [Piece], month_at: Size, order: Order) -> Int? {
  var sides: List<Int> = [month_at - 1, month_at + 1]
  if order == :month_first { sides.reverse() }
  in_same_cell = sides.filter(at => pieces.get(at)?.cell == pieces[month_at].cell)
  if not in_same_cell.is_empty() {
    return in_same_cell.first_where(at => number_at(pieces, at) is some(0..=99))
  }

  sides.first_where(at => number_at(pieces, at) is some(1..=31))
}

// Two digits could be a reading, so they're a year only if they're joined on, or end the date's
// cell.
fn year_after(pieces: [Piece], at: Int) -> Int? {
  next = try pieces.get(at + 1)
  is_attached = next.cell == pieces[at].cell
    and (next.word == pieces[at].word or pieces.get(at + 2)?.cell != next.cell)
  if next.text.size != 2 or not is_attached { return full_year_at(pieces, at + 1) }
  number_at(pieces, at + 1).map(with_century)
}

pub fn with_century(year: Int) -> Int {
  match year {
    0..=68 => 2000 + year
    69..=99 => 1900 + year
    else => year
  }
}

fn full_year_at(pieces: [Piece], at: Int) -> Int? {
  year = number_at(pieces, at)
  if is_likely_year(year) { year } else { none }
}

fn number_at(pieces: [Piece], at: Int) -> Int? { (try pieces.get(at)).text.parse_digits(10) }

const punctuation = ascii_set(".,:")

// Times of day and the word "of" are left out. Only a cell with a month is cut up, so that -3.5 has
// no day in it.
fn pieces_of(cells: [Text]) -> List<Piece> {
  var pieces = List<Piece>()
  for cell, content in cells {
    is_cut_up = has_month(content)
    for word, written in content.words().list() {
      bare = written.trim_end_chars(punctuation)
      if bare.has(':') or bare == "of" { continue }
      parts: List<Text> = if is_cut_up { parts_of(bare) } else { [bare] }
      for part in parts {
        pieces.push(Piece { text: without_ordinal(part), cell, word })
      }
    }
  }

  pieces
}

const joiners = ascii_set(" -/.,")

pub fn parts_of(text: Str) -> List<Text> {
  text.split_in(joiners).flat_map(around_month).filter(part => not part.is_empty())
}

const digits = ascii_set("0123456789")

// Takes the month out from between the numbers in Jan9 or 09JAN2025.
fn around_month(part: Str) -> List<Text> {
  name = part.trim_chars(digits)
  if month_named(name) is none { return [part] }
  (before, after) = part.cut_text(name)
  [before, name, after else panic("the name came from this part")]
}

fn without_ordinal(text: Str) -> Str {
  is_ordinal = text.size > 2
    and text[0].is_digit()
    and text.last_bytes(2).lower_ascii() is "st" | "nd" | "rd" | "th"
  if is_ordinal { text.first_bytes(text.size - 2) } else { text }
}

pub fn has_month(cell: Str) -> Bool {
  cell.split_in(joiners).any(part => month_named(part.trim_chars(digits)) is not none)
}

pub fn month_named(word: Str) -> Int? {
  if word.size < 3 or word[0].is_digit() { return none }
  time.month_names.find_where(name => is_short_for(word, name)).map(at => at + 1)
}

const weekdays: List<Text> = [
  "Monday", "Tuesday", "Wednesday", "Thursday", "Friday", "Saturday", "Sunday",
]

pub fn is_weekday(word: Str) -> Bool { weekdays.any(name => is_short_for(word, name)) }

// Three letters or more will do, as in Sep, Sept and September.
fn is_short_for(word: Str, name: Str) -> Bool {
  word.size >= 3 and name.first_bytes(word.size).equals_no_case_ascii(word)
}
