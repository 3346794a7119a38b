// Reads dates that are written in numbers.
import time { Date }
import ./calendar { leap_year }
import ./named_dates { is_weekday, with_century }

// It may not be a real date.
pub data WrittenDate { year: Int?, month: Int, day: Int }

pub fn WrittenDate.real(self) -> Date? { Date.of(try @year, @month, @day) }

pub fn WrittenDate.in_leap_year(self) -> Date? { Date.of(leap_year, @month, @day) }

// Other numbers of four digits are likelier to be measurements, such as the air pressure.
pub fn is_likely_year(number: Int?) -> Bool { number is some(1700..=2200) }

pub type Order = month_first | day_first

// Splits 2026-03-09, 3/9/26 or 9. 3. 2026 into its numbers, and ignores any weekday or time of day.
fn numbers_in(cell: Str) -> (Int, Int, Int)? {
  rest = without_weekday(cell).trim_suffix(".")
  date = if rest.has(':') { rest.cut('T').0.cut(' ').0.cut(':').0 } else { rest }
  dashed = date.replace("/", "-").replace(if date.has(' ') { ". " } else { "." }, "-")
  [a, b, c] = dashed.split('-').list() else return none
  (try a.to_int(), try b.to_int(), try c.to_int())
}

fn without_weekday(cell: Str) -> Str {
  if cell.cut(' ') is (word, some(rest)) and is_weekday(word.trim_suffix(",")) { return rest }
  if cell.cut_last(' ') is (rest, some(word)) and is_weekday(word) { rest } else { cell }
}

// Reads 20260309. Eight digits could be any number, so they have to be a likely date.
pub fn run_together(cell: Str) -> WrittenDate? {
  digits = try cell.parse_digits(10)
  date = WrittenDate { year: digits / 10_000, month: digits / 100 % 100, day: digits % 100 }
  if is_likely_year(date.year) and date.real() is not none { date } else { none }
}

pub fn looks_like_date(cell: Str) -> Bool { numbers_in(cell) is not none }

pub fn date_in(cell: Str, order: Order) -> WrittenDate? {
  (a, b, c) = try numbers_in(cell)
  if a > 31 { return WrittenDate { year: a, month: b, day: c } }
  year = with_century(c)
  match order {
    :month_first => WrittenDate { year, month: a, day: b }
    :day_first => WrittenDate { year, month: b, day: a }
  }
}

// The numbers of the 1/9 that a cell begins with.
fn around_slash(cell: Str) -> (Int, Int)? {
  (a, b) = cell.cut(' ').0.trim_suffix(":").cut('/')
  (try a.to_int(), try (try b).to_int())
}

pub fn is_slashed(cell: Str) -> Bool { around_slash(cell) is not none }

pub fn slashed_date(cell: Str, order: Order) -> WrittenDate? {
  (a, b) = try around_slash(cell)
  match order {
    :month_first => WrittenDate { year: none, month: a, day: b }
    :day_first => WrittenDate { year: none, month: b, day: a }
  }
}

// One date can't say whether 3/9 is in March, but a list can. The right order makes more of them
// real, or else puts them closer together.
pub fn likelier_order(cells: [Text]) -> Order {
  if oddness(cells, :day_first) < oddness(cells, :month_first) { :day_first } else { :month_first }
}

fn oddness(cells: [Text], order: Order) -> (Int, Int) {
  written = cells.filter_map(cell => date_in(cell, order) else slashed_date(cell, order))
  has_years = written.all(date => date.year is not none)
  real = written.filter_map(date => if has_years { date.real() } else { date.in_leap_year() })
  days = real.map(date => Int(date.day_number()))
  (cells.size - days.size, (days.max() else 0) - (days.min() else 0))
}
