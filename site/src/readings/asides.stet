// The times and units that can stand beside a number, and so aren't readings or columns of their
// own. Each question here knows only some of them, and says which. An answer depends on every
// difference, and asides.tests has a paste for each.
import ./cells { Line, is_gap, is_number, is_unit, number_in, starts_like_number }
import ./named_dates { is_weekday }
import ./titles { names_date, names_time }

// A word that says what the number before it is. °C and °F aren't among them, since those follow a
// reading.
type Suffix = am_or_pm | spelled_hour | short_unit | spelled_unit | bare_in

// Takes a word in lower case.
table suffix_named(word: Str) -> Suffix? {
  "am" or "pm"                           => :am_or_pm
  "a.m." or "p.m." or "o'clock"          => :spelled_hour
  "mm" or "cm" or "mph" or "km/h" or "%" => :short_unit
  "inch" or "inches" or "h"              => :spelled_unit
  "in"                                   => :bare_in
  else                                   => none
}

fn suffix_after(line: Line, position: Size) -> Suffix? {
  suffix_named(line.cell(position + 1).lower_ascii())
}

// As in "8 am". It knows every spelling, but only after a number that a clock could show.
pub fn has_hour_at(line: Line, position: Size) -> Bool {
  suffix_after(line, position) is some(:am_or_pm | :spelled_hour)
    and number_in(line.cell(position)) is some(hour)
    and 0.0 < hour < 13.0
}

// The next word shows that the number here is no temperature. It knows every suffix, but the "in"
// of "35 in town" isn't inches.
pub fn has_amount_at(line: Line, position: Size) -> Bool {
  match suffix_after(line, position) else return false {
    :short_unit | :spelled_unit => true
    :am_or_pm | :spelled_hour => has_hour_at(line, position)
    :bare_in => {
      next = line.cell(position + 2)
      is_gap(next) or is_number(next) or next == "of"
    }
  }
}

// Where spaces divide a line, this cell shares its neighbor's title, and isn't the column of the
// title above it. It knows °C and °F and takes any "in", but nothing that's spelled out, so
// "2 inches" and "8 a.m." are a cell too many. With no date beside it, a weekday is the day itself.
pub fn needs_no_title(line: Line, position: Size, above: Str, has_date: Bool) -> Bool {
  (word, title) = (line.cell(position).lower_ascii(), above.lower_ascii())
  is_unit(word)
    or suffix_named(word) is some(:am_or_pm | :short_unit | :bare_in)
    or (word.has(':') and position > 0 and not names_time(title) and not names_date(title))
    or (has_date and is_weekday(word) and title is not "day" | "weekday")
}

// Among the words after a date, this one is more of the date: a weekday, a dash, a time such as
// 8:00, 8 am, 8h or 0800, or its zone. It knows no units and no spelled hours, and takes any number
// before am or pm.
pub fn goes_with_date(words: [Text], at: Size) -> Bool {
  word = (words.get(at) else return false).lower_ascii()
  next = (words.get(at + 1) else "").lower_ascii()
  digits = word.trim_prefix("-").trim_prefix("+")
  is_weekday(word)
    or (word is "-" | "at" and not next.is_empty())
    or word.has(':')
    or (starts_like_number(word) and (word.ends_with("h") or suffix_named(next) == some(:am_or_pm)))
    or ends_in_am_or_pm(word)
    or (digits.size == 4 and digits.parse_digits(10) is not none and not is_gap(word))
}

// As 7am does. Only this kind of time can be a title above undated readings, so 24h can't.
pub fn ends_in_am_or_pm(word: Str) -> Bool { word.last_bytes(2).lower_ascii() is "am" | "pm" }
