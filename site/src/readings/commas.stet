// Tells a decimal comma from one that divides two cells.
import ./calendar { new_years_between, week }
import ./cells { without_unit, words_of }
import ./dated_lines { counts_days }
import ./dates { WrittenDate }
import ./named_dates { named_date_in }

// A word such as "3,5".
data Pair {
  whole: Int,
  fraction: Int,
  // It's alone on its line, apart from the word Day.
  is_alone: Bool,
  // A date such as "9 Jan" that stands just before it, with no comma between.
  date: WrittenDate?,
}

// "3,5" is one number if every comma inside a word could be a decimal mark, unless what's before
// the commas is the days' numbers or their years.
pub fn has_decimal_commas(text: Str) -> Bool {
  var pairs = List<Pair>(), has_day_column = false
  for line in text.lines() {
    words = words_of(line)
    if words is [title, ..] and title.equals_no_case_ascii("day,") { has_day_column = true }
    for at, word in words {
      (before, some(after)) = word.cut(',') else continue
      if after.is_empty() { continue }
      earlier = words[max(at - 2, 0)..at]
      if ends_date(earlier, before) or (has_day_column and at == 0) { return false }
      if at == words.size - 1 and word.ends_with(",") { return false }
      (whole, fraction) = around_comma(word) else return false
      is_alone = words.size == if words[0].equals_no_case_ascii("day") { 2 } else { 1 }
      date = if earlier.any(other => other.ends_with(",")) {
        none
      } else {
        named_date_in(earlier)?.written
      }

      pairs.push(Pair { whole, fraction, is_alone, date })
    }
  }

  // The weather could rise or hold steady for a few days by chance, so it takes a week to be sure,
  // or else two digits after a comma.
  not follow_day_numbers(pairs) and not follow_years(pairs)
}

fn follow_day_numbers(pairs: [Pair]) -> Bool {
  wholes = pairs.map(pair => pair.whole)
  first_week = wholes[..min(wholes.size, week)]
  counts_up = first_week == List.filled_by(first_week.size, at => wholes[0] + at)
  if counts_up and pairs.any(pair => pair.fraction >= 10) { return true }
  pairs.all(pair => pair.is_alone)
    and Set.of(wholes).size >= week
    and counts_days(wholes.map(whole => some(whole)), has_gaps: true)
}

fn follow_years(pairs: [Pair]) -> Bool {
  start = pairs.first()?.date else return false
  (pairs.size >= week or pairs.any(pair => pair.fraction >= 10)) and pairs.all(pair => {
    pair.date is some(date)
      and date.year is none
      and 10 <= pair.whole <= 99
      and pair.whole == pairs[0].whole + new_years_between(start, date)
  })
}

// The 1 of "Jan 1,3" belongs to the date, but that of "9 Jan 1,3" doesn't.
fn ends_date(earlier: [Text], number: Str) -> Bool {
  var words: List<Text> = earlier
  words.push(number)
  named_date_in(words)?.end == words.size
}

// In a list such as "3,5, 4,2", a word ends with a separator too.
fn around_comma(word: Str) -> (Int, Int)? {
  (whole, fraction) = without_unit(word.trim_suffix(",")).cut(',')
  (Int(try i16.of(try whole.to_int())), try (try fraction).parse_digits(10))
}

pub fn with_decimal_points(line: Str) -> Text {
  words = line.split(' ').list().map(word => match word.cut(',') {
    (whole, some(rest)) if around_comma(word) is not none => "{whole}.{rest}"
    else => "{word}"
  })

  words.join(" ")
}
