// Days that are listed with no reading.
import ./helpers { DayNumber, rows_in, spell }
import ./pasted { Pasted }

test "a marker for a missing reading isn't knitted" {
  marker = each("-99", "-99.0", "-99.9F", "-9999")
  expect rows_in("2025-01-01, 34\n2025-01-02, {marker}\n2025-01-03, 30")
    == "Jan 1 34°, Jan 2 about 32°, Jan 3 30°"
}

const markers: List<Text> = [
  "-99", "−99.0", "-99.00C", "-99.9", "-99.90 °F", "-99.9F", "-999", "-999.0℃", "-9999",
  "-9999.00f",
]

// Each ? is a reading, and each ! is one that every day lacks.
const layouts: List<(Text, Text)> = [
  ("", "%Y-%m-%d|?"),
  ("", "%b %-d|!|?"),
  ("", "%-d|%b|%y|?"),
  ("Date|Rain|High\n", "%Y-%m-%d|0.2|?"),
  ("Date|High|Rain\n", "%Y-%m-%d|!|?"),
]

type Pattern = List<Bool> where 2 <= it.size <= 12

test "any marker gives the scarf that M would, wherever it stands" (
  first: DayNumber,
  is_missing: Pattern,
) {
  (heading, layout) = layouts[each(0..layouts.size)]
  lines = List.filled_by(is_missing.size, at => {
    spell(first + at, layout).replace("?", if is_missing[at] { "!" } else { "{at * at}.5C" })
  })

  text = "{heading}{lines.join("\n")}".replace("|", each(" ", ", ", "\t"))
  expect rows_in(text.replace("!", markers[each(0..markers.size)]))
    == rows_in(text.replace("!", "M"))
}

test "a number that's only near a marker is knitted" {
  expect rows_in("2025-01-01, 34\n2025-01-02, -98.9\n2025-01-03, 99\n2025-01-04, -99.1")
    == "Jan 1 34°, Jan 2 −98.9°, Jan 3 99°, Jan 4 −99.1°"
}

test "with no dates, a marker is refused, and its line is named" {
  expect rows_in("34\n-99\n30")
    == "Line 2 has “-99”, which marks a missing reading. Only a day with a date can be estimated."
  expect rows_in(each("-99\n34\n30", "34, -99, 30", "1, -99\n2, -99"))
    .starts_with("Line 1 has “-99”")
}

test "a first or last day with no reading copies its neighbor" {
  expect rows_in("2025-01-01, M\n2025-01-02, 41\n2025-01-03, 29\n2025-01-04,")
    == "Jan 1 about 41°, Jan 2 41°, Jan 3 29°, Jan 4 about 29°"
}

test "a first day with nothing after its date isn't skipped as a heading" {
  expect rows_in("Jan 1\nJan 2 41\nJan 3") == "Jan 1 about 41°, Jan 2 41°, Jan 3 about 41°"
}

type RunOfDays = Int where 0 <= it <= 20

test "each listed day at either end has a row, or is counted as left off" (
  first: DayNumber,
  before: RunOfDays,
  after: RunOfDays,
) {
  date = each("%Y-%m-%d", "%b %-d", "%-d %B %Y", "%-d-%b-%y", "%Y%m%d")
  (separator, gap) = each((" ", ""), (" ", " M"), (", ", ""), (", ", ","), ("\t", "\t-99"))
  readings: List<Text> =
    List.filled(before, gap) + ["{separator}41", "{separator}29"] + List.filled(after, gap)
  lines = List.filled_by(readings.size, at => "{spell(first + at, date)}{readings[at]}")
  year = Pasted(lines.join("\n")).year()

  (start, end) = (if before > 14 { 0 } else { before }, if after > 14 { 0 } else { after })
  expect year.days == List.filled(start + 1, 410) + List.filled(end + 1, 290)
  expect year.name_of(start) == spell(first + before, "%b %-d")
  expect year.estimated.size == start + end
  expect (year.left_off_start, year.left_off_end) == (before - start, after - end)
}

fn january(days: Int) -> Text {
  blanks = List.filled_by(days - 2, at => "\n2025-01-{(at + 3).zero_pad(2)},")
  "2025-01-01, 34\n2025-01-02, 41{blanks.join("")}"
}

test "two weeks at the end are copied, and a day more leaves them all off" {
  year = Pasted(january(16)).year()
  expect year.days == [340] + List.filled(15, 410) and year.estimated.size == 14
  expect rows_in(january(17)) == "Jan 1 34°, Jan 2 41°"
  expect Pasted(january(17)).year().left_off_end == 15
}

test "a run reaches the earliest and latest dates, in any order, and whatever isn't listed" {
  expect rows_in("2025-01-06, M\n2025-01-01, M\n2025-01-03, 9\n2025-01-04, 2\n2025-01-04, M")
    == "Jan 1 about 9°, Jan 2 about 9°, Jan 3 9°, Jan 4 2°, Jan 5 about 2°, Jan 6 about 2°"
  expect Pasted("2024-12-01, M\n2025-01-01, 9").year().left_off_start == 31
}

test "copied days count toward the 366, and days that are left off don't" {
  text = List.filled_by(365, at => "{spell(20_089 + at, "%Y-%m-%d")}, 5").join("\n")
  expect Pasted("{text}\n2026-01-01, M").year().days.size == 366
  expect rows_in("2024-12-31, M\n{text}\n2026-01-01, M").starts_with("These readings span 367 days")
  expect Pasted("2024-12-31, M\n{text}\n2026-06-01, M").year().days.size == 366
}

test "dates with no readings at all give no scarf" {
  text = each("2025-01-01, M\n2025-01-02,", "Jan 1\nJan 2", "Date,High\nJan 1,-99\nJan 2,M")
  expect rows_in(text) == "Paste a temperature for each day, or try a sample year."
}

test "a first day with no reading doesn't move the titles" {
  expect rows_in("Date Low High\nJan 1{each("", " M M", " -99 -99")}\nJan 2 20 F 34 F")
    == "Jan 1 about 34°, Jan 2 34°"
}
