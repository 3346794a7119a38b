// Days that are listed with no reading.
import ./helpers { DayNumber, rows_in, spell }
import ./pasted { Pasted }

test "a marker for a missing reading isn't knitted" {
  marker = each("-99", "-99.0", "-99.9F", "-9999")
  expect rows_in("2025-01-01, 34\n2025-01-02, {marker}\n2025-01-03, 30")
    == "Jan 1 34°, Jan 2 about 32°, Jan 3 30°"
}

const markers: List<Text> = [
  "-99", "−99.0", "-99.00C", "-99.9", "-99.90 °F", "-99.9F", "-999", "-999.0℃", "-9999",
  "-9999.00f",
]

// Each ? is a reading, and each ! is one that every day lacks.
const layouts: List<(Text, Text)> = [
  ("", "%Y-%m-%d|?"),
  ("", "%b %-d|!|?"),
  ("", "%-d|%b|%y|?"),
  ("Date|Rain|High\n", "%Y-%m-%d|0.2|?"),
  ("Date|High|Rain\n", "%Y-%m-%d|!|?"),
]

type Pattern = List<Bool> where 2 <= it.size <= 12

test "any marker gives the scarf that M would, wherever it stands" (
  first: DayNumber,
  is_missing: Pattern,
) {
  (heading, layout) = layouts[each(0..layouts.size)]
  lines = List.filled_by(is_missing.size, at => {
    spell(first + at, layout).replace("?", if is_missing[at] { "!" } else { "{at * at}.5C" })
  })

  text = "{heading}{lines.join("\n")}".replace("|", each(" ", ", ", "\t"))
  expect rows_in(text.replace("!", markers[each(0..markers.size)]))
    == rows_in(text.replace("!", "M"))
}

test "a number that's only near a marker is knitted" {
  expect rows_in("2025-01-01, 34\n2025-01-02, -98.9\n2025-01-03, 99\n2025-01-04, -99.1")
    == "Jan 1 34°, Jan 2 −98.9°, Jan 3 99°, Jan 4 −99.1°"
}

test "with no dates, a marker is refused, and its line is named" {
  expect rows_in("34\n-99\n30")
    == "Line 2 has “-99”, which marks a missing reading. Only a day with a date can be estimated."
  expect rows_in(each("-99\n34\n30", "34, -99, 30", "1, -99\n2, -99"))
    .starts_with("Line 1 has “-99”")
}

test "a first or last day with no reading copies its neighbor" {
  expect rows_in("2025-01-01, M\n2025-01-02, 41\n2025-01-03, 29\n2025-01-04,")
    == "Jan 1 about 41°, Jan 2 41°, Jan 3 29°, Jan 4 about 29°"
}

test "a first day with nothing after its date isn't skipped as a heading" {
  expect rows_in("Jan 1\nJan 2 41\nJan 3") == "Jan 1 about 41°, Jan 2 41°, Jan 3 about 41°"
}

type RunOfDays = Int where 0 <= it <= 20

test "each listed day at either end has a row, or is counted as left off" (
  first: DayNumber,
  before: RunOfDays,
  after: RunOfDays,
) {
  date = each("%Y-%m-%d", "%b %-d", "%-d %B %Y", "%-d-%b-%y", "%Y%m%d")
  (separator, gap) = each((" ", ""), (" ", " M"), (", ", ""), (", ", ","), ("\t", "\t-99"))
  readings: List<Text> =
    List.filled(before, gap) + ["{separator}41", "{separator}29"] + List.filled(after, gap)
  lines = List.filled_by(readings.size, at => "{spell(first + at, date)}{readings[at]}")
  year = Pasted(lines.join("\n")).year()

  (start, end) = (if before > 14 { 0 } else { before }, if after > 14 { 0 } else { after })
  expect year.days == List.filled(start + 1, 410) + List.filled(end + 1, 290)
  expect year.name_of(start) == spell(first + before, "%b %-d")
  expect year.estimated.size == start + end
  expect (year.left_off_start, year.left_off_end) == (before - start, after - end)
}
