// With no dates, a day that's passed over would put every later one a row early.
import ./helpers { Degrees, rows_in }

test "a blank line between two readings with no date or label is refused" {
  expect rows_in(each("High\n34\n\n35", "High\tLow\n34\t20\n\t\n35\t21")).starts_with("Line 3 ")
}

test "a first day with no reading isn't skipped as a heading" {
  expect rows_in("High\nNA\n34\n35").starts_with("Line 2 has “NA”")
  expect rows_in("34deg\n35\n36").starts_with("Line 1 has “34deg”")
  expect rows_in("34/20\n35\n36").starts_with("Line 1 has “34/20”")
}

test "other blank lines are passed over" {
  expect rows_in(each("High\n\n34\n35\n\n", "Mon 34\n\nTue 35")) == "Day 1 34°, Day 2 35°"
  expect rows_in("Jan 1 34\n\nJan 2 35") == "Jan 1 34°, Jan 2 35°"
  expect rows_in("1 2 3 4 5 6 7\n\n8 9 10 11 12 13 14").ends_with("Day 14 14°")
}

// Each ends in a half, so that none of them counts the days.
type Days = List<Degrees> where 3 <= it.size <= 9

// A heading, and a line in which ? stands for the reading.
const unlabeled: List<(Text, Text)> = [
  ("", "?"),
  ("High\n", "?"),
  ("My weather\n\nHigh\n\n", "?"),
  ("High|Low\n", "?|-50.5"),
  ("Rain|High\n", "0.2|?"),
  ("High|Sky\n", "?|fog"),
]

// A # is the day's number.
const labeled: List<(Text, Text)> = [
  ("", "#|?"),
  ("", "Mon|?"),
  ("", "?|Mon"),
  ("", "Day #|?"),
  ("", "#. Mai|?"),
  ("", "2026|1|#|?"),
  ("Day|High\n", "#|?"),
  ("High|Day\n", "?|#"),
  ("Nr|High\n", "#|?"),
]

fn lines_of(days: Days, pattern: Str) -> List<Text> {
  List.filled_by(days.size, at => pattern.replace("#", "{at + 1}").replace("?", "{days[at]}.5"))
}

test "whichever day has no reading, the paste is refused at its line" (days: Days, odd_line: u8) {
  (heading, pattern) = (unlabeled + [("Day|High\n", "Mon|?")])[each(0..=unlabeled.size)]
  written = each("", "NA", "M", "-", "-99", "34deg", "-3.5*")
  at = Int(odd_line) % days.size
  var lines = lines_of(days, pattern)
  lines[at] =
    (if each(false, true) { pattern } else { pattern.replace("-50.5", "?") }).replace("?", written)

  // A wholly blank line at either end is no day, and spaces can't show a blank cell.
  is_blank = lines[at].replace("|", "").is_empty()
  if is_blank and at is 0 or is_blank and at == days.size - 1 { return }
  separator = if written.is_empty() { each(", ", "\t") } else { each(" ", ", ", "\t") }
  expect rows_in("{heading}{lines.join("\n")}".replace("|", separator))
    .starts_with("Line {heading.lines().size + at + 1} ")
}

test "a blank line is refused just if it's between days that nothing names" (
  days: Days,
  place: u8,
) {
  layout = each(0..unlabeled.size + labeled.size)
  (heading, pattern) = (unlabeled + labeled)[layout]
  separator = each(" ", ", ", "\t")
  var lines = lines_of(days, pattern)
  whole = rows_in("{heading}{lines.join("\n")}".replace("|", separator))
  expect whole.starts_with("Day 1 ")

  at = Int(place) % (days.size + 1)
  lines.insert(at, each("", "|"))
  found = rows_in("{heading}{lines.join("\n")}".replace("|", separator))
  if layout < unlabeled.size and 0 < at < days.size {
    expect found.starts_with("Line {heading.lines().size + at + 1} ")
  } else {
    expect found == whole
  }
}

test "a heading that's a little like a missing day is still a heading" {
  text = each(
    "2024/25\n34\n35",
    "24/7 weather\n34\n35",
    "7am\n34\n35",
    "2m_temp\n34\n35",
    "High\n----\n34\n35",
    "Boston,\nMon,34\nTue,35",
    "Day,24h\nMon,34\nTue,35",
    "Day,Depth,High\n,m,F\n1,9,34\n2,2,35",
  )
  expect rows_in(text) == "Day 1 34°, Day 2 35°"
}

test "a blank line is refused before she's asked for a column" {
  expect rows_in("34, 0.1\n\n41, 0").starts_with("Line 2 is blank")
}
