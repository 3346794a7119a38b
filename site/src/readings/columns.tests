// Which column is knitted, and when the knitter has to say.
import ./helpers { DayNumber, Degrees, and_a_half, question, rows_in, spell }
import ./pasted { Pasted }

test "the rain isn't knitted when no title names a temperature" {
  text = each(
    "Jan 1, 34, 0.1\nJan 2, 41, 0\nJan 3, 29, 0.3",
    "2025-01-01, 34, 0.1\n2025-01-02, 41, 0\n2025-01-03, 29, 0.3",
    "DATE,TMIN,PRCP\n2025-01-01,34,0.1\n2025-01-02,41,0\n2025-01-03,29,0.3",
  )
  expect rows_in(text) == question
  expect rows_in(text, chosen: 1) == "Jan 1 34°, Jan 2 41°, Jan 3 29°"
  expect rows_in("DATE,PRCP,TMIN\n2025-01-01,0.1,34\n2025-01-02,0,41") == question
}

// Every measurement ends in a half, so that none of them counts the days or is a year.
type Measurements = List<(Degrees, Degrees)> where 2 <= it.size <= 9

// Whatever says which day a line is about. A # is the line's number.
const labels: List<Text> = [
  "", "#|", "%-d|", "Day %-d|", "%b %-d|", "%-d|%b|%y|", "%Y-%m-%d|", "%Y%m%d|", "#|%Y-%m-%d|",
  "%Y-%m-%d|%j|", "%b %-d|#|", "%Y|%j|", "%Y|%-m|%-d|", "%-d|%-m|%Y|", "72503|%Y-%m-%d|",
]

fn line_of(first: Int, at: Int, label: Str, cells: Str) -> Text {
  "{spell(first + at, label).replace("#", "{at + 1}")}{cells}"
}

test "of two measurements that no title tells apart, just the one that she picks is knitted" (
  first: DayNumber,
  days: Measurements,
) {
  set_time_limit(120s)
  label = labels[each(0..labels.size)]
  heading = each("", "Boston highs and rain this winter\n", "Daily high temperatures\n")
  lines =
    List.filled_by(days.size, at => line_of(first, at, label, "{days[at].0}.5|{days[at].1}.5"))
  text = "{heading}{lines.join("\n")}".replace("|", each(" ", ", ", "\t"))
  expect rows_in(text) == question

  pasted = Pasted(text)
  [.., left, right] = pasted.columns() else panic("both are offered")
  expect pasted.year(chosen: left.position).days == days.map(day => and_a_half(day.0))
  expect pasted.year(chosen: right.position).days == days.map(day => and_a_half(day.1))
}

test "a single measurement is knitted without asking, however its days are labeled" (
  first: DayNumber,
  days: Measurements,
) {
  label = labels[each(0..labels.size)]
  lines = List.filled_by(days.size, at => line_of(first, at, label, "{days[at].0}.5"))
  text = lines.join("\n").replace("|", each(" ", ", ", "\t"))
  expect Pasted(text).year().days == days.map(day => and_a_half(day.0))
}

test "a count of the days, a year or a title leaves nothing to ask" {
  text = each(
    "1, 34\n2, 41\n3, 29",
    "9 Jan 25 34\n10 Jan 25 41\n11 Jan 25 29",
    "Day,Max,Min,Rain\n1,34,20,0\n2,41,28,0.1\n3,29,15,0",
    "0,2025-01-01,34\n1,2025-01-02,41\n2,2025-01-03,29",
    "2025-01-01, 34, 1013\n2025-01-02, 41, 998\n2025-01-03, 29, 1004",
    "Date,High\n34\n41\n29",
    "High,Low\n2025-01-01,34,20\n2025-01-02,41,28\n2025-01-03,29,15",
    "High Low Notes\nJan 1 34 20\nJan 2 41 28\nJan 3 29 15",
  )
  expect Pasted(text).year().days == [340, 410, 290]
}

test "a week of numbered days may skip some, run backward or name its year" {
  (days, label) = each(
    ([9, 10, 12, 13, 14, 15, 16], "#"),
    ([40, 41, 43, 44, 45, 46, 47], "#"),
    ([16, 15, 14, 13, 12, 11, 10], "#"),
    ([9, 10, 11, 12, 13, 14, 15], "# Mai 25"),
  )
  text = days.map(day => "{label.replace("#", "{day}")} 3.5").join("\n")
  expect Pasted(text).year().days == List.filled(7, 35)
}

test "readings aren't passed over for the rain because they rise, or are too large" {
  text = each(
    "2025-01-01, 34, 0.1\n2025-01-02, 35, 0\n2025-01-03, 36, 0.3",
    "20, 0.1\n25, 0\n28, 0.3",
    "Jan 1, 34, 0.1",
    "Jan 1, 275.2, 0.1\nJan 2, 271.9, 0",
  )
  expect rows_in(text) == question
}

test "a short first line hides no rival" {
  first = each("2025-01-01", "2025-01-01,", "2025-01-01, 0.2")
  expect rows_in("{first}\n2025-01-02, 0.1, 41\n2025-01-03, 0, 29") == question
}

test "a title that may be above the wrong column doesn't choose it" {
  expect rows_in("Rain,High\n2025-01-01,0.1,34\n2025-01-02,0,41") == question
}

test "neither the rain, the days nor the year is knitted because every reading is missing" {
  expect rows_in("Date,High,Rain\n2025-01-01,M,0.1\n2025-01-02,,0") == question
  expect rows_in("9 Jan 25 M\n10 Jan 25 M").starts_with("Paste a temperature for each day")
  expect rows_in("1, M\n2, M").starts_with("Line 1 has “M”")
}

test "a prepared sheet's bare dates hide no rival" {
  (heading, date) =
    each(("", "Jan #"), ("", "2025-01-0#"), ("Year Month Day PRCP TMIN\n", "2025 1 #"))
  lines =
    List.filled_by(5, at => date.replace("#", "{at + 1}") + if at == 1 { " 0.1 41" } else { "" })
  expect rows_in("{heading}{lines.join("\n")}") == question
}
