// Logs as people keep them, with units and the names of months.
import time { Date }
import ../rules/temperature { Temperature }
import ./helpers { DayNumber, Measured, days_in, rows_in, spell, written }
import ./pasted { Pasted }
import ./problem { Problem }

test "a reading can have its unit written in any of the usual ways" {
  expect days_in("Jan 1 34f\nJan 2 41º\nJan 3 29℉") == [340, 410, 290]
  expect days_in("Jan 1 3c\nJan 2 -4℃") == [30, -40]
}

type Days = List<Measured> where 1 <= it.size <= 12

test "a unit changes no reading, wherever it stands" (days: Days) {
  unit = each("c", "f", "C", " f", "°c", " °f", "º", "ºC", " ºf", "℃", " ℉")
  (label, point, between) = each(
    ("", ".", "\n"),
    ("", ",", "\n"),
    ("", ".", " "),
    ("", ".", ", "),
    ("", ",", ", "),
    ("Jan # ", ".", "\n"),
    ("2025-01-#, ", ",", "\n"),
  )
  entries = List.filled_by(days.size, at => {
    "{label.replace("#", "{at + 1}")}{written(days[at]).replace(".", point)}{unit}"
  })

  expect days_in(entries.join(between)) == days
}

test "a high and a low together are refused" {
  expect days_in("Jan 1 34/20\nJan 2 41/28") fails Problem.bad_temperature(1, "34/20")
  expect days_in("Jan 1 34/20 0.1") fails Problem.bad_temperature(1, "34/20")
  expect days_in("1 34/20\n2 41/28") fails Problem.bad_temperature(1, "34/20")
  expect days_in("Day,High/Low,Rain\n1,34/20,0") fails Problem.bad_temperature(2, "34/20")
}

test "a title isn't taken to be above the day of the month" {
  expect days_in("Date High Low\nJan 1 34 20\nJan 2 41 28") == [340, 410]
  expect days_in("Date,High,Low\nJanuary 1, 2025,34,20") == [340]
  expect days_in("Temperature\n1, 34\n2, 41") == [340, 410]
}

test "a comma after a date isn't a decimal mark" {
  expect days_in("Jan 1,3\nJan 2,4") == [30, 40]
  expect days_in("Day, High\n1,3\n2,4") == [30, 40]
  expect days_in("Day, High\n1, 1,3\n2, 2,4") == [13, 24]
  expect days_in("1 Jan 1,3\n2 Jan 2,4") == [13, 24]
}

const spellings_without_year: List<Text> = [
  "%b %-d", "%-d %b", "%-d-%b", "%B %d", "%a, %b. %-dth", "%a %-d %B",
]

const spellings_with_year: List<Text> = [
  "%-d-%b-%y", "%B %-d, %Y", "%-d %B %Y", "%A, %B %-d, %Y", "%Y %b %d", "%Y-%m-%d",
]

const spellings: List<Text> = spellings_without_year + spellings_with_year

test "whichever column is picked, it's a reading that's knitted" (first: DayNumber) {
  spelling = spellings[each(0..spellings.size)]
  heading = each("", "Date|High|Low\n")
  text = "{heading}{spell(first, spelling)}|44|-3\n{spell(first + 1, spelling)}|41|0"
  pasted = Pasted(text.replace("|", each(" ", ",", ", ", "\t")))
  offered = pasted.columns().map(column => column.position)
  expect offered.size == 2
  for chosen in 0..7 {
    if heading.is_empty() and not offered.has(chosen) {
      expect pasted.year(chosen: chosen) fails Problem.no_column
    } else {
      expect pasted.year(chosen: chosen).days
        == if chosen == offered[1] { [-30, 0] } else { [440, 410] }
    }
  }
}

test "a date never stands in for a reading that can't be read" (day: DayNumber) {
  set_time_limit(120s)
  spelling = spellings[each(0..spellings.size)]
  reading = each("34/20", "12/5", "34deg", "mild")
  text = "{spell(day, spelling)}{each(" ", ",", ", ", "\t")}{reading}"
  expect days_in(text) fails Problem.bad_temperature(1, _)
  _ = days_in(text) catch problem { expect problem.message().contains("“{reading}”") }
}

test "a year of two digits that stands apart is told from the readings by the titles" (
  first: DayNumber,
) {
  (spelling, separator) = each(("%-d %b %y", " "), ("%b %-d, %y", ","))
  text = "Date|High|Low\n{spell(first, spelling)}|44|20\n{spell(first + 2, spelling)}|40|28"
  expect days_in(text.replace("|", separator)) == [440, 420, 400]
  expect days_in("Date High Low\nJan 1, 23 44 20") fails Problem.bad_temperature(2, "23 44 20")
  expect days_in("Day,Month,Year,Max\n28,Feb,24,2\n1,Mar,24,6") == [20, 40, 60]
  expect days_in("Date High Low\nJan 1 25 20\nJan 2 25 18") == [250, 250]
}

test "no day's number or year stands in for a high and a low" (first: DayNumber) {
  spelling = each("%-d", "Day %-d", "%a %-d", "%-d %b %y")
  text = [0, 1, 4].map(day => "{spell(first + day, spelling)} 34/20").join("\n")
  expect days_in(text) fails Problem.bad_temperature(1, "34/20")
}

test "a label such as 1/9 isn't a high and a low" {
  text = each("1/9, 34\n1/10, 41", "34, 1/9\n41, 1/10", "1, 1/9, 34\n2, 1/10, 41")
  expect days_in(text) == [340, 410]
}

test "a month with no day is only a label" {
  expect days_in("Jan 34\nJan 29") == [340, 290]
  expect days_in("Jan, 3\nFeb, 4") == [30, 40]
  expect days_in("Month,High,Low\nJan,3,1\nJan,5,2") == [30, 50]
  expect days_in("January\n3 4 5") == [30, 40, 50]
}

test "under a title of Month alone, the number after a month is its reading" {
  expect days_in("Month High Low\nJan 3 1\nJan 5 2") == [30, 50]
}

test "a Day column that counts through the year isn't a day of the month, or a reading" {
  expect days_in("Month,Day,Max\n2,32,4\n2,33,6") == [40, 60]
  expect days_in("Month,Day,Max\n1,31,2\n2,32,4\n2,33,6") == [20, 40, 60]
}

type Step = repeat | next | skip_one | skip_two_weeks
type Steps = List<Step> where it.size <= 24

table days_taken(step: Step) -> Int {
  :repeat         => 0
  :next           => 1
  :skip_one       => 2
  :skip_two_weeks => 15
}

// It gets a tenth of a degree warmer each day, so each row's reading says which day it is.
fn log_of(days: [Int], spelling: Str) -> Text {
  days.map(day => "{spell(day, spelling)}|{written(day - days[0])}").join("\n")
}

const spellings_in_columns: List<(Text, Text)> = [
  ("Year|Month|Day|Max", "%Y|%-m|%-d"),
  ("Day|Month|Year|Max", "%d|%m|%y"),
  ("Year|Month|Day|Max", "%Y|%b|%-d"),
]

const rarer_spellings: List<Text> = [
  "%a %Y/%m/%d", "%Y-%m-%d %A", "%Y.%m.%d.", "%Y%m%d", "%d%b%Y", "%b%-d %Y", "%-dth of %B %Y",
]

test "each day gets one row, however its date is written" (first: DayNumber, steps: Steps) {
  set_time_limit(120s)
  ways = (spellings + rarer_spellings).map(pattern => (Text(), pattern)) + spellings_in_columns
  (heading, spelling) = ways[each(0..ways.size)]
  var listed: List<Int> = [first], last: Int = first
  for step in steps {
    for _ in 0..days_taken(step) {
      last += 1

      // Without a year, Feb 29 is a day only if it's listed.
      if spellings_without_year.has(spelling) and spell(last, "%b %d") == "Feb 29" { break }
    }

    listed.push(last)
  }

  year = Pasted("{heading}\n{log_of(listed, spelling)}".replace("|", each(" ", ",", "\t"))).year()
  expect year.days == List.filled_by(last - first + 1, row => row)
  for row in 0..year.days.size {
    expect year.name_of(row) == spell(first + row, "%b %-d")
    expect year.estimated.has(row) != listed.has(first + row)
  }
}

test "a year with no number ends before its first date comes round again" {
  (month, day) = each((1, 1), (2, 28), (3, 1), (12, 31))
  year = each(2023, 2024)
  first = Date { year, month, day }
  days = first.through(Date { year: year + 1, month, day }).map(date => Int(date.day_number()))
  expect days_in(log_of(days[..days.size - 1], "%b %-d").replace("|", " ")).size == days.size - 1
  expect days_in(log_of(days, "%b %-d").replace("|", " ")) fails Problem.steps_back(366 | 367)
}

test "no day is left out for sharing a line, whichever column is picked" (
  first: DayNumber,
  chosen: u8,
) {
  spelling = spellings[each(0..spellings.size)]
  heading = each("", "Date|High|Date|High\n")
  text = "{heading}{spell(first, spelling)}|34|{spell(first + each(1, 181), spelling)}|41"
  separator = each(" ", ", ", "\t")
  (pasted, column) = (Pasted(text.replace("|", separator)), Int(chosen) % 8)
  if separator == " " and spelling.has(',') {
    // The line is cut at the dates' own commas, which leaves no number.
    expect pasted.year(chosen: column) fails Problem.bad_temperature(_, _)
  } else {
    expect pasted.year(chosen: column) fails Problem.second_date(_)
  }
}

test "a day can have other dates among its details" {
  text = each(
    "2025-01-01,2025-01-02,34",
    "2025-01-01,34,2025-01-02T06:00",
    "Date,High,Record set,Record\n2025-01-01,34,1998-01-01,61",
    "Date High Notes\nJan 1 34 may snow 2 in",
  )
  expect days_in(text) == [340]
  expect Pasted("2025-01-01,34,2025-01-01T07:12,0.5").year(chosen: 1).days == [340]
}

test "a day isn't given the reading of another on its line" (first: DayNumber) {
  spelling = spellings_without_year[each(0..spellings_without_year.size)]
  text = "{spell(first, spelling)}|34|{spell(first + 1, spelling)}|41"
  message = "{days_in(text.replace("|", each(", ", "\t"))).size}" catch problem {
    problem.message()
  }

  expect message == "Line 1 has a second date. Put each day on a line of its own."
}

test "20°C isn't knitted as colder than 38°F" {
  expect rows_in("Jan 1 38°F\nJan 2 20°C")
    == "Line 2 changes between °C and °F. Give every reading in the same scale."
}

const scales: List<(Text, Text)> = [
  ("c", "f"), ("C", "F"), (" C", " F"), ("°C", "°F"), (" °c", " °f"), ("° C", "° F"), ("ºC", "ºF"),
  ("℃", "℉"),
]

test "readings are knitted together just when they're in one scale" (days: Days, spelling: u8) {
  (celsius, fahrenheit) = scales[Int(spelling) % scales.size]
  (label, between) = each(("", "\n"), ("", " "), ("", ", "), ("Jan # ", "\n"), ("2025-01-#,", "\n"))
  entries = List.filled_by(days.size, at => {
    "{label.replace("#", "{at + 2}")}{written(days[at])}{celsius}"
  })

  text = "{label.replace("#", "1")}7.5?{between}{entries.join(between)}"
  expect rows_in(text.replace("?", fahrenheit)).contains("changes between °C and °F")
  expect days_in(text.replace("?", celsius)) == [75] + days
}

test "each column can have its own scale" {
  pasted = Pasted("2025-01-01, 41°F, 5°C\n2025-01-02, 50, 10°C")
  expect pasted.year(chosen: 1).days == [410, 500] and pasted.year(chosen: 2).days == [50, 100]
}

test "a line with a reading is never a heading, whatever its date is like" (
  first: DayNumber,
  days: Days,
) {
  (spelling, is_date) = each(
    ("", false),
    ("%-d|", false),
    ("%-m/%-d|", true),
    ("%-m-%-d|", false),
    ("%Y-%m-O|", false),
    ("%a|%b %-d|", true),
    ("Boston|%b %-d|", true),
  )
  heading =
    each("", "Station 12\n", "2025|Boston\n", "Kept since Jan 1 at 7 am\n", "52.5|13.4\nBoston\n")
  top = List.filled_by(days.size, at => "{spell(first + at, spelling)}{written(days[at])}\n")
  rest = "{if spelling.starts_with("Boston") { "Boston|" } else { "" }}{log_of([first + days.size], "%Y-%m-%d")}"
  pasted = Pasted("{heading}{top.join("")}{rest}".replace("|", each(" ", ", ", "\t")))
  expect pasted.heading_count() == heading.lines().size
  if is_date {
    expect pasted.year().days == days + [0]
  } else {
    expect pasted.year() fails Problem.bad_date(_)
  }
}

test "whatever follows a line's reading, that reading is knitted" (
  first: DayNumber,
  days: Days,
  spelling: u8,
  odd_line: u8,
) {
  separator = each(" ", ",", ", ", ";", "\t")
  ending = match separator {
    " " => each(",", ";", "\t", ", \t")
    "," | ", " => each(",", ";", "\t", ",cold; wet", `,"cold; wet"`, ",cold\twet")
    else => each("|", "\t", "|cold, wet")
  }

  all: List<Temperature> = [35] + days + [-20]
  lines = List.filled_by(all.size, at => {
    date = spell(first + at, spellings[Int(spelling) % spellings.size])
    "{date}|{written(all[at])}{if at == Int(odd_line) % all.size { ending } else { "" }}"
  })

  expect days_in(lines.join("\n").replace("|", separator)) == all
}

test "a date's year isn't knitted when the reading after it is blank" {
  text = "1 Jan 25|3\n2 Jan 25|\n3 Jan 25|\n4 Jan 25|\n5 Jan 25|7"
  expect days_in(text.replace("|", each(", ", ";", "\t"))) == [30, 40, 50, 60, 70]
}

// A heading, and a line in which ? stands for the reading.
const layouts: List<(Text, Text)> = [
  ("Date|Rain|High\n", "%Y-%m-%d|0.2|?"),
  ("Date|Max|Rain\n", "%b %-d|?|0.2"),
  ("Date|Wind|Rain|Temp\n", "%-d %b|9|0.2|?"),
  ("", "%-d|%b|%y|?"),
  ("", "%b %-d|%y|?"),
]

fn laid_out(first: Int, pattern: Str, readings: [Text]) -> List<Text> {
  List.filled_by(readings.size, at => spell(first + at, pattern).replace("?", readings[at]))
}

test "a missing reading changes no other day's" (first: DayNumber, days: Days, odd_line: u8) {
  (heading, pattern) = layouts[each(0..layouts.size)]
  all: List<Temperature> = days + [-20]
  gap = Int(odd_line) % days.size
  var lines = laid_out(first, pattern, all.map(written))
  (before, after) = spell(first + gap, pattern).cut('?')
  lines[gap] = each("{before}M{after else ""}", "{before.trim_suffix("|")}")
  year = Pasted("{heading}{lines.join("\n")}".replace("|", each(" ", ", ", "\t"))).year()
  expect year.days[..gap] + year.days[gap + 1..] == all[..gap] + all[gap + 1..]
}

test "no other number stands in for readings that can't be read" (first: DayNumber, days: Days) {
  undated: List<(Text, Text)> = [("", "%-d|?"), ("", "Day|%-d|?"), ("Day|High|Rain\n", "%-d|?|0")]
  (heading, pattern) = (layouts + undated)[each(0..layouts.size + undated.size)]
  unit = each("deg", "˚F", "*")
  readings = (days + [-20]).map(day => "{written(day)}{unit}")
  text =
    "{heading}{laid_out(first, pattern, readings).join("\n")}".replace("|", each(" ", ", ", "\t"))
  expect rows_in(text).contains("has “{readings[0]}”")
}

type Unsigned = Int where 0 <= it <= 110
type Entries = List<(Unsigned, Bool)> where 7 <= it.size <= 20

test "a log of a week or more is read the same with no space after its commas" (
  first: DayNumber,
  entries: Entries,
) {
  spelling = each("%-d", "Day %-d", "%-d %b %y", "%b %-d %y")
  var lines = List<Text>(), day: Int = first
  for (degrees, skips_a_day) in entries {
    lines.push("{spell(day, spelling)},{degrees}")
    day += if skips_a_day { 2 } else { 1 }
  }

  text = lines.join("\n")
  expect days_in(text) == days_in(text.replace(",", ", "))
}

test "the word high in a phrase doesn't get the year knitted" {
  expect days_in("Daily high temperatures\n5 Aug 25 84\n6 Aug 25 79") == [840, 790]
}

test "a phrase above a log of one column changes no reading" (first: DayNumber, days: Days) {
  heading = each("Daily high temperatures", "Boston highs", "My log of temps", "Temperatures")
  pattern = each("%-d|?", "Day %-d|?", "%a %-d|?", "%-d %b %y|?", "%b %-d %y|?", "%Y-%m-%d|?")
  all: List<Temperature> = days + [-20]
  text = laid_out(first, pattern, all.map(written)).join("\n").replace("|", each(" ", ", "))
  expect days_in("{heading}\n{text}") == all
}

test "a log dated 1/9 or 9/1 is read as it would be with the months' names" (
  first: DayNumber,
  steps: Steps,
  missing: u8,
) {
  set_time_limit(120s)

  // Two weeks of days settle which number is the month, and then the log may skip or repeat some.
  var days = List.filled_by(14, at => first + at)
  for step in steps { days.push(days[days.size - 1] + days_taken(step)) }
  var readings = days.map(day => "|{written(day - first)}")
  readings[Int(missing) % readings.size] = each("", "|M")
  (heading, separator) = each(("", " "), ("", ","), ("Date|High\n", ", "), ("Date|High\n", "\t"))
  logs = ["%b %-d", each("%-m/%-d", "%d/%m")].map(spelling => {
    lines = List.filled_by(days.size, at => "{spell(days[at], spelling)}{readings[at]}")
    "{heading}{lines.join("\n")}".replace("|", separator)
  })

  expect rows_in(logs[1]) == rows_in(logs[0])
}
