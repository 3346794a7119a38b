import ./helpers { DayNumber, Degrees, rows_in, spell }

test "a reading that only a space parts from its date is a column of its own" {
  text = each("Jan 1 34, 20\nJan 2 41, 28", "2025-01-01 34, 20\n2025-01-02 41, 28")
  expect rows_in(text).ends_with("Pick the one to knit.")
  expect rows_in(text, chosen: 1) == "Jan 1 34°, Jan 2 41°"
  expect rows_in(text, chosen: 2) == "Jan 1 20°, Jan 2 28°"
}

test "two digits that only change at New Year stay the year" {
  expect rows_in("28 Feb 24, 34\n1 Mar 24, 40") == "Feb 28 34°, Feb 29 about 37°, Mar 1 40°"
  expect rows_in("2 Jan 25, 8\n30 Dec 24, 2\n31 Dec 24, 4")
    == "Dec 30 2°, Dec 31 4°, Jan 1 about 6°, Jan 2 8°"
}

type Days = List<(Degrees, Degrees)> where 1 <= it.size <= 8

test "a log is read the same with a space after its dates as with a separator" (
  first: DayNumber,
  more: Days,
) {
  set_time_limit(120s)
  date = each(
    "%b %-d",
    "%a %-d %B",
    "%-d-%b-%y",
    "%B %-d %Y",
    "%Y-%m-%d",
    "%Y-%m-%d 08:00",
    "%Y%m%d",
    "%-m/%-d",
  )
  (heading, ending) = each(("", ""), ("", ".5"), ("Date|Low|High\n", " F"), ("Date?Low|High\n", ""))

  // The first two readings differ too much to be a year.
  days: List<(Degrees, Degrees)> = [(34, 20), (41, 28)] + more
  lines = List.filled_by(
    days.size,
    at => "{spell(first + at, date)}?{days[at].0}{ending}|{days[at].1}{ending}",
  )
  text = "{heading}{lines.join("\n")}"
  (separator, chosen) = (each(", ", "\t"), each(none, some(1), some(2)))
  expect rows_in(text.replace("?", " ").replace("|", separator), chosen: chosen)
    == rows_in(text.replace("?", separator).replace("|", separator), chosen: chosen)
}

test "two digits that change on any other day are readings" {
  expect rows_in("Jan 1 34, 20\nJan 2 35, 28", chosen: 1) == "Jan 1 34°, Jan 2 35°"
  expect rows_in("Jan 1 34, 20\nJan 2 33, 28", chosen: 1) == "Jan 1 34°, Jan 2 33°"
  expect rows_in("Dec 31 34, 20\nJan 1 33, 28", chosen: 1) == "Dec 31 34°, Jan 1 33°"
  expect rows_in("Jan 1 -12, 20\nJan 2 -12, 28", chosen: 1) == "Jan 1 −12°, Jan 2 −12°"
  expect rows_in("January 1, 2025 34, 20\nJanuary 2, 2025 34, 28", chosen: 2)
    == "Jan 1 34°, Jan 2 34°"
}

test "the second column never stands in for a first that's missing, or can't be read" {
  text = "Jan 1 34, 20\nJan 2 ?, 28\nJan 3 30, 15"
  expect rows_in(text.replace("?", each("M", "-", "-99", "-9999")), chosen: 1)
    == "Jan 1 34°, Jan 2 about 32°, Jan 3 30°"
  expect rows_in(text.replace("?", each("410", "4l")), chosen: 1).starts_with("Line 2 has “4")
  expect rows_in(text.replace("?", "41 cold"), chosen: 2) == "Jan 1 20°, Jan 2 28°, Jan 3 15°"
  expect rows_in("Jan 1 34, 20\nJan 2 41 cold,", chosen: 1) == "Jan 1 34°, Jan 2 41°"
  expect rows_in("Jan 1 34/20, 0.1\nJan 2 41/28, 0").starts_with("Line 1 has “34/20”")
}

test "a time, a weekday or a row's number is no reading" {
  line = each(
    "Jan # 10 am",
    "Jan # 10am",
    "Jan # at 7:30",
    "Jan # 0700",
    "# Jan 25 8:00",
    "# - Jan - 25",
    "2025-01-0# 08:00:00 +0100",
    "2025-01-0# Wed",
    "#. Jan #",
  )
  expect rows_in("{line.replace("#", "1")}, 34\n{line.replace("#", "2")}, 41")
    == "Jan 1 34°, Jan 2 41°"
  expect rows_in("1. Jan 31 3.5, 1\n2. Feb 1 2.5, 0", chosen: 1) == "Jan 31 3.5°, Feb 1 2.5°"
}

test "a title stays above the column that its separators put it above" {
  expect rows_in("Date, Temp\n2025-01-01 12, 34\n2025-01-02 12, 41") == "Jan 1 34°, Jan 2 41°"
  expect rows_in("Date,High,Low\nJan 1 34, 20, cold\nJan 2 41, 28") == "Jan 1 34°, Jan 2 41°"
}

test "a heading that mentions a date gives up no reading" {
  heading = each("Jan 1 - 7, Boston", "Since Jan 1 7 stations, Boston")
  expect rows_in("{heading}\n1 Jan 25, 34\n2 Jan 25, 41") == "Jan 1 34°, Jan 2 41°"
}

test "the year isn't knitted on a line that has nothing after it" {
  expect rows_in("30 Dec 24\n31 Dec 24, 41\n1 Jan 25")
    == "Dec 30 about 41°, Dec 31 41°, Jan 1 about 41°"
}
