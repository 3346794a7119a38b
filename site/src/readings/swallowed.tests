import ./helpers { DayNumber, rows_in, spell }

test "a reading that only a space parts from its date is a column of its own" {
  text = each("Jan 1 34, 20\nJan 2 41, 28", "2025-01-01 34, 20\n2025-01-02 41, 28")
  expect rows_in(text).ends_with("Pick the one to knit.")
  expect rows_in(text, chosen: 1) == "Jan 1 34°, Jan 2 41°"
  expect rows_in(text, chosen: 2) == "Jan 1 20°, Jan 2 28°"
}

test "two digits that only change at New Year stay the year" {
  expect rows_in("28 Feb 24, 34\n1 Mar 24, 40") == "Feb 28 34°, Feb 29 about 37°, Mar 1 40°"
  expect rows_in("2 Jan 25, 8\n30 Dec 24, 2\n31 Dec 24, 4")
    == "Dec 30 2°, Dec 31 4°, Jan 1 about 6°, Jan 2 8°"
}

type Degrees = Int where -40 <= it <= 110
type Days = List<(Degrees, Degrees)> where 1 <= it.size <= 8

test "a log is read the same with a space after its dates as with a separator" (
  first: DayNumber,
  more: Days,
) {
  set_time_limit(120s)
  date = each(
    "%b %-d",
    "%a %-d %B",
    "%-d-%b-%y",
    "%B %-d %Y",
    "%Y-%m-%d",
    "%Y-%m-%d 08:00",
    "%Y%m%d",
    "%-m/%-d",
  )
  (heading, ending) = each(("", ""), ("", ".5"), ("Date|Low|High\n", " F"), ("Date?Low|High\n", ""))

  // The first two readings differ too much to be a year.
  days: List<(Degrees, Degrees)> = [(34, 20), (41, 28)] + more
  lines = List.filled_by(
    days.size,
    at => "{spell(first + at, date)}?{days[at].0}{ending}|{days[at].1}{ending}",
  )
  text = "{heading}{lines.join("\n")}"
  (separator, chosen) = (each(", ", "\t"), each(none, some(1), some(2)))
  expect rows_in(text.replace("?", " ").replace("|", separator), chosen: chosen)
    == rows_in(text.replace("?", separator).replace("|", separator), chosen: chosen)
}
