fn year_of(lines: [(Str, Temperature)]) -> Year {
  from_readings(List.filled_by(lines.size, at => {
    (written, temperature) = lines[at]
    Reading { line: at + 1, date: Date.parse(written) else panic("that's a date"), temperature }
  }))
}

test "readings are put in order, across a new year" {
  year = year_of([("2027-01-01", 30), ("2026-12-30", 10), ("2026-12-31", -20)])
  expect year.days == [10, -20, 30] and year.estimated.is_empty()
  expect year.name_of(0) == "Dec 30" and year.name_of(2) == "Jan 1"
  expect year.landmark(1) is none and year.landmark(2) == "Jan"
}

test "missing days are estimated, and a leap day is one of them" {
  year = year_of([("2024-02-27", 0), ("2024-03-01", 90)])
  expect year.days == [0, 30, 60, 90] and year.estimated == [1, 2]
}

test "an estimate between two tenths leans to the earlier reading, rising or falling" {
  year = year_of([("2026-01-01", -5), ("2026-01-04", 5), ("2026-01-07", -5)])
  expect year.days == [-5, -2, 1, 5, 2, -1, -5] and year.estimated == [1, 2, 4, 5]
}

test "a gap of two weeks is filled, and a longer one is refused" {
  expect year_of([("2026-01-01", 0), ("2026-01-16", 0)]).estimated.size == 14
  expect year_of([("2026-01-01", 0), ("2026-01-17", 0)]) fails Problem.long_gap(
    Date { day: 2, .. },
    Date { day: 16, .. },
  )
}

test "a repeated day gets one row, unless its readings disagree" {
  expect year_of([("2026-05-01", 70), ("2026-05-01", 70)]).days == [70]
  expect year_of([("2026-05-01", 70), ("2026-05-01", 71)]) fails Problem.second_reading(2, _)
}

test "more than a year is refused" {
  expect year_of([("2026-01-01", 0), ("2027-01-02", 0)]) fails Problem.too_many_days(367)
}

test "days without dates are numbered" {
  year = Year { days: List.filled(60, 0) }
  expect year.name_of(0) == "Day 1" and year.landmark(49) == "Day 50"
}
