import ./helpers { rows_in }

test "a reading that only a space parts from its date is a column of its own" {
  text = each("Jan 1 34, 20\nJan 2 41, 28", "2025-01-01 34, 20\n2025-01-02 41, 28")
  expect rows_in(text).ends_with("Pick the one to knit.")
  expect rows_in(text, chosen: 1) == "Jan 1 34°, Jan 2 41°"
  expect rows_in(text, chosen: 2) == "Jan 1 20°, Jan 2 28°"
}

test "two digits that only change at New Year stay the year" {
  expect rows_in("28 Feb 24, 34\n1 Mar 24, 40") == "Feb 28 34°, Feb 29 about 37°, Mar 1 40°"
  expect rows_in("2 Jan 25, 8\n30 Dec 24, 2\n31 Dec 24, 4")
    == "Dec 30 2°, Dec 31 4°, Jan 1 about 6°, Jan 2 8°"
}
