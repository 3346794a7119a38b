// With no dates, a day that's passed over would put every later one a row early.
import ./helpers { rows_in }

test "a blank line between two readings with no date or label is refused" {
  expect rows_in(each("High\n34\n\n35", "High\tLow\n34\t20\n\t\n35\t21")).starts_with("Line 3 ")
}

test "a first day with no reading isn't skipped as a heading" {
  expect rows_in("High\nNA\n34\n35").starts_with("Line 2 has “NA”")
  expect rows_in("34deg\n35\n36").starts_with("Line 1 has “34deg”")
}

test "other blank lines are passed over" {
  expect rows_in(each("High\n\n34\n35\n\n", "Mon 34\n\nTue 35")) == "Day 1 34°, Day 2 35°"
  expect rows_in("Jan 1 34\n\nJan 2 35") == "Jan 1 34°, Jan 2 35°"
  expect rows_in("1 2 3 4 5 6 7\n\n8 9 10 11 12 13 14").ends_with("Day 14 14°")
}
