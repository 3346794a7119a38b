import ./helpers { rows_in }
import ./pasted { Pasted }

test "a repeated day gets one row, and a missing day is estimated" {
  text = each(
    "Jan 1, 34\nJan 2, 41\nJan 2, 41\nJan 5, 29",
    "Jan 1,34\nJan 2,41\nJan 2,41\nJan 5,29",
    "1-Jan\t34\n2-Jan\t41\n2-Jan\t41\n5-Jan\t29",
    "Jan 1 34\nJan 2 41 0.1\nJan 3 M\nJan 4\n5-Jan 29",
    "January 5, 2025, 29\n2 Jan 2025, 41\n2025-01-01, 34",
  )
  expect rows_in(text) == "Jan 1 34°, Jan 2 41°, Jan 3 about 37°, Jan 4 about 33°, Jan 5 29°"
}

test "a message names a year only if the paste does" {
  expect rows_in("Jan 1, 34\nJan 2, 41\nJan 2, 40\nJan 5, 29")
    == "Line 3 gives Jan 2 a second temperature. A day has only one row, so keep one."
  expect rows_in("2-Jan-25, 41\n2-Jan-25, 40").starts_with("Line 2 gives 2025-01-02 a second")
  expect rows_in("Dec 20, 3\nJan 5, 4")
    == "There are no readings from Dec 21 to Jan 4, which is too long to guess."
}

test "dates with no year may cross New Year" {
  expect rows_in("Dec 30, 2\nDec 31, 4\nJan 2{each("", " 2025")}, 8")
    == "Dec 30 2°, Dec 31 4°, Jan 1 about 6°, Jan 2 8°"
}

test "a date with no year is refused if it steps back" {
  expect rows_in("Mar 1, 5\nMar 3, 7\nMar 2, 6").starts_with("Line 3 steps back")
  expect rows_in("Mar 3, 7\n\nMar 2, 6\nMar 1, 5").starts_with("Line 3 steps back")
  expect rows_in("Dec 30, 2\nJan 2, 8\nDec 31, 4").starts_with("Line 3 steps back")
}

test "Feb 29 has a row if it's listed, or if the year has one" {
  expect rows_in("Feb 28, 2\nMar 1, 6") == "Feb 28 2°, Mar 1 6°"
  expect rows_in("Feb 28, 2\nFeb 29, 9\nMar 1, 6") == "Feb 28 2°, Feb 29 9°, Mar 1 6°"
  expect rows_in("March 1, 2024, 6\nFebruary 28, 2024, 2") == "Feb 28 2°, Feb 29 about 4°, Mar 1 6°"
}

test "a line with no real date is refused" {
  line = each("Feb 30, 4", "Feb 29 2025, 4", "Average, 4", "4")
  expect rows_in("Feb 28, 2\n{line}") == "Line 2 needs a real date, written like the others."
}

test "a first day that can't be read isn't taken for a heading" {
  expect rows_in("Jan 1 34/20\nJan 2 41").starts_with("Line 1 has “34/20”")
}

test "a heading can mention a date" {
  heading = each("Since Jan 1, Boston", "Week of Jan 6:", "Jan 1 - Jan 31, Boston")
  expect rows_in("{heading}\n34\n41") == "Day 1 34°, Day 2 41°"
  expect rows_in("{heading}\n{each("Jan 9", "2025-01-09")}, 34") == "Jan 9 34°"
}

test "a log in another language is knitted in order, if its days count up" {
  expect rows_in("30. Apr;5\n1. Mai;6") == "Day 1 5°, Day 2 6°"
  expect rows_in("31-dic 5\n1-ene 6") == "Day 1 5°, Day 2 6°"
  expect rows_in("31 Dez, 5\n1 Jan, 6") == "Day 1 5°, Day 2 6°"
  expect rows_in("31 Dez, 5\n2 Jan, 6").starts_with("Line 1 needs a real date")
}

test "with no titles, any of the readings after a month's name can be picked" {
  expect rows_in("Jan 1, 20, 34\nJan 2, 28, 41", chosen: 2) == "Jan 1 34°, Jan 2 41°"
  expect rows_in("Jan 1, 34, 0.1\nJan 2, 41", chosen: 1) == "Jan 1 34°, Jan 2 41°"
  expect Pasted("Jan 1 20 34\nJan 2 28 41").year(chosen: 2).days == [200, 280]
}

test "columns titled Month and Day are a date" {
  rows = "Jan 1 3°, Jan 2 about 4°, Jan 3 5°"
  expect rows_in("Year,Month,Day,Max\n2025,1,3,5\n2025,1,1,3\n2025,1,1,3") == rows
  expect rows_in("Day Month Max\n1 1 3\n3 1 5") == rows
  expect rows_in("Month,Day,Max\n2,28,3\n2,30,5").starts_with("Line 3 needs a real date")
  expect rows_in("Month,Day,Max\n1,1,3\n,2,5") == "Day 1 3°, Day 2 5°"
  expect rows_in("Month,Day,Max\n1,Mon,3\n1,Tue,5") == "Day 1 3°, Day 2 5°"
}

test "a row's number isn't taken for the day of the month" {
  text = each(
    "1 Jan 31 34\n2 Feb 1 29",
    "1. Jan 31, 34\n2. Feb 1, 29",
    "Row 31 Jan 31, 34\nRow 32 Feb 1, 29",
  )
  expect rows_in(text) == "Jan 31 34°, Feb 1 29°"
  expect rows_in("1 Jan 3\n2 Jan 4") == "Jan 1 3°, Jan 2 4°"
  expect rows_in("1 Jan 3\n3 Jan 4") == "Jan 1 3°, Jan 2 about 3.5°, Jan 3 4°"
}

test "a line with no real date in its columns is refused" {
  line = each("Avg,,,3", "9223372036854775807,1,2,3\n,0,0,1")
  expect rows_in("Year,Month,Day,Max\n,1,1,3\n{line}").starts_with("Line 3 needs a real date")
}

test "a date in the readings' column is quoted once" {
  expect rows_in("34 Jan 1\n29 Jan 2", chosen: 0).starts_with("Line 2 has “29 Jan”,")
}

test "the days above the first full date aren't skipped as headings" {
  expect rows_in("12-30, 34\n12-31, 41\n1/1/2026, 29").starts_with("Line 1 needs a real date")
  expect rows_in("12/30, 34\n12/31, 41\n1/1/2026, 29") == "Dec 30 34°, Dec 31 41°, Jan 1 29°"
  expect rows_in("Jan 1 34\nJan 2 41\nFri 2025-01-03 29") == "Jan 1 34°, Jan 2 41°, Jan 3 29°"
}

test "a stray separator doesn't turn a reading into an estimate" {
  text = each(
    "Jan 1, 3\nJan 2, 9\t\nJan 3, 2",
    "Jan 1 3\nJan 2 9,\nJan 3 2",
    "1/1, 3\n1/2, 9\t\n1/3, 2",
    "1/1 3\n1/2 9,\n1/3 2",
    "Date,High,Notes\n2025-01-01,3,cold; windy\n2025-01-02,9,mild\n2025-01-03,2,snow",
  )
  expect rows_in(text) == "Jan 1 3°, Jan 2 9°, Jan 3 2°"
}

test "a note after a comma doesn't make a heading of a day, or a day of a heading" {
  expect rows_in("2025-01-01 34, sunny\n2025-01-02 41") == "Jan 1 34°, Jan 2 41°"
  expect rows_in("{each("Station 12,", "Boston, MA 2025")}\nJan 1 34") == "Jan 1 34°"
}

test "a table with two months side by side isn't knitted by half" {
  text = each(
    "2025-01-01,34,2025-07-01,80\n2025-01-02,41,2025-07-02,82",
    "Date,High,Date,High\nJan 1,34,Feb 1,40\nJan 2,41,Feb 2,42",
    "Date,High,Date,High\n1/1,34,2/1,40\n1/2,41,2/2,42",
  )
  expect rows_in(text).contains("has a second date")
}

test "a weekday, or a date with no dashes, doesn't give one day two rows" {
  text = each(
    "Wed 1/1/2025, 3\nWed 1/1/2025, 3\nFri 1/3/2025, 5",
    "20250101,3\n20250101,3\n20250103,5",
    "Jan1, 3\nJan1, 3\nJan3, 5",
  )
  expect rows_in(text) == "Jan 1 3°, Jan 2 about 4°, Jan 3 5°"
}

test "the year 99 comes just before 00, however the date is written" {
  expect rows_in(each("12/31/99,3\n1/1/00,4", "31-Dec-99,3\n1-Jan-00,4")) == "Dec 31 3°, Jan 1 4°"
}

test "a log dated 1/9 has one row for each of its days" {
  expect rows_in("1/1, 34\n1/2, 41\n1/2, 41\n1/5, 29")
    == "Jan 1 34°, Jan 2 41°, Jan 3 about 37°, Jan 4 about 33°, Jan 5 29°"
  expect rows_in("30/12 2\n31/12 4\n2/1 8") == "Dec 30 2°, Dec 31 4°, Jan 1 about 6°, Jan 2 8°"
}

test "the order of 1/9 is settled by the whole list, with any dates that have years" {
  expect rows_in("1/3, 5\n2/3, 6") == "Mar 1 5°, Mar 2 6°"
  expect rows_in("1/3, 5") == "Jan 3 5°"
  expect rows_in("1/3, 5\n2/3/2025, 6") == "Mar 1 5°, Mar 2 6°"
  expect rows_in("1/3/2025, 5\n2/3, 6") == "Mar 1 5°, Mar 2 6°"
}

test "the rules for dates with no year apply to 1/9" {
  expect rows_in("2/28, 2\n3/1, 6") == "Feb 28 2°, Mar 1 6°"
  expect rows_in("2/28, 2\n2/29, 9\n3/1, 6") == "Feb 28 2°, Feb 29 9°, Mar 1 6°"
  expect rows_in("3/1, 5\n3/3, 7\n3/2, 6").starts_with("Line 3 steps back")
  expect rows_in("2/1, 5\n{each("2/30, 7", "2, 7", "7")}").starts_with("Line 2 needs a real date")
}

test "a high and a low aren't a date, and a heading with a slash is still a heading" {
  expect rows_in("Jan 1 5/3").starts_with("Line 1 has “5/3”")
  expect rows_in("5/3\n6/2").starts_with("Line 1 has “5/3”")
  expect rows_in("34/20, 0.1\n41/28, 0").starts_with("Line 1 needs a real date")
  heading = each("2024/25", "24/7 weather", "1/9 to 1/31, Boston")
  expect rows_in("{heading}\n{each("1/9", "1/9 Thu", "Jan 9", "2025-01-09")}, 34") == "Jan 9 34°"
}
