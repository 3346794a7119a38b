import time
import ./helpers { Measured, days_in, written }
import ./year { longest_year }

test "bare numbers are read in order" {
  expect days_in("\r\n3.5\r\n−2°C\r\n12\r\n\r\n") == [35, -20, 120]
  expect days_in("3.5, -2, 12,") == [35, -20, 120]
  expect days_in("1 2 3 4 5 6 7\n8 9") == [10, 20, 30, 40, 50, 60, 70, 80, 90]
}

test "a decimal comma is told from a separator" {
  expect days_in("3,5\n-0,4\n12") == [35, -4, 120]
  expect days_in("01.02.2026;3,5\n02.02.2026;4") == [35, 40]
  expect days_in("2026-01-01,3\n2026-01-02,4") == [30, 40]
  expect days_in("2026-01-01, 3,5\n2026-01-02, -1,25") == [35, -13]
  expect days_in("3,54\n7,20") == [35, 72]
  expect days_in("9,3\n10,14") == [30, 140]
}

test "a label before each number is passed over" {
  expect days_in("Day, High\nJan 1, 34\nJan 2, 31") == [340, 310]
  expect days_in("1 January 2026 3.5\n2 January 2026 4") == [35, 40]
}

test "the order of day and month is worked out from the whole list" {
  expect Pasted("1/3/2026\t5\n2/3/2026\t6").year().name_of(1) == "Mar 2"
  expect Pasted("3/1/26 5\n3/2/26 6").year().name_of(1) == "Mar 2"
}

test "a weather service's file is read, with its preamble, quotes and other columns" {
  pasted = Pasted("""
    latitude,longitude
    52.5,13.4
    "NAME","DATE","PRCP","TMAX","TMIN"
    "DULUTH, MN US","2026-01-01T00:00","0.2","21","4"
    "DULUTH, MN US","2026-01-02T00:00","0.0","","-3"
    "DULUTH, MN US","2026-01-03T00:00","0.0","25","9"
    """)
  expect pasted.heading_count() == 3
  expect pasted.columns().map(column => column.title) == ["PRCP", "TMAX", "TMIN"]
  expect pasted.year().days == [210, 230, 250] and pasted.year().estimated == [1]
  expect pasted.year(chosen: 4).days == [40, -30, 90]
}

test "a line that can't be read is named, and never skipped" {
  expect days_in("3\n\nwarm\n5") fails Problem.bad_temperature(3, "warm")
  expect days_in("3, warm, 5, 6") fails Problem.bad_temperature(1, "warm")
  expect days_in("3\n400") fails Problem.bad_temperature(2, "400")
  expect days_in("3\n4 5\n6") fails Problem.uneven(2)
  expect days_in("2026-02-28 3\n2026-02-29 4") fails Problem.bad_date(2)
  expect days_in("2026-02-28 3\n4") fails Problem.bad_date(2)
}

test "a year has from 1 to 366 days" {
  expect days_in(" \n") fails Problem.no_readings
  expect days_in("1\n".repeat(366)).size == 366
  expect days_in("1\n".repeat(367)) fails Problem.too_many_days(367)
}

test "any dated list reads back, even upside down" (days: List<Measured>) {
  if days.is_empty() or days.size > longest_year { return }
  separator = each(",", "; ", "\t", " ")
  lines = List.filled_by(days.size, at => {
    "{time.Date.from_day_number(19_780 + at)}{separator}{written(days[at])}"
  })

  expect days_in(lines.reversed().join("\n")) == days
}

const scraps: List<Text> = [
  "2026-01-", "0", "3", "31", "/", ".", ",", "-", "\n", " ", "\t", "\"", "é", "e99",
]

test "no text causes a panic" (picks: List<u8>) {
  text = picks.map(pick => scraps[Int(pick) % scraps.size]).join("")
  days = days_in(text) catch _ { return }
  expect 1 <= days.size <= longest_year
}

const log_scraps: List<Text> = [
  "\nJan 1", "\n29-Feb", "\nDec 31", "\n2025-01-02", "\n1", "May", "Mon", " 25", "-25", " 2024",
  " 34/20", "3c", "9223372036854775807", "Year,Month,Day,", "Date ", "Max ", "Temp", " ", ",", ",",
  "\t", ":", "é", "\n1/9", "\n13/2", " -99", " M", " am", " -", "Jan,Feb", "\n9999-12-31",
  "\n0000-01-01",
]

test "no jumble of titles and months causes a panic" (picks: List<u8>, chosen: u8) {
  text = picks.map(pick => log_scraps[Int(pick) % log_scraps.size]).join("")
  year = Pasted(text).year(chosen: Int(chosen) % 8) catch problem {
    expect not problem.message().is_empty()
    return
  }

  expect 1 <= year.days.size <= longest_year
}

test "a reading isn't cut in two at its decimal comma" {
  expect days_in(each("3,5C\n-4,2C\n7,1C", "3,5, -4,2, 7,1")) == [35, -42, 71]
}

test "a day's number or a year isn't joined to its reading" {
  expect days_in("1,34\n2,41\n4,29\n5,30\n6,31\n7,33\n8,35") == [340, 410, 290, 300, 310, 330, 350]
  expect days_in("9 Jan 25,34\n10 Jan 25,41") == [340, 410]
}

test "a file is read the same with any kind of line ending" {
  text = "Date,High\n2025-01-01,34\n\n2025-01-02,41\n".replace("\n", each("\n", "\r\n", "\r"))
  expect days_in(text) == [340, 410]
  expect days_in("{text}2025-01-03,x") fails Problem.bad_temperature(5, "x")
}

test "a paste with thousands of columns and of lines is refused" {
  text = "Jan 1{",1".repeat(2000)}{"\nJan 2,3".repeat(2000)}"
  message = "{days_in(text).size} rows" catch problem { problem.message() }
  expect message == "That has too many lines and columns to be one year of readings."
}

fn is_too_large(text: Str) -> Bool {
  days_in(text).is_empty() catch problem { problem.message().contains("too many lines") }
}

test "one wide line is limited by the number of lines, wherever it stands" {
  (width, height, is_refused) = each((1000, 3, false), (1001, 3, true), (500, 2001, true))
  var lines: List<Text> = List.filled(height, "Jan 1,3")
  lines[each(0, 1, height - 1)] =
    each("{"day,".repeat(width - 2)}Jan 1,3", "Jan 1{",3".repeat(width - 1)}")
  expect is_too_large(lines.join("\n")) == is_refused
}

test "the longest list and a very wide table still fit" {
  expect days_in("34 F ".repeat(366)).size == 366
  expect days_in("Day,High{",Other".repeat(298)}{"\n1,34{",0".repeat(298)}".repeat(366)}").size
    == 366
}
