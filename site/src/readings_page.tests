import test_tabs { css, open_tab }
import ./helpers { band_column, open_file, open_small_project, open_three_yarns, readings, week }

with test_tabs

test "the bands are listed with their rows and lengths" {
  tab = open_small_project()
  expect band_column(tab, 1) == ["Blue", "Green", "Red"]
  expect band_column(tab, 2) == ["up to 9.9°", "10° to 19.9°", "20° and up"]
  expect band_column(tab, 3) == ["5", "2", "3"]
  expect band_column(tab, 4) == ["5.0 m", "2.0 m", "3.0 m"]
  expect band_column(tab, 5) == ["3.0 m", "4.0 m", "0.5 m"]
  expect tab.is_visible("Your yarn covers 10 days, using 10.0 m of 17.5 m.")
  tab.click("Share by length")
  expect band_column(tab, 3) == ["5", "3", "2"]
}

test "the page says how it understood a paste, and keeps it after a reload" {
  tab = open_small_project()
  tab.type("Daily readings", "date,low,high\n2026-03-04,-1,9\n2026-03-01,-7,3\n2026-03-02,0,4")
  expect tab.texts(css(".findings li")) == [
    "4 days from Mar 1 to Mar 4, between 3° and 9°.",
    "Skipped 1 heading line.",
    "Estimated from the days on either side: Mar 3.",
    "That’s part of a year, and the bands only budget for these days.",
  ]
  tab.type("Column to knit", "low")
  tab.reload()
  expect tab.is_visible("4 days from Mar 1 to Mar 4, between −7° and 0°.")
}

test "a mistake in the readings is pointed out, and leaves no stale bands" {
  tab = open_small_project()
  tab.type("Daily readings", "4\n5\n6o")
  expect tab.is_visible("Line 3 has “6o”, which isn't a temperature from −150° to 150°.")
  expect band_column(tab, 1).is_empty()
}

test "readings that are replaced by a sample can be brought back" {
  tab = open_small_project()
  before = tab.value("Daily readings")
  tab.click("Prairie")
  expect tab.value("Daily readings").lines().size == 365
  tab.click("Clear")
  expect tab.is_visible("Paste a temperature for each day, or try a sample year.")
  tab.click("Undo")
  expect tab.value("Daily readings") == before
}

test "a dropped file is read, unless it isn't text" {
  tab = open_small_project()
  tab.add_file("year.xlsx", "application/zip", [0xff, 0xfe, 0x80])
  open_file(tab, "1\n2\n3")
  tab.drop_files("Daily readings", ["year.xlsx"])
  expect tab.is_visible("That file isn’t plain text. Save it as a UTF-8 CSV first.")
  expect tab.value("Daily readings") == "1\n2\n3"
}

test "a wide table has a row for each line, and offers no date to knit" {
  tab = open_small_project()
  tab.type(
    "Daily readings",
    """
      Day,High,Low,Avg,Humidity,Wind,Rain
      1,34,20,27,71,9,0
      2,41,28,35,65,4,0.1
      3,29,15,22,80,12,0
      """,
  )
  expect readings(tab) == "34° 41° 29°"
  expect tab.count(css("option", text: "Day")) == 0
  tab.type("Column to knit", "Low")
  expect readings(tab) == "20° 28° 15°"
}

test "a log with the names of months is knitted by its dates" {
  tab = open_small_project()
  tab.type("Daily readings", "Jan 1 34f\nJan 2 41º\nJan 2 41\nJan 5 29℉")
  expect tab.texts(css(".pattern tbody tr > :nth-child(2)"))
    == ["Jan 1", "Jan 2", "Jan 3", "Jan 4", "Jan 5"]
  expect tab.is_visible("5 days from Jan 1 to Jan 5, between 29° and 41°.")
  expect tab.is_visible("Estimated from the days on either side: Jan 3, Jan 4.")
  tab.type("Daily readings", "Mar 1, 5\nMar 3, 7\nMar 2, 6")
  expect tab.is_visible(
    "Line 3 steps back. Dates with no year have to run forward, for one year at most."
  )
  expect band_column(tab, 1).is_empty()
}

test "readings that span more than a year are refused, and the page says how long they are" {
  tab = open_small_project()
  tab.type("Daily readings", "2026-01-01 4\n2027-01-02 5")
  expect tab.is_visible("These readings span 367 days. A scarf holds up to 366.")
}

test "Undo doesn't lose the readings that were typed since" {
  tab = open_small_project()
  tab.click("Clear")
  tab.type("Daily readings", "7 8")
  tab.click("Undo")
  expect tab.is_visible("Undo")
  tab.click("Undo")
  expect tab.value("Daily readings") == "7 8"
}

test "whatever replaces her readings, from this tab or another, Undo brings them back" {
  set_time_limit(120s)
  tab = open_small_project()
  way = each("Undo", "Clear", "Prairie", "file")
  if way == "Undo" { tab.click("Clear") }
  (if each(false, true) { open_tab("/") } else { tab }).type("Daily readings", "7 8")
  if way == "file" { open_file(tab, "1 2") } else { tab.click(way) }
  expect tab.value("Daily readings") != "7 8" and tab.is_visible("Undo")
  tab.click("Undo")
  expect tab.value("Daily readings") == "7 8"
}

test "the page says which days copy a reading, and how many were left off at which end" {
  tab = open_small_project()
  tab.type("Daily readings", "Jan 1, M\nJan 2, 41\nJan 4, 29\nJan 5,")
  expect readings(tab) == "about 41° 41° about 35° 29° about 29°"
  expect tab.is_visible("Your yarn covers 5 days, using 5.0 m of 17.5 m.")
  expect tab.texts(css(".findings li"))[..3] == [
    "5 days from Jan 1 to Jan 5, between 29° and 41°.",
    "Estimated from the days on either side: Jan 3.",
    "Estimated from the nearest reading: Jan 1, Jan 5.",
  ]
  tab.type("Daily readings", "Dec 12,\nJan 1, 34\nJan 2, 41\nJan 17,")
  expect tab.texts(css(".findings li"))[..3] == [
    "2 days from Jan 1 to Jan 2, between 34° and 41°.",
    "20 days at the start were left off, since they have no readings.",
    "15 days at the end were left off, since they have no readings.",
  ]
}

test "a grid of months gives no scarf, and no column to pick" {
  tab = open_small_project()
  tab.type("Daily readings", "Day,Hi,Lo\n1,34,20")
  expect tab.is_visible("Column to knit")
  tab.type("Daily readings", "Day,Jan,Feb,Mar\n1,34,36,45\n2,41,30,50")
  expect tab.is_visible("That has a column for each month. Put each day on a line of its own.")
  expect not tab.is_visible("Column to knit") and band_column(tab, 1).is_empty()
}

test "with nothing to knit, the sign leads to the readings" {
  set_time_limit(120s)
  tab = open_three_yarns(week, meters: 20)
  tab.click("Clear")
  tab.click("Go to the readings")
  tab.press("5")
  expect tab.value("Daily readings") == "5" and readings(tab) == "5°"
}
