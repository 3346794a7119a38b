import test_tabs { css, role }
import ./helpers { band_column, open_small_project }

with test_tabs

test "the bands are listed with their rows and lengths" {
  tab = open_small_project()
  expect band_column(tab, 1) == ["Blue", "Green", "Red"]
  expect band_column(tab, 2) == ["up to 9.9°", "10° to 19.9°", "20° and up"]
  expect band_column(tab, 3) == ["5", "2", "3"]
  expect band_column(tab, 4) == ["5.0 m", "2.0 m", "3.0 m"]
  expect band_column(tab, 5) == ["3.0 m", "4.0 m", "0.5 m"]
  expect tab.is_visible("Your yarn covers 10 days, using 10.0 m of 17.5 m.")
  tab.click("Share by length")
  expect band_column(tab, 3) == ["5", "3", "2"]
}

test "the page says how it understood a paste, and keeps it after a reload" {
  tab = open_small_project()
  tab.type("Daily readings", "date,low,high\n2026-03-04,-1,9\n2026-03-01,-7,3\n2026-03-02,0,4")
  expect tab.texts(css(".findings li")) == [
    "4 days from Mar 1 to Mar 4, between 3° and 9°.",
    "Skipped 1 heading line.",
    "Estimated from the days on either side: Mar 3.",
    "That’s part of a year, and the bands only budget for these days.",
  ]
  tab.type("Column to knit", "low")
  tab.reload()
  expect tab.is_visible("4 days from Mar 1 to Mar 4, between −7° and 0°.")
}

test "a mistake in the readings is pointed out, and leaves no stale bands" {
  tab = open_small_project()
  tab.type("Daily readings", "4\n5\n6o")
  expect tab.is_visible("Line 3 has “6o”, which isn't a temperature from −150° to 150°.")
  expect band_column(tab, 1).is_empty()
}

test "readings that are replaced by a sample can be brought back" {
  tab = open_small_project()
  before = tab.value("Daily readings")
  tab.click("Prairie")
  expect tab.value("Daily readings").lines().size == 365
  tab.click("Clear")
  expect tab.is_visible("Paste a temperature for each day, or try a sample year.")
  tab.click("Undo")
  expect tab.value("Daily readings") == before
}

test "a dropped file is read, unless it isn't text" {
  tab = open_small_project()
  tab.add_file("year.csv", "text/csv", "1\n2\n3".bytes)
  tab.add_file("year.xlsx", "application/zip", [0xff, 0xfe, 0x80])
  tab.drop_files("Daily readings", ["year.csv"])
  tab.drop_files("Daily readings", ["year.xlsx"])
  expect tab.is_visible("That file isn’t plain text. Save it as a UTF-8 CSV first.")
  expect tab.value("Daily readings") == "1\n2\n3"
}
