// The column that she picked, as the readings come and go.
import test_tabs { BrowserTab, css }
import ./helpers { enter, initials, open_three_yarns }

with test_tabs

const three_days = "Date,High,Low\n2026-01-01,30,10\n2026-01-02,40,20\n2026-01-03,50,0"

fn open_file(tab: BrowserTab, text: Str) {
  tab.add_file("year.csv", "text/csv", text.bytes)
  tab.drop_files("Daily readings", ["year.csv"])
}

fn readings(tab: BrowserTab) -> Text {
  tab.texts(css(".pattern tbody tr > :nth-child(3)")).join(" ")
}

fn open_with_low_picked() -> BrowserTab {
  tab = open_three_yarns("", meters: 20)
  open_file(tab, three_days)
  tab.type("Column to knit", "Low")
  tab
}

test "opening the file again keeps her pick, and so her knitted rows or her pins" {
  set_time_limit(120s)
  tab = open_with_low_picked()
  expect initials(tab) == "CRB"
  open_file(tab, three_days)
  expect initials(tab) == "CRB"
  if each(true, false) { enter(tab, "Rows knitted", "3") } else { tab.click("Pin all") }
  open_file(tab, "{three_days}\n2026-01-04,35,15")
  expect readings(tab) == "10° 20° 0° 15°" and initials(tab) == "CRBR"
  tab.reload()
  expect readings(tab) == "10° 20° 0° 15°" and initials(tab) == "CRBR"
}

test "a pick outlasts Clear, a new column, and a file that lacks its title" {
  set_time_limit(120s)
  tab = open_with_low_picked()
  tab.click("Clear")
  tab.type(
    "Daily readings",
    "Date,High,Rain,Low\n2026-01-01,30,0,10\n2026-01-02,40,0,20\n2026-01-03,50,1,0",
  )
  expect readings(tab) == "10° 20° 0°"
  open_file(tab, "Date,High,Rain\n2026-01-01,30,0\n2026-01-02,40,1")
  expect readings(tab) == "30° 40°"
  open_file(tab, three_days)
  expect readings(tab) == "10° 20° 0°"
}

test "an untitled pick holds for a file with the same first line" {
  set_time_limit(120s)
  tab = open_three_yarns("", meters: 20)
  tab.type("Daily readings", "Jan 1, 34, 0.1\nJan 2, 41, 0")
  tab.type("Column to knit", "Column 2, starting with 34")
  open_file(tab, "Jan 1, 34, 0.1\nJan 2, 41, 0\nJan 3, 29, 0.3")
  expect readings(tab) == "34° 41° 29°"
}
