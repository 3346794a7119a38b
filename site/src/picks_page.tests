// The column that she picked, as the readings come and go.
import test_tabs { BrowserTab, css }
import ./helpers {
  band_column, enter, initials, open_file, open_small_project, open_three_yarns, readings,
}
import ./readings/helpers as paste_helpers { question }

with test_tabs

const three_days = "Date,High,Low\n2026-01-01,30,10\n2026-01-02,40,20\n2026-01-03,50,0"

fn open_with_low_picked() -> BrowserTab {
  tab = open_three_yarns("", meters: 20)
  open_file(tab, three_days)
  tab.type("Column to knit", "Low")
  tab
}

test "opening the file again keeps her pick, and so her knitted rows or her pins" {
  set_time_limit(120s)
  tab = open_with_low_picked()
  expect initials(tab) == "CRB"
  open_file(tab, three_days)
  expect initials(tab) == "CRB"
  if each(true, false) { enter(tab, "Rows knitted", "3") } else { tab.click("Pin all") }
  open_file(tab, "{three_days}\n2026-01-04,35,15")
  expect readings(tab) == "10° 20° 0° 15°" and initials(tab) == "CRBR"
  tab.reload()
  expect readings(tab) == "10° 20° 0° 15°" and initials(tab) == "CRBR"
}

test "a pick outlasts Clear, a new column, and a file that lacks its title" {
  set_time_limit(120s)
  tab = open_with_low_picked()
  tab.click("Clear")
  tab.type(
    "Daily readings",
    "Date,High,Rain,Low\n2026-01-01,30,0,10\n2026-01-02,40,0,20\n2026-01-03,50,1,0",
  )
  expect readings(tab) == "10° 20° 0°"
  open_file(tab, "Date,High,Rain\n2026-01-01,30,0\n2026-01-02,40,1")
  expect readings(tab) == "30° 40°"
  open_file(tab, three_days)
  expect readings(tab) == "10° 20° 0°"
}

test "an untitled pick holds for a file with the same first line" {
  set_time_limit(120s)
  tab = open_three_yarns("", meters: 20)
  tab.type("Daily readings", "Jan 1, 34, 0.1\nJan 2, 41, 0")
  tab.type("Column to knit", "Column 2, starting with 34")
  open_file(tab, "Jan 1, 34, 0.1\nJan 2, 41, 0\nJan 3, 29, 0.3")
  expect readings(tab) == "34° 41° 29°"
}

type Arrival = typed | file | after_clear | after_sample | undone

fn bring_in(tab: BrowserTab, text: Str, arrival: Arrival) {
  if arrival == :after_clear { tab.click("Clear") }
  if arrival == :after_sample { tab.click("Prairie") }
  if arrival is :file | :after_sample {
    open_file(tab, "\u{feff}{text.replace("\n", "\r\n")}")
  } else {
    tab.type("Daily readings", text)
  }

  if arrival == :undone {
    tab.click("Clear")
    tab.click(css("button", text: "Undo"))
  }
}

// Each paste in turn, and what it gives once she has picked the third column of the first.
const after_titled_pick: List<(Text, Text)> = [
  ("Date,High,Low\nJan 1,30,10", "10°"),
  ("Date Low High\nJan 1 11 31", "11°"),
  ("Date,High,Rain\n2026-01-01,32,0", "32°"),
  ("Date,Low,Low\n2026-01-01,1,13", "13°"),
  ("Date,High,Rain,Low,Low\n2026-01-01,34,0,14,2", "14°"),
  ("2026-01-01,35,15", ""),
  ("Date,High,Low\n2026-01-01,36,16", "16°"),
]

const after_untitled_pick: List<(Text, Text)> = [
  ("Jan 1,30,10\nJan 2,40,20", "10° 20°"),
  ("Feb 1,0.1,31\nFeb 2,0,41", ""),
  ("Date,High,Rain\n2026-01-01,32,0", "32°"),
  ("\nJan 1,30,10\nJan 2,40,20\nJan 3,50,0", "10° 20° 0°"),
]

fn expect_pick_to_last(pastes: [(Text, Text)], choice: Str, arrival: Arrival) {
  tab = open_three_yarns("", meters: 20)
  tab.type("Daily readings", pastes[0].0)
  tab.type("Column to knit", choice)
  for (text, knitted) in pastes {
    bring_in(tab, text, arrival)
    expect readings(tab) == knitted
  }
}

test "a pick follows its title, however the readings arrive" {
  set_time_limit(120s)
  expect_pick_to_last(after_titled_pick, "Low", Arrival.all[each(0..Arrival.all.size)])
}

test "an untitled pick needs its first line, however the readings arrive" {
  set_time_limit(120s)
  arrival = Arrival.all[each(0..Arrival.all.size)]
  expect_pick_to_last(after_untitled_pick, "Column 3, starting with 10", arrival)
}

test "Undo brings back the pick that she had, even one whose title was missing" {
  set_time_limit(120s)
  tab = open_with_low_picked()
  tab.type("Daily readings", "Date,High,Rain\n2026-01-01,30,0")
  open_file(tab, "Date,Max,Min\n2026-01-01,31,11")
  tab.type("Column to knit", "Min")
  tab.click("Undo")
  tab.type("Daily readings", three_days)
  expect readings(tab) == "10° 20° 0°"
}

test "picking the lows of one paste doesn't knit the rain of the next" {
  tab = open_small_project()
  tab.type("Daily readings", "Day,High,Low\n1,34,20")
  tab.type("Column to knit", "Low")
  tab.type("Daily readings", "Day,High,Rain\n1,41,0")
  expect readings(tab) == "41°"
}

test "a choice of column holds just while that column has the same title" {
  set_time_limit(120s)
  tab = open_small_project()
  tab.type("Daily readings", "Day,High,Low\n1,9,2")
  tab.type("Column to knit", "Low")
  for (text, reading) in [
    ("Day,High,Low\n1,8,3", "3°"),
    ("Day,Max,Wind\n1,7,4", "7°"),
    ("1/9/25,6,0", ""),
    ("Day,Max,Low\n1,5,1", "1°"),
  ] {
    tab.type("Daily readings", text)
    tab.reload()
    expect readings(tab) == reading
  }
}

test "where no title settles it, the page asks for a column, and keeps her pick" {
  set_time_limit(120s)
  (heading, date, titles) = each(
    ("", "Jan ", ["Column 2", "Column 3"]),
    ("", "2025-01-0", ["Column 2", "Column 3"]),
    ("DATE,PRCP,TMIN\n", "2025-01-0", ["PRCP", "TMIN"]),
  )
  text = "{heading}{date}1, 34, 0.1\n{date}2, 41, 0\n{date}3, 29, 0.3"
  choices = ["{titles[0]}, starting with 34", "{titles[1]}, starting with 0.1"]
  tab = open_small_project()
  tab.type("Daily readings", text)
  expect tab.is_visible(question) and tab.is_visible("Nothing to knit yet")
  expect readings(tab).is_empty() and band_column(tab, 1).is_empty()
  expect tab.value("Column to knit") == ""
  expect tab.texts(css("option")) == ["Pick a column", choices[0], choices[1]]

  tab.type("Column to knit", choices[0])
  expect readings(tab) == "34° 41° 29°" and not tab.is_visible(question)
  expect tab.value("Column to knit") == "1"
  tab.reload()
  expect readings(tab) == "34° 41° 29°"
  tab.type("Daily readings", "{text}\n{date}4, 30, 0")
  expect readings(tab) == "34° 41° 29° 30°"
}

test "a pick among untitled columns lasts only while the first line is unchanged" {
  set_time_limit(120s)
  blank = each("", "\n")
  tab = open_small_project()
  tab.type("Daily readings", "{blank}Jan 1, 34, 0.1\nJan 2, 41, 0")
  tab.type("Column to knit", "Column 2, starting with 34")
  tab.reload()
  expect readings(tab) == "34° 41°"
  tab.type("Daily readings", "{blank}Jan 1, 34, 0.1\nJan 2, 41, 0\nJan 3, 29, 0.3")
  expect readings(tab) == "34° 41° 29°"
  tab.type("Daily readings", "{blank}Feb 1, 0.2, 30\nFeb 2, 0, 38")
  tab.reload()
  expect tab.is_visible(question) and readings(tab).is_empty()
}

test "a choice that was saved with no title still holds" {
  tab = open_three_yarns("Day,High,Low\n1,9,2", pick: `"column": 2`)
  expect readings(tab) == "2°"
}

test "an older save keeps its untitled pick, until the first line changes" {
  set_time_limit(120s)
  title = each("", `, "column_title": ""`)
  tab = open_three_yarns("Jan 1, 34, 0.1\nJan 2, 41, 0", pick: `"column": 1` + title)
  expect readings(tab) == "34° 41°"
  tab.type("Daily readings", "Jan 1, 34, 0.1\nJan 2, 41, 0\nJan 3, 29, 0.3")
  expect readings(tab) == "34° 41° 29°"
  tab.type("Daily readings", "Feb 1, 0.2, 30\nFeb 2, 0, 38")
  expect tab.is_visible(question) and readings(tab).is_empty()
}

test "an older save's pick follows its title, but not a word that only stood above it" {
  set_time_limit(120s)
  (text, pick, next, knitted) = each(
    ("Day,High,Low\n1,9,2", `"column": 2`, "Day,High,Rain,Low\n1,8,0,3", "3°"),
    ("Day,High,Low\n1,9,2", `"column": 2, "column_title": "Low"`, "Day,Low,High\n1,3,8", "3°"),
    (
      "Day High Low\nMon 9 F 2",
      `"column": 3, "column_title": "", "column_line": "Day High Low"`,
      "Day Low High\nMon 3 8",
      "3°",
    ),
    ("Rain,Low\n1/1/26,2,9", `"column": 1, "column_title": "Low"`, "Day,High,Low\n1,8,3", "8°"),
  )
  tab = open_three_yarns(text, pick: pick)
  expect readings(tab) == "2°"
  open_file(tab, next)
  expect readings(tab) == knitted
}

test "each form of save keeps its pick through another change, Clear and a reload" {
  set_time_limit(120s)
  fields: List<Text> = [
    `"column": 2`,
    `"column_title": "Low"`,
    `"column_line": "Date,High,Low"`,
    `"is_column_titled": true`,
  ]
  tab = open_three_yarns(three_days, meters: 20, pick: fields[..each(1..=4)].join(", "))
  enter(tab, "Length of Blue", "19")
  tab.reload()
  tab.click("Clear")
  tab.reload()
  tab.type("Daily readings", "Date,Low,High\n2026-01-01,11,31\n2026-01-02,21,41")
  expect readings(tab) == "11° 21°"
}

test "a file that's too large changes neither her readings nor her pick" {
  set_time_limit(120s)
  tab = open_with_low_picked()
  open_file(tab, "1".repeat(1_000_001))
  expect tab.is_visible("That file is too large to be one year of readings.")
  expect readings(tab) == "10° 20° 0°" and not tab.is_visible("Undo")
}
