import json
import test_tabs { BrowserTab, css, open_blank_tab }

// Ten days, three yarns, and a meter to a row. Even steps put the edges at 10° and 20°, so the rows
// are blue, blue, green, red, red, red, green, blue, blue, blue.
pub const small_project = `
  {
    "readings": "0\n5\n10\n20\n30\n25\n19.9\n9.9\n2\n1",
    "yarns": [
      {"id": 1, "name": "Blue", "color": "#2040e0", "length": 8000000},
      {"id": 2, "name": "Green", "color": "#20c040", "length": 6000000},
      {"id": 3, "name": "Red", "color": "#e02020", "length": 3500000}
    ],
    "gauge": {"stitches": 10, "stitch_length": 100000}
  }
  `

// Opens the page on a save. With `is_wide`, a pixel is one of the stage's units.
pub fn open_saved(saved: Str, frame_rate: Int = 10, is_wide: Bool = false) -> BrowserTab {
  tab = open_blank_tab()
  if is_wide { tab.resize(1280, 1600) }
  tab.store(:local, "project", saved)
  tab.set_frame_rate(frame_rate)
  tab.visit("/")
  tab
}

pub fn open_small_project() -> BrowserTab { open_saved(small_project, is_wide: true) }

pub fn finished_scarf() -> BrowserTab {
  tab = open_small_project()
  tab.click("Show it finished")
  tab
}

pub fn band_column(tab: BrowserTab, column: Int) -> List<Text> {
  tab.texts(css(".bands tbody tr > :nth-child({column})"))
}

pub fn enter(tab: BrowserTab, field: Str, text: Str) {
  tab.type(field, text)
  tab.press("enter")
}

// Unlike typing, this doesn't paint a scarf for each key.
pub fn open_file(tab: BrowserTab, text: Str) {
  tab.add_file("year.csv", "text/csv", text.bytes)
  tab.drop_files("Daily readings", ["year.csv"])
}

// Each row's reading, on the pattern's open page. It's empty if there's no scarf.
pub fn readings(tab: BrowserTab) -> Text {
  tab.texts(css(".pattern tbody tr > :nth-child(3)")).join(" ")
}

// The heading and the paragraphs that say why there's no scarf.
pub fn notice(tab: BrowserTab) -> List<Text> { tab.texts(css("#plan h2, #plan p")) }

// What the picture says in place of a scarf.
pub fn sign(tab: BrowserTab) -> Text { tab.texts(css(".sign strong")).join("|") }

pub fn offers(tab: BrowserTab) -> List<Text> { tab.texts(css(".remedies button")) }

// What the pattern says to cut for the fringe.
pub fn cuts(tab: BrowserTab) -> List<Text> { tab.texts(css(".cut")) }

pub fn caption(tab: BrowserTab) -> Text { tab.texts(css(".caption")).join("") }

// The initial of the small project's yarn that's painted at a point, or a dot if none is.
pub fn yarn_at(tab: BrowserTab, x: F64, y: F64) -> Text {
  pixel = tab.color_at(css("canvas"), x, y)
  if pixel.r > pixel.g + pixel.b + 20 { return "R" }
  if pixel.g > pixel.r + pixel.b { return "G" }
  if pixel.b > pixel.r + pixel.g { "B" } else { "." }
}

// The small project's stitches are 14 wide and 10.36 tall, and its top edge is at about 57.
pub fn stitch_color(tab: BrowserTab, row: Int, stitch: Int) -> Text {
  yarn_at(tab, 44.0 + 10.36 * (F64(row) + 0.3), 57.0 + 14.0 * (F64(stitch) + 0.5))
}

pub fn row_colors(tab: BrowserTab) -> Text {
  List.filled_by(10, row => stitch_color(tab, row, 4)).join("")
}

// Blue, Cream and Red have so many meters each, and a row takes a meter. `pick` has any fields that
// say which column she picked, as they're saved.
pub fn open_three_yarns(text: Str, meters: Int = 10, pick: Str = "") -> BrowserTab {
  saved = `
    {
      "readings": READINGS,
      "yarns": [
        {"id": 1, "name": "Blue", "color": "#2040e0", "length": METERS000000},
        {"id": 2, "name": "Cream", "color": "#efe2c4", "length": METERS000000},
        {"id": 3, "name": "Red", "color": "#e02020", "length": METERS000000}
      ],
      "gauge": {"stitches": 10, "stitch_length": 100000}
    }
    `
  fields = json.quote(text) + if pick.is_empty() { "" } else { ", {pick}" }
  open_saved(saved.replace("METERS", "{meters}").replace("READINGS", fields), frame_rate: 4)
}

pub const week = "0, 5, 10, 15, 20, 25, 30"

// Its rows are BBCCRRR. Each yarn has 20 m, and each end's fringe takes 2 m.
pub fn open_fringed_week() -> BrowserTab {
  tab = open_three_yarns(week, meters: 20)
  enter(tab, "Fringe", "10")
  tab
}

// Its rows are BCCCCCR.
pub fn open_pinned_week() -> BrowserTab {
  tab = open_three_yarns(week)
  enter(tab, "Pin of Cream", "5")
  enter(tab, "Pin of Red", "25.1")
  tab
}

// The initial of each row's yarn, on the pattern's open page. It's empty if there's no scarf.
pub fn initials(tab: BrowserTab) -> Text {
  tab.texts(css(".pattern tbody .swatch")).map(name => "{name.first_bytes(1)}").join("")
}

pub fn make_cream_coldest(tab: BrowserTab) {
  tab.focus("Move Cream")
  for key in ["space", "up", "space"] { tab.press(key) }
}

// Its rows are BCR.
pub fn open_knitted(rows: Int) -> BrowserTab {
  tab = open_three_yarns("0, 10, 20")
  enter(tab, "Rows knitted", "{rows}")
  tab
}
