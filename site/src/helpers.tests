import test_tabs { BrowserTab, css, open_blank_tab }

// Ten days, three yarns, and a meter to a row. Even steps put the edges at 10° and 20°, so the rows
// are blue, blue, green, red, red, red, green, blue, blue, blue.
pub const small_project = `
  {
    "readings": "0\n5\n10\n20\n30\n25\n19.9\n9.9\n2\n1",
    "yarns": [
      {"id": 1, "name": "Blue", "color": "#2040e0", "length": 8000000},
      {"id": 2, "name": "Green", "color": "#20c040", "length": 6000000},
      {"id": 3, "name": "Red", "color": "#e02020", "length": 3500000}
    ],
    "gauge": {"stitches": 10, "stitch_length": 100000}
  }
  `

// The window is sized so that a pixel is one of the stage's units.
pub fn open_small_project() -> BrowserTab {
  tab = open_blank_tab()
  tab.resize(1280, 1600)
  tab.store(:local, "project", small_project)
  tab.visit("/")
  tab
}

pub fn band_column(tab: BrowserTab, column: Int) -> List<Text> {
  tab.texts(css(".bands tbody tr > :nth-child({column})"))
}

pub fn enter(tab: BrowserTab, field: Str, text: Str) {
  tab.type(field, text)
  tab.press("enter")
}
