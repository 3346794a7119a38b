import test_tabs { BrowserTab, css, wait }
import ./helpers { caption, enter, open_fringed_week, yarn_at }

with test_tabs

// A pixel is one of the stage's units. The scarf runs from 63.7 to 136.2, and a stitch is 14 wide.
fn open_wide() -> BrowserTab {
  tab = open_fringed_week()
  tab.resize(1280, 1600)
  wait(1s)
  tab
}

// The yarn that's tied to each stitch of the first row and of the last.
fn knots(tab: BrowserTab) -> List<Text> {
  [(57.8, 54.3), (142.1, 58.4)].map(((x, top)) => {
    List.filled_by(10, stitch => yarn_at(tab, x, top + 14.0 * (F64(stitch) + 0.5))).join("")
  })
}

// The yarns that a line down the picture meets, each named once.
fn yarns_down(tab: BrowserTab, x: F64, top: F64, pixels: Int) -> Text {
  seen = List.filled_by(pixels, at => yarn_at(tab, x, top + F64(at)))
  ["B", "R"].filter(yarn => seen.has(yarn)).join("")
}

test "the fringe is drawn in its rows' yarns, and only while the scarf is finished" {
  set_time_limit(120s)
  tab = open_wide()
  expect knots(tab) == ["BBBBBBBBBB", "RRRRRRRRRR"]
  expect caption(tab) == "7 rows, 70 stitches, 7.0 m of yarn"
  for progress in ["500", "1001", "2000", "4000"] {
    tab.type("Progress", progress)
    expect knots(tab) == ["..........", ".........."]
  }

  // At casting on, the blue yarn passes on its way to the needles.
  tab.type("Progress", "0")
  expect knots(tab) == ["..........", "....B....."]

  // The needles and their yarn are at the last row.
  tab.type("Progress", "999")
  expect knots(tab)[0] == ".........."
  tab.click("Play")
  wait(2s)
  expect knots(tab) == ["BBBBBBBBBB", "RRRRRRRRRR"]
}

test "a longer fringe is drawn longer, and with none the scarf is where it always was" {
  set_time_limit(120s)
  tab = open_wide()
  expect yarns_down(tab, 180.0, 100.0, 20) == "R" and yarns_down(tab, 300.0, 100.0, 20) == ""
  enter(tab, "Fringe", "50")
  expect yarns_down(tab, 30.0, 100.0, 20) == "B" and yarns_down(tab, 300.0, 100.0, 20) == "R"
  enter(tab, "Fringe", "0")
  expect [38.0, 48.0, 110.0, 123.0].map(x => yarns_down(tab, x, 100.0, 20)) == ["", "B", "R", ""]
}

test "the hoop shows the fringe close up, and pointing still finds the right row" {
  set_time_limit(120s)
  tab = open_wide()
  expect yarn_at(tab, 170.0, 337.0) == "R"
  tab.point_at(css("canvas"), 66.0, 124.0)
  expect yarn_at(tab, 160.0, 388.0) == "B" and yarn_at(tab, 170.0, 404.0) == "B"
}

test "on a phone, both fringes are whole" {
  set_time_limit(120s)
  tab = open_fringed_week()
  tab.resize(390, 1600)
  wait(1s)

  // The scarf runs from 26.5 to 55.3 pixels, and each fringe reaches 18 beyond that.
  expect [5.0, 14.0, 69.0, 79.0].map(x => yarns_down(tab, x, 45.0, 20)) == ["", "B", "R", ""]
}

// The label is about 105 pixels wide, around 253, and its lines are at 135 and 155.
test "on a phone, no yarn crosses the hoop's label, as a short scarf is knitted or pulled" {
  set_time_limit(120s)
  tab = open_fringed_week()
  tab.resize(390, 1600)
  enter(tab, "Fringe", each("10", "0"))
  for progress in ["900", "1000", "1200"] {
    tab.type("Progress", progress)
    expect [205.0, 253.0, 300.0].all(x => yarns_down(tab, x, 124.0, 40) == "")

    // It passes to the right instead.
    expect yarn_at(tab, 360.0, 135.0) == "R"
  }
}
