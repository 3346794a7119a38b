import test_tabs { css, wait }
import ./helpers { caption, enter, open_small_project, row_colors, stitch_color, yarn_at }

with test_tabs

test "the page opens by knitting, and ends with a row for each day in its color" {
  tab = open_small_project()
  expect caption(tab) == "Knitting row 1 of 10" and row_colors(tab) == ".........."
  wait(8s)
  expect caption(tab) == "10 rows, 100 stitches, 10.0 m of yarn"
  expect row_colors(tab) == "BBGRRRGBBB"
}

test "it's knitted a stitch at a time, back and forth" {
  tab = open_small_project()
  tab.type("Progress", "235")
  expect caption(tab) == "Knitting row 3 of 10"
  expect stitch_color(tab, 2, 2) == "G" and stitch_color(tab, 2, 6) == "."
  tab.type("Progress", "325")
  expect stitch_color(tab, 3, 8) == "R" and stitch_color(tab, 3, 1) == "."
}

test "pausing holds the work, and slow motion takes two seconds over a row of ten" {
  tab = open_small_project()
  tab.click("Pause")
  wait(5s)
  expect caption(tab) == "Knitting row 1 of 10"
  tab.click("Slow motion")
  tab.click("Play")
  wait(5s)
  expect caption(tab) == "Knitting row 3 of 10"
}

test "a change in the middle of knitting shows the new scarf whole" {
  tab = open_small_project()
  wait(1s)
  enter(tab, "Length of Red", "1")
  expect row_colors(tab) == "BBGGRGGBBB"
}

test "a ball that's used up is gone" {
  tab = open_small_project()
  enter(tab, "Length of Red", "3")
  expect yarn_at(tab, 1033.0, 565.0) == "."
  tab.click("Knit again")
  expect yarn_at(tab, 1033.0, 565.0) == "R"
}

test "pointing at the scarf shows that row in the hoop" {
  tab = open_small_project()
  tab.click("Show it finished")
  tab.point_at(css("canvas"), 90.0, 120.0)
  expect yarn_at(tab, 160.0, 392.0) == "R"
  tab.point_at(css("canvas"), 69.0, 120.0)
  expect yarn_at(tab, 160.0, 392.0) == "G"
}

test "ahead of the needles, the warmest day is charted at the top and a cold one at the bottom" {
  tab = open_small_project()
  expect yarn_at(tab, 90.0, 63.0) == "R" and yarn_at(tab, 142.0, 168.0) == "B"
}

test "a new color is knitted into that yarn's rows" {
  tab = open_small_project()
  tab.type("Color of Red", "#2040e0")
  expect row_colors(tab) == "BBGBBBGBBB"
}

test "a lifeline crosses the scarf after the last knitted row" {
  set_time_limit(120s)
  tab = open_small_project()
  for (rows, after_fourth, after_fifth) in [("4", ".", "R"), ("5", "R", "."), ("0", "R", "R")] {
    enter(tab, "Rows knitted", rows)
    expect yarn_at(tab, 44.0 + 10.36 * 4.0, 120.0) == after_fourth
    expect yarn_at(tab, 44.0 + 10.36 * 5.0, 120.0) == after_fifth
  }
}
