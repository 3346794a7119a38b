import test_tabs { css }
import ./helpers { enter, open_knitted, open_small_project, open_three_yarns }

with test_tabs

test "the pattern lists each day once, and downloads the same" {
  tab = open_small_project()
  tab.type("Daily readings", "2026-03-01 28\n2026-02-27 -2")
  expect tab.texts(css(".pattern tbody tr > *")).chunks(4).map(cells => cells.join("|"))
    == ["1|Feb 27|−2°|Blue", "2|Feb 28|about 13°|Green", "3|Mar 1|28°|Red"]
  tab.click("Download")
  expect tab.downloads()[0].text().lines()[1..]
    == ["1,Feb 27,−2°,Blue", "2,Feb 28,about 13°,Green", "3,Mar 1,28°,Red"]
}

test "a shorter year doesn't leave the pattern on an empty page" {
  tab = open_small_project()
  tab.type("Daily readings", "1 2 3 4 5 6 7 8 9 10 11")
  tab.click("Next page")
  expect tab.texts(css(".pattern tbody tr > :first-child")) == ["11"]
  tab.type("Daily readings", "1 2")
  expect tab.texts(css(".pattern tbody tr > :first-child")) == ["1", "2"]
}

test "the strip beside the bands has the scarf's stripes" {
  tab = open_small_project()
  red = css(`.strip rect[fill="rgb(224 32 32)"]`)
  expect tab.attribute(red, "x") == "3" and tab.attribute(red, "width") == "3"
}

test "on a phone, a row's number stands apart from its day" {
  tab = open_small_project()
  tab.resize(375, 800)
  number = tab.bounding_box(css(".pattern tbody tr:first-child > :nth-child(1) span"))
  day = tab.bounding_box(css(".pattern tbody tr:first-child > :nth-child(2) span"))
  expect day.x - (number.x + number.width) >= 16.0
}

test "the pattern and its download mark the knitted rows" {
  set_time_limit(120s)
  tab = open_knitted(3)
  tab.type("Daily readings", "0, 10, 20, 40, 60")
  expect tab.texts(css(".pattern thead th")).last() == "Knitted"
  expect tab.texts(css(".pattern tbody tr > :nth-child(5)")) == ["yes", "yes", "yes", "next", ""]
  tab.click("Download")
  lines = tab.downloads()[0].text().lines()
  expect lines[0].ends_with("Row,Day,Reading,Yarn,Knitted")
  expect lines[1..] == [
    "1,Day 1,0°,Blue,yes",
    "2,Day 2,10°,Cream,yes",
    "3,Day 3,20°,Red,yes",
    "4,Day 4,40°,Red,",
    "5,Day 5,60°,Red,",
  ]
}

test "the pattern opens at her next row, or at the last, and she can still turn its pages" {
  set_time_limit(120s)
  tab = open_three_yarns("1 2 3 4 5 6 7 8 9 10 11 12 13 14 15 16 17 18 19 20")
  top_row = css(".pattern tbody tr:first-child > :first-child")
  for (knitted, top) in [("10", "11"), ("9", "1"), ("20", "11")] {
    enter(tab, "Rows knitted", knitted)
    expect tab.texts(top_row) == [top]
  }

  tab.reload()
  expect tab.texts(top_row) == ["11"]
  tab.click("Previous page")
  tab.click("Share by length")
  expect tab.texts(top_row) == ["1"]
}
