import test_tabs { css }
import ./helpers { band_column, enter, open_small_project }

with test_tabs

test "less of a yarn narrows its band, and that outlasts a reload" {
  tab = open_small_project()
  enter(tab, "Length of Red", "2.99")
  tab.reload()
  expect band_column(tab, 2) == ["up to 9.9°", "10° to 20.9°", "21° and up"]
  expect band_column(tab, 3) == ["5", "3", "2"]
}

test "a length or a gauge that makes no sense changes nothing" {
  tab = open_small_project()
  for field in ["Length of Red", "Yarn per stitch", "Stitches in a row", "Hold back"] {
    for mistake in ["-1", "lots", "", "90000000000000000"] { enter(tab, field, mistake) }
  }

  expect band_column(tab, 5) == ["3.0 m", "4.0 m", "0.5 m"]
}

test "yards are converted, and not just relabeled" {
  tab = open_small_project()
  tab.click("yards")
  expect tab.value("Length of Blue") == "8.75" and tab.value("Yarn per stitch") == "3.94"
  expect band_column(tab, 4) == ["5.5 yd", "2.2 yd", "3.3 yd"]
  enter(tab, "Yarn per stitch", "3.6")
  enter(tab, "Length of Red", "3")
  expect band_column(tab, 3)[2] == "3" and band_column(tab, 5)[2] == "0.0 yd"
}

test "the gauge sets what a row takes, and what's held back isn't used" {
  tab = open_small_project()
  enter(tab, "Stitches in a row", "11")
  enter(tab, "Hold back", "10")
  expect tab.is_visible("A row takes 1.1 m.")
  expect band_column(tab, 4) == ["5.5 m", "3.3 m", "2.2 m"]
}

test "a removed yarn goes back in its place, even after another has been added" {
  tab = open_small_project()
  tab.click("Remove Red")
  tab.click("Add a yarn")
  tab.type("Name of Yarn 3", "Plum")
  tab.click("Undo")
  tab.type("Name of Red", "Rose")
  expect band_column(tab, 1) == ["Blue", "Green", "Rose", "Plum"]
}

test "a yarn can be moved to a colder place" {
  tab = open_small_project()
  tab.focus(css(".yarns li:last-child > button"))
  for key in ["space", "up", "space"] { tab.press(key) }
  expect band_column(tab, 1) == ["Blue", "Red", "Green"]
}

test "a row has from 4 to 200 stitches" {
  tab = open_small_project()
  for (typed, meters) in [("4", "0.4"), ("3", "0.4"), ("200", "20"), ("201", "20")] {
    enter(tab, "Stitches in a row", typed)
    expect tab.is_visible("A row takes {meters} m.")
  }
}

test "up to 16 yarns can be added" {
  tab = open_small_project()
  for _ in 3..16 { tab.click("Add a yarn") }
  expect band_column(tab, 1).size == 16 and not tab.is_visible("Add a yarn")
}

test "Undo brings a yarn back even if the shelf has been filled since" {
  set_time_limit(120s)
  tab = open_small_project()
  for _ in 3..16 { tab.click("Add a yarn") }
  for step in ["Remove Red", "Add a yarn", "Undo"] { tab.click(step) }
  expect band_column(tab, 1).size == 17 and band_column(tab, 1)[2] == "Red"
}
