import test_tabs { BrowserTab, css, wait }
import ./helpers { caption, enter, open_small_project, row_colors, yarn_at }
import ./stage/layout { wide }
import ./stage/scene { strand_aside }

with test_tabs

fn finished_scarf() -> BrowserTab {
  tab = open_small_project()
  tab.click("Show it finished")
  tab
}

// The yarn in the middle of each of the road's ten meters.
fn road_colors(tab: BrowserTab) -> Text {
  points =
    List.filled_by(10, meter => wide.road.point((F64(meter) + 0.5) / 10.0, aside: strand_aside))
  points.map(point => yarn_at(tab, point.x, point.y)).join("")
}

test "the rows that leave the scarf lie along the road, with the last one leading" {
  tab = finished_scarf()
  expect road_colors(tab) == ".........."
  tab.type("Progress", "1600")
  expect caption(tab) == "Unraveled 6.0 m of 10.0 m"
  expect row_colors(tab) == "BBGR......" and road_colors(tab) == "RRGBBB...."
  tab.type("Progress", "2000")
  expect row_colors(tab) == ".........." and road_colors(tab) == "BBGRRRGBBB"
}
