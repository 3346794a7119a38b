import test_tabs { BrowserTab, css, wait }
import ./helpers { caption, enter, finished_scarf, open_small_project, row_colors, yarn_at }
import ./stage/geometry { Point }
import ./stage/layout { tall, wide }
import ./stage/scene { strand_aside }
import ./stage/tape { tab_aside }

with test_tabs

// The yarn in the middle of each of the road's ten meters.
fn road_colors(tab: BrowserTab) -> Text {
  points =
    List.filled_by(10, meter => wide.road.point((F64(meter) + 0.5) / 10.0, aside: strand_aside))
  points.map(point => yarn_at(tab, point.x, point.y)).join("")
}

test "the rows that leave the scarf lie along the road, with the last one leading" {
  tab = finished_scarf()
  expect road_colors(tab) == ".........."
  tab.type("Progress", "1600")
  expect caption(tab) == "Unraveled 6.0 m of 10.0 m"
  expect row_colors(tab) == "BBGR......" and road_colors(tab) == "RRGBBB...."
  tab.type("Progress", "2000")
  expect row_colors(tab) == ".........." and road_colors(tab) == "BBGRRRGBBB"
}

fn point_at_road(tab: BrowserTab, share: F64) {
  point = wide.road.point(share, aside: strand_aside)
  tab.point_at(css(".stage"), point.x, point.y)
  wait(3s)
}

fn pull(tab: BrowserTab, from: F64, to: F64) {
  point_at_road(tab, from)
  tab.pointer_down()
  point_at_road(tab, to)
}

test "the loose end follows a drag both ways, and stays where it's let go" {
  tab = finished_scarf()
  pull(tab, 0.0, 0.495)
  expect caption(tab) == "Unraveled 5.0 m of 10.0 m"
  point_at_road(tab, 0.195)
  tab.pointer_up()
  point_at_road(tab, 0.8)
  expect caption(tab) == "Unraveled 2.0 m of 10.0 m" and row_colors(tab) == "BBGRRRGB.."
}

test "a drag that's interrupted by a new plan doesn't unravel the new scarf" {
  tab = finished_scarf()
  pull(tab, 0.0, 0.5)
  tab.type("Daily readings", "1\n2\n3")
  point_at_road(tab, 0.9)
  tab.pointer_up()
  wait(2s)
  expect caption(tab) == "3 rows, 30 stitches, 3.0 m of yarn"
}

test "there's no loose end until the scarf is finished" {
  tab = open_small_project()
  expect not tab.is_visible("Pull the loose end")
  wait(8s)
  expect tab.is_visible("Pull the loose end")
}

test "the strand is sorted from cold to warm" {
  tab = finished_scarf()
  tab.type("Progress", "3000")
  expect road_colors(tab) == "BBBBBGGRRR"
}

test "a click, a key or a pull to the end of the road winds everything back" {
  set_time_limit(120s)
  tab = finished_scarf()
  tab.set_frame_rate(4)
  match each("click", "key", "pull") {
    "click" => tab.click("Pull the loose end")
    "key" => tab.press_in("Pull the loose end", "enter")
    else => {
      pull(tab, 0.0, 1.0)
      tab.pointer_up()
    }
  }

  wait(18s)
  expect caption(tab) == "All 10.0 m wound back" and row_colors(tab) == ".........."
  tab.click("Play")
  wait(8s)
  expect row_colors(tab) == "BBGRRRGBBB"
}

test "the road's marks move when the units change" {
  tab = finished_scarf()
  one_yard = wide.road.point(0.09144, aside: -15.0)
  expect tab.color_at(css("canvas"), one_yard.x, one_yard.y).r == 255
  tab.click("yards")
  expect tab.color_at(css("canvas"), one_yard.x, one_yard.y).r < 220
}

fn has_ink(tab: BrowserTab, center: Point) -> Bool {
  pixels =
    List.filled_by(24, at => tab.color_at(css("canvas"), center.x - 12.0 + F64(at), center.y))
  pixels.any(pixel => pixel.g < 140)
}

// words_page.tests reads what they say, and paints none of them.
test "words leave ink on the canvas, and a tag's only once the strand is sorted" {
  tab = finished_scarf()
  (tag, ball_label) = (wide.road.point(0.85).moved(6.0, -29.0), Point(740.0, 590.0))
  expect has_ink(tab, ball_label) and not has_ink(tab, tag)
  tab.type("Progress", "3000")
  expect has_ink(tab, ball_label) and has_ink(tab, tag)
}

test "the road's numbers stand at whole meters from its start" {
  tab = finished_scarf()
  enter(tab, "Yarn per stitch", "10.5")
  for (meters, is_numbered) in [(1.0, true), (1.5, false), (9.5, false), (10.0, true)] {
    expect has_ink(tab, wide.road.point(meters / 10.5, aside: -5.5)) == is_numbered
  }
}

test "the road's first number is clear of the loose end's button, at any width" {
  set_time_limit(120s)
  tab = finished_scarf()
  expect has_ink(tab, wide.road.point(0.0, aside: tab_aside))
  for (width, layout) in [(1280, wide), (730, wide), (375, tall), (320, tall)] {
    tab.resize(width, 1600)
    wait(1s)
    (canvas, button) = (tab.bounding_box(css("canvas")), tab.bounding_box("Pull the loose end"))
    number_top = layout.road.point(0.0, aside: tab_aside).y - 6.0

    // The wooden button is drawn 9 pixels inside the box that takes the press.
    expect canvas.y + number_top * canvas.width / layout.width > button.y + button.height - 9.0
  }
}
