// Reads back the words that are painted on the canvas.
import test_tabs { BrowserTab, css, wait }
import ./helpers { enter, finished_scarf, open_file, open_fringed_week }
import ./stage/geometry { Point }
import ./stage/layout { tall, wide }
import ./stage/strokes { Pen, Words }

with test_tabs, Words = Transcript {}

data Word { text: Text, center: Point }

shared type Transcript { words: List<Word> = [] }

Transcript is Words {
  fn paint(edit self, _pen: Pen, text: Str, center: Point, _max_width: F64) {
    // One step may paint the same frame twice.
    word = Word { text, center }
    if not @words.has(word) { @words.push(word) }
  }
}

fn painted_by(step: fn()) -> List<Word> {
  Words.words = []
  step()
  Words.words
}

fn words_at(tab: BrowserTab, progress: Int) -> List<Word> {
  painted_by(() => tab.type("Progress", "{progress}"))
}

fn near(words: [Word], point: Point) -> Text {
  words.filter(word => word.center.distance_to(point) < 16.0).map(word => word.text).join(": ")
}

fn under_balls(words: [Word]) -> List<Text> {
  [447.0, 740.0, 1033.0].map(x => near(words, Point(x, 597.0)))
}

fn under_hoop(words: [Word]) -> Text { near(words, Point(160.0, 574.0)) }

fn above_road(share: F64) -> Point { wide.road.point(share).moved(0.0, -29.0) }

test "each ball is labeled with its own length, from casting on to winding back" {
  tab = finished_scarf()
  expect under_balls(words_at(tab, 0))
    == ["Blue: 8.0 m left", "Green: 6.0 m left", "Red: 3.5 m left"]
  expect under_balls(words_at(tab, 340))
    == ["Blue: 6.0 m left", "Green: 5.0 m left", "Red: 3.1 m left"]
  expect under_balls(words_at(tab, 1000))
    == ["Blue: 3.0 m left", "Green: 4.0 m left", "Red: 0.5 m left"]
  expect under_balls(words_at(tab, 1570))
    == ["Blue: 3.0 m pulled", "Green: 1.0 m pulled", "Red: 1.7 m pulled"]
  expect under_balls(words_at(tab, 2000))
    == ["Blue: 5.0 m pulled", "Green: 2.0 m pulled", "Red: 3.0 m pulled"]
  expect under_balls(words_at(tab, 3500))
    == ["Blue: 5.5 m ball", "Green: 5.0 m ball", "Red: 2.0 m ball"]
  expect under_balls(words_at(tab, 4000))
    == ["Blue: 8.0 m ball", "Green: 6.0 m ball", "Red: 3.5 m ball"]
}

// Sorted, the blue covers the road up to 5 m, the green up to 7 m, and the red up to 10 m.
fn tags(words: [Word]) -> List<Text> {
  [0.25, 0.6, 0.85].map(share => near(words, above_road(share)))
}

test "once the strand is sorted, each color's stretch is tagged with its length" {
  tab = finished_scarf()
  expect tags(words_at(tab, 2000)) == ["", "", ""]
  expect tags(words_at(tab, 3000)) == ["5.0 m", "2.0 m", "3.0 m"]
  expect tags(words_at(tab, 4000)) == ["5.0 m", "2.0 m", "3.0 m"]
}

test "a yarn with no rows has no tag" {
  tab = finished_scarf()
  open_file(tab, "0 0 0 30")
  words = words_at(tab, 3000)
  expect [0.375, 0.75, 0.875].map(share => near(words, above_road(share))) == ["3.0 m", "", "1.0 m"]
  expect under_balls(words) == ["Blue: 3.0 m pulled", "Green: 0.0 m pulled", "Red: 1.0 m pulled"]
}

test "a color whose tag has no room is still measured under its ball" {
  tab = finished_scarf()
  enter(tab, "Length of Blue", "97")
  open_file(tab, "0 ".repeat(97) + "15 30 30")
  words = words_at(tab, 3000)
  expect [0.485, 0.975, 0.99].map(share => near(words, above_road(share)))
    == ["97.0 m", "1.0 m", ""]
  expect under_balls(words)[2] == "Red: 2.0 m pulled"
}

test "the hoop names the row at the needles or under the pointer, and then the whole strand" {
  tab = finished_scarf()
  expect under_hoop(words_at(tab, 650)) == "Day 7, 19.9°: row 7, in Green"
  expect under_hoop(painted_by(() => tab.point_at(css("canvas"), 90.0, 120.0)))
    == "Day 5, 30°: row 5, in Red"
  unraveled = words_at(tab, 2000)
  expect under_hoop(unraveled) == "The whole year: as one strand"
  expect near(unraveled, wide.hoop) == "10.0 m"
}

// The pen is moved to each of the road's numbers, so they're all written at its origin.
fn along_road(words: [Word]) -> Text { near(words, Point(0.0, 0.0)).replace(":", ",") }

test "every length is painted again when the units change" {
  tab = finished_scarf()
  open_file(tab, "0 0 0 0 0 0 0 15 15 15 15 15 30 30")
  tab.type("Progress", "3000")
  words = painted_by(() => tab.click("yards"))
  expect [3.5, 9.5, 13.0].map(meters => near(words, above_road(meters / 14.0)))
    == ["7.7 yd", "5.5 yd", "2.2 yd"]
  expect under_balls(words) == ["Blue: 7.7 yd pulled", "Green: 5.5 yd pulled", "Red: 2.2 yd pulled"]
  expect near(words, wide.hoop) == "15.3 yd"
  expect along_road(words) == List.filled_by(16, yards => "{yards} yd").join(", ")
  expect along_road(painted_by(() => tab.click("meters")))
    == List.filled_by(15, meters => "{meters} m").join(", ")
}

test "a month is named above its first row" {
  tab = finished_scarf()
  words = painted_by(() => open_file(tab, "2026-01-27 0\n2026-02-05 30"))
  expect words
      .filter(word => word.text is "Jan" | "Feb")
      .map(word => (word.text, word.center.x.round()))
    == [("Feb", 96.0)]
}

test "with no scarf, each ball is labeled with all that's owned" {
  tab = finished_scarf()
  enter(tab, "Stitches in a row", "20")
  words = painted_by(() => enter(tab, "Length of Red", "2.5"))
  expect under_balls(words) == ["Blue: 8.0 m", "Green: 6.0 m", "Red: 2.5 m"] and words.size == 6
}

test "on a phone, every ball's length is inside the picture" {
  tab = finished_scarf()
  tab.resize(375, 800)
  words = words_at(tab, 3000)
  expect words.all(word => 0.0 < word.center.x < tall.width and 0.0 < word.center.y < tall.height)
  expect [79.0, 220.0, 361.0].map(x => near(words, Point(x, 767.0)))
    == ["Blue: 5.0 m pulled", "Green: 2.0 m pulled", "Red: 3.0 m pulled"]
}

test "the lifeline's tag counts the knitted rows, even once the scarf is unraveled" {
  tab = finished_scarf()
  tag = Point(96.0, 218.0)
  expect near(words_at(tab, 900), tag) == ""
  expect near(painted_by(() => enter(tab, "Rows knitted", "5")), tag) == "5 rows knitted"
  expect near(words_at(tab, 4000), tag) == "5 rows knitted"
}

test "the fringe is out of the balls only while the scarf is finished, and is never on the road" {
  set_time_limit(120s)
  tab = open_fringed_week()
  tab.resize(1280, 1600)
  wait(1s)
  expect under_balls(words_at(tab, 999))
    == ["Blue: 18.0 m left", "Cream: 18.0 m left", "Red: 17.1 m left"]
  expect under_balls(words_at(tab, 1000))
    == ["Blue: 16.0 m left", "Cream: 18.0 m left", "Red: 15.0 m left"]
  expect under_balls(words_at(tab, 1001))
    == ["Blue: 0.0 m pulled", "Cream: 0.0 m pulled", "Red: 0.1 m pulled"]
  words = words_at(tab, 3000)
  expect [1.0, 3.0, 5.5].map(meters => near(words, above_road(meters / 7.0)))
    == ["2.0 m", "2.0 m", "3.0 m"]
  expect near(words, wide.hoop) == "7.0 m"
  expect under_balls(words_at(tab, 4000))
    == ["Blue: 20.0 m ball", "Cream: 20.0 m ball", "Red: 20.0 m ball"]
}

test "on a phone, the longest fringe leaves room to name every month" {
  set_time_limit(120s)
  tab = open_fringed_week()
  tab.resize(390, 1600)
  enter(tab, "Yarn per stitch", "0.1")
  enter(tab, "Fringe", "50")
  words = painted_by(() => tab.click("Seaside"))
  expect words.count(word => word.text.size == 3 and 0.0 < word.center.y < 50.0) == 12
}
