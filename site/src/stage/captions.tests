import ../readings/year { Year }
import ../rules/fixtures { meter_a_row, yarns_of }
import ../rules/scarf { plan }
import ./geometry { Point }
import ./layout { wide }

// The rows are in Yarn 1, 2, 2, 1 and 2. A stitch is 14 wide and 10.36 tall.
fn scene_at(position: F64, pointer: Point? = none) -> Scene {
  year = Year { days: [0, 300, 295, -15, 280], estimated: [2] }
  scarf = plan(year.days, yarns_of([9, 4]), meter_a_row, :even_steps) else panic("it fits")
  Scene { scarf, year, units: :meters, layout: wide, position, pointer }
}

fn tallies(position: F64) -> List<Text> {
  [tally(scene_at(position), 0), tally(scene_at(position), 1)]
}

test "each ball says what's left of it" {
  expect tallies(0.0) == ["9.0 m left", "4.0 m left"]
  expect tallies(0.5) == ["8.0 m left", "2.5 m left"]
  expect tallies(finished) == ["7.0 m left", "1.0 m left"]
}

test "the strand is measured by color as it's pulled" {
  expect tallies(1.3) == ["0.5 m pulled", "1.0 m pulled"]
}

test "the hoop names the row that's being knitted" {
  expect hoop_label(scene_at(0.7)) == ("Day 4, −1.5°", "row 4, in Yarn 1")
  expect hoop_label(scene_at(0.5)) == ("Day 3, about 29.5°", "row 3, in Yarn 2")
}

test "the hoop follows a pointer, but only over rows that are there" {
  expect hoop_label(scene_at(0.7, pointer: Point(60.0, 100.0))).0 == "Day 2, 30°"
  for elsewhere in [Point(90.0, 100.0), Point(43.0, 100.0), Point(60.0, 220.0)] {
    expect hoop_label(scene_at(0.7, pointer: elsewhere)).0 == "Day 4, −1.5°"
  }
}

test "winding gives each ball back just what it lost" {
  expect tallies(sorted) == ["2.0 m pulled", "3.0 m pulled"]
  expect tallies(3.5) == ["8.0 m ball", "2.5 m ball"]
  expect caption(scene_at(3.5)) == "Winding, with 2.5 m to go"
  expect tallies(wound) == ["9.0 m ball", "4.0 m ball"]
}

test "each ball winds up its own stretch of road, and then goes home" {
  halfway = scene_at(3.5)
  expect halfway.stretch_of(0) == (0.0, 0.4) and halfway.stretch_of(1) == (0.4, 1.0)
  expect halfway.ball_foot(1).distance_to(wide.road.point(0.7)) < 16.0
  expect scene_at(wound).ball_foot(1) == scene_at(0.0).ball_foot(1)
}
