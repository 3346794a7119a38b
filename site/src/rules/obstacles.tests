import ./bands { Edge }
import ./fixtures { fringed, pins_of, supplies_of, week, yarns_of }

fn named(days: [Temperature], supplies: [Size], starts: [Edge?], knitted: [Size]) -> Text {
  found = obstacles(days, supplies_of(supplies), Kept { pins: pins_of(starts), knitted })
  [(found.yarn, "yarn"), (found.pins, "pins"), (found.knitted_rows, "rows")]
    .filter(it => it.0)
    .map(it => it.1)
    .join(" ")
}

test "just what's in the way is named" {
  expect named(week, [9, 9, 9], [none, 50, 251], [0, 1]) == ""
  expect named(week, [2, 2, 2], [none, 50, 251], [0, 1]) == "yarn"
  expect named(week, [], [], []) == "yarn"
  expect named(week, [9, 3, 9], [none, 50, 251], [0, 1]) == "pins"
  expect named(week, [9, 9, 9], [none, 50], [1, 0]) == "rows"
  expect named([0], [9, 9, 9], [none, 50], [0, 1]) == "rows"
}

test "two things are named if each is in the way, or if it takes both" {
  expect named(week, [9, 3, 9], [none, 50, 251], [1, 0]) == "pins rows"
  expect named(week, [9, 9, 9], [none, 51], [0, 1]) == "pins rows"
  expect named(week, [2, 2, 2], [], [1, 0]) == "yarn rows"
}

test "a yarn that's short of a fringe is blamed alone, if more of it would do" {
  kept = Kept { pins: pins_of([none, 100, 200]), knitted: [0, 0, 1, 1, 2, 2, 2] }
  expect obstacles(week, fringed(9).supplies(yarns_of([3, 3, 3])), kept)
    == Obstacles { yarn: true, pins: false, knitted_rows: false }
}
