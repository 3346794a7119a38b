import ./bands { Edge }
import ./fixtures { FringedWorld, fringed, pins_of, some_bands_do, supplies_of, week, yarns_of }

fn named(days: [Temperature], supplies: [Size], starts: [Edge?], knitted: [Size]) -> Text {
  found = obstacles(days, supplies_of(supplies), Kept { pins: pins_of(starts), knitted })
  [(found.yarn, "yarn"), (found.pins, "pins"), (found.knitted_rows, "rows")]
    .filter(it => it.0)
    .map(it => it.1)
    .join(" ")
}

test "just what's in the way is named" {
  expect named(week, [9, 9, 9], [none, 50, 251], [0, 1]) == ""
  expect named(week, [2, 2, 2], [none, 50, 251], [0, 1]) == "yarn"
  expect named(week, [], [], []) == "yarn"
  expect named(week, [9, 3, 9], [none, 50, 251], [0, 1]) == "pins"
  expect named(week, [9, 9, 9], [none, 50], [1, 0]) == "rows"
  expect named([0], [9, 9, 9], [none, 50], [0, 1]) == "rows"
}

test "two things are named if each is in the way, or if it takes both" {
  expect named(week, [9, 3, 9], [none, 50, 251], [1, 0]) == "pins rows"
  expect named(week, [9, 9, 9], [none, 51], [0, 1]) == "pins rows"
  expect named(week, [2, 2, 2], [], [1, 0]) == "yarn rows"
}

test "a yarn that's short of a fringe is blamed alone, if more of it would do" {
  kept = Kept { pins: pins_of([none, 100, 200]), knitted: [0, 0, 1, 1, 2, 2, 2] }
  expect obstacles(week, fringed(9).supplies(yarns_of([3, 3, 3])), kept)
    == Obstacles { yarn: true, pins: false, knitted_rows: false }
}

test "the fringe is blamed first, then the yarn, and only then her choices" (world: FringedWorld) {
  (days, meters, kept) = (world.small.days(), world.meters(), world.small.kept())
  if some_bands_do(days, meters, kept, meters_an_end: world.meters_an_end) { return }
  impasse = Impasse(days, yarns_of(meters), fringed(world.meters_an_end), :meters, kept)
  is_short = not some_bands_do(days, meters, Kept {}, meters_an_end: world.meters_an_end)
  if some_bands_do(days, meters, kept) {
    expect impasse.blame == :fringe
  } else if is_short {
    expect impasse.blame == :yarn
  } else {
    expect impasse.choices is some(choices) and impasse.blame == :choices(choices)
  }

  expect (impasse.shortage is not none) == is_short
  expect (impasse.shortage == some(:for_fringe))
    == (is_short and some_bands_do(days, meters, Kept {}))
}
