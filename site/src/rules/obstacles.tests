import ./bands { Edge }
import ./fixtures {
  FringedWorld, SmallWorld, fringed, pins_of, some_bands_do, supplies_of, yarns_of,
}
import ./length { meter }

const week: List<Temperature> = [0, 50, 100, 150, 200, 250, 300]

fn named(days: [Temperature], supplies: [Size], starts: [Edge?], knitted: [Size]) -> Text {
  found = obstacles(days, supplies_of(supplies), Kept { pins: pins_of(starts), knitted })
  [(found.yarn, "yarn"), (found.pins, "pins"), (found.knitted_rows, "rows")]
    .filter(it => it.0)
    .map(it => it.1)
    .join(" ")
}

test "just what's in the way is named" {
  expect named(week, [9, 9, 9], [none, 50, 251], [0, 1]) == ""
  expect named(week, [2, 2, 2], [none, 50, 251], [0, 1]) == "yarn"
  expect named(week, [], [], []) == "yarn"
  expect named(week, [9, 3, 9], [none, 50, 251], [0, 1]) == "pins"
  expect named(week, [9, 9, 9], [none, 50], [1, 0]) == "rows"
  expect named([0], [9, 9, 9], [none, 50], [0, 1]) == "rows"
}

test "two things are named if each is in the way, or if it takes both" {
  expect named(week, [9, 3, 9], [none, 50, 251], [1, 0]) == "pins rows"
  expect named(week, [9, 9, 9], [none, 51], [0, 1]) == "pins rows"
  expect named(week, [2, 2, 2], [], [1, 0]) == "yarn rows"
}

test "all the pins are offered only if no one of them would do" {
  kept = Kept { pins: pins_of([none, 50, 251]) }
  expect unpinnings(week, supplies_of([9, 3, 9]), kept) == [:one(1), :one(2)]
  expect unpinnings(week, supplies_of([3, 3, 2]), kept) == [:one(1)]
  expect unpinnings(week, supplies_of([2, 3, 2]), kept) == [:all]
  expect unpinnings(week, supplies_of([2, 2, 2]), kept).is_empty()
}

test "ripping back may go to row 0, and isn't offered if even that wouldn't do" {
  expect rip_back(week, supplies_of([0, 9, 9]), Kept { knitted: [0, 1] }) == 0
  expect rip_back(week, supplies_of([2, 2, 2]), Kept { knitted: [0, 1] }) is none
}

test "the offers are those that the slow model finds" (world: SmallWorld) {
  expect_modeled_offers(world, world.yarns().map(yarn => yarn.length / meter), 0)
}

test "so are they with a fringe" (world: FringedWorld) {
  expect_modeled_offers(world.small, world.meters(), world.meters_an_end)
}

fn expect_modeled_offers(world: SmallWorld, meters: [Int], meters_an_end: Int) {
  (days, kept) = (world.days(), world.kept())
  supplies = fringed(meters_an_end).supplies(yarns_of(meters))
  if some_bands_do(days, meters, kept, meters_an_end: meters_an_end) { return }

  (cream, red, knitted) = (kept.pins.at(1), kept.pins.at(2), kept.knitted)
  var offers = List<Unpinning>()
  if some_bands_do(
    days,
    meters,
    Kept { pins: pins_of([none, none, red]), knitted },
    meters_an_end: meters_an_end,
  ) {
    offers.push(:one(1))
  }

  if some_bands_do(
    days,
    meters,
    Kept { pins: pins_of([none, cream]), knitted },
    meters_an_end: meters_an_end,
  ) {
    offers.push(:one(2))
  }

  if offers.is_empty()
      and some_bands_do(days, meters, Kept { knitted }, meters_an_end: meters_an_end) {
    offers.push(:all)
  }

  expect unpinnings(days, supplies, kept) == offers

  var highest: Size? = none
  for rows in 0..knitted.size {
    if some_bands_do(
      days,
      meters,
      Kept { ..kept, knitted: knitted[..rows] },
      meters_an_end: meters_an_end,
    ) {
      highest = rows
    }
  }

  expect rip_back(days, supplies, kept) == highest
}

test "a yarn that's short of a fringe is blamed alone, if more of it would do" {
  kept = Kept { pins: pins_of([none, 100, 200]), knitted: [0, 0, 1, 1, 2, 2, 2] }
  expect obstacles(week, fringed(9).supplies(yarns_of([3, 3, 3])), kept)
    == Obstacles { yarn: true, pins: false, knitted_rows: false }
}
