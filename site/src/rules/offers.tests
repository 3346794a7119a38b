import ./fixtures {
  FringedWorld, SmallWorld, fringed, meter_a_row, pins_of, some_bands_do, supplies_of, week,
  yarns_of,
}
import ./length { Units, centimeter, meter }

// The five warm days have to share a yarn.
const days: List<Temperature> = [0, 10, 200, 200, 200, 200, 200]

test "the top-up goes to the yarn that needs the least" {
  top_up = cheapest_top_up(days, yarns_of([4, 3]), meter_a_row, meter)
  expect top_up == TopUp { yarn: 1, length: 5 * meter }
}

test "the narrower scarf is the widest that fits" {
  expect narrower(days, yarns_of([4, 3]), meter_a_row) == 6
}

test "nothing is offered that wouldn't help" {
  expect narrower(days, yarns_of([1, 1]), meter_a_row) is none
  expect cheapest_top_up(days, [], meter_a_row, meter) is none
}

test "a top-up that whole units would take past 100 km stops there" {
  // With half held back, a row needs 400 m, so 250 days need just 100 km.
  rope = Gauge { stitches: 200, stitch_length: meter, reserve: 50 }
  yard = Units.yards.long_size
  expect cheapest_top_up(List.filled(250, 0), yarns_of([1]), rope, yard)
    == TopUp { yarn: 0, length: 100_000 * meter }
  expect cheapest_top_up(List.filled(251, 0), yarns_of([1]), rope, yard) is none
}

test "a purchase and a narrower scarf keep the pins" {
  kept = Kept { pins: pins_of([none, 100]) }
  expect cheapest_top_up(days, yarns_of([9, 3]), meter_a_row, meter, kept: kept)
    == TopUp { yarn: 1, length: 5 * meter }
  expect narrower(days, yarns_of([9, 3]), meter_a_row, kept: kept) == 6
}

test "a purchase keeps the knitted rows, and a scarf that's begun isn't narrowed" {
  kept = Kept { knitted: [0, 0, 1] }
  expect cheapest_top_up(days, yarns_of([9, 3]), meter_a_row, meter, kept: kept)
    == TopUp { yarn: 1, length: 5 * meter }
  expect narrower(days, yarns_of([9, 3]), meter_a_row, kept: kept) is none
}

test "a purchase pays for the fringe, and a narrower scarf has fewer strands" {
  expect cheapest_top_up(days, yarns_of([4, 5]), fringed(2), meter)
    == TopUp { yarn: 1, length: 7 * meter }
  expect narrower(days, yarns_of([4, 5]), fringed(2)) == 7
}

test "the shorter fringe is the longest that the slow model finds" (world: FringedWorld) {
  (readings, kept) = (world.small.days(), world.small.kept())

  // At 5 cm to a step, each step takes a meter at each end.
  var longest: Int? = none
  for meters_an_end in 0..3 {
    if some_bands_do(readings, world.meters(), kept, meters_an_end: meters_an_end) {
      longest = meters_an_end * 5 * centimeter
    }
  }

  found = shorter_fringe(readings, yarns_of(world.meters()), fringed(3), 5 * centimeter, kept: kept)
  expect found.map(fringe => Int(fringe)) == longest
}

test "a fringe between two whole lengths can be shortened to the lower" {
  gauge = Gauge { ..meter_a_row, fringe: 55_000 }
  expect shorter_fringe(days, yarns_of([3, 6]), gauge, centimeter) == 5 * centimeter
  expect shorter_fringe(days, yarns_of([3, 6]), gauge, Units.yards.short_size) == 25_400
  expect shorter_fringe(days, yarns_of([1, 1]), gauge, centimeter) is none
}

test "all the pins are offered only if no one of them would do" {
  kept = Kept { pins: pins_of([none, 50, 251]) }
  expect unpinnings(week, supplies_of([9, 3, 9]), kept) == [:one(1), :one(2)]
  expect unpinnings(week, supplies_of([3, 3, 2]), kept) == [:one(1)]
  expect unpinnings(week, supplies_of([2, 3, 2]), kept) == [:all]
  expect unpinnings(week, supplies_of([2, 2, 2]), kept).is_empty()
}

test "ripping back may go to row 0, and isn't offered if even that wouldn't do" {
  expect rip_back(week, supplies_of([0, 9, 9]), Kept { knitted: [0, 1] }) == 0
  expect rip_back(week, supplies_of([2, 2, 2]), Kept { knitted: [0, 1] }) is none
}

test "the offers are those that the slow model finds" (world: SmallWorld) {
  expect_modeled_offers(world, world.yarns().map(yarn => yarn.length / meter), 0)
}

test "so are they with a fringe" (world: FringedWorld) {
  expect_modeled_offers(world.small, world.meters(), world.meters_an_end)
}

fn expect_modeled_offers(world: SmallWorld, meters: [Int], meters_an_end: Int) {
  (readings, kept) = (world.days(), world.kept())
  supplies = fringed(meters_an_end).supplies(yarns_of(meters))
  if some_bands_do(readings, meters, kept, meters_an_end: meters_an_end) { return }

  (cream, red, knitted) = (kept.pins.at(1), kept.pins.at(2), kept.knitted)
  var offers = List<Unpinning>()
  if some_bands_do(
    readings,
    meters,
    Kept { pins: pins_of([none, none, red]), knitted },
    meters_an_end: meters_an_end,
  ) {
    offers.push(:one(1))
  }

  if some_bands_do(
    readings,
    meters,
    Kept { pins: pins_of([none, cream]), knitted },
    meters_an_end: meters_an_end,
  ) {
    offers.push(:one(2))
  }

  if offers.is_empty()
      and some_bands_do(readings, meters, Kept { knitted }, meters_an_end: meters_an_end) {
    offers.push(:all)
  }

  expect unpinnings(readings, supplies, kept) == offers

  var highest: Size? = none
  for rows in 0..knitted.size {
    if some_bands_do(
      readings,
      meters,
      Kept { ..kept, knitted: knitted[..rows] },
      meters_an_end: meters_an_end,
    ) {
      highest = rows
    }
  }

  expect rip_back(readings, supplies, kept) == highest
}
