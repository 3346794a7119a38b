import ./fixtures { FringedWorld, fringed, meter_a_row, pins_of, some_bands_do, yarns_of }
import ./length { Units, centimeter, meter }

// The five warm days have to share a yarn.
const days: List<Temperature> = [0, 10, 200, 200, 200, 200, 200]

test "the top-up goes to the yarn that needs the least" {
  top_up = cheapest_top_up(days, yarns_of([4, 3]), meter_a_row, meter)
  expect top_up == TopUp { yarn: 1, length: 5 * meter }
}

test "the narrower scarf is the widest that fits" {
  expect narrower(days, yarns_of([4, 3]), meter_a_row) == 6
}

test "nothing is offered that wouldn't help" {
  expect narrower(days, yarns_of([1, 1]), meter_a_row) is none
  expect cheapest_top_up(days, [], meter_a_row, meter) is none
}

test "a top-up that whole units would take past 100 km stops there" {
  // With half held back, a row needs 400 m, so 250 days need just 100 km.
  rope = Gauge { stitches: 200, stitch_length: meter, reserve: 50 }
  yard = Units.yards.long_size
  expect cheapest_top_up(List.filled(250, 0), yarns_of([1]), rope, yard)
    == TopUp { yarn: 0, length: 100_000 * meter }
  expect cheapest_top_up(List.filled(251, 0), yarns_of([1]), rope, yard) is none
}

test "a purchase and a narrower scarf keep the pins" {
  kept = Kept { pins: pins_of([none, 100]) }
  expect cheapest_top_up(days, yarns_of([9, 3]), meter_a_row, meter, kept: kept)
    == TopUp { yarn: 1, length: 5 * meter }
  expect narrower(days, yarns_of([9, 3]), meter_a_row, kept: kept) == 6
}

test "a purchase keeps the knitted rows, and a scarf that's begun isn't narrowed" {
  kept = Kept { knitted: [0, 0, 1] }
  expect cheapest_top_up(days, yarns_of([9, 3]), meter_a_row, meter, kept: kept)
    == TopUp { yarn: 1, length: 5 * meter }
  expect narrower(days, yarns_of([9, 3]), meter_a_row, kept: kept) is none
}

test "a purchase pays for the fringe, and a narrower scarf has fewer strands" {
  expect cheapest_top_up(days, yarns_of([4, 5]), fringed(2), meter)
    == TopUp { yarn: 1, length: 7 * meter }
  expect narrower(days, yarns_of([4, 5]), fringed(2)) == 7
}

test "the shorter fringe is the longest that the slow model finds" (world: FringedWorld) {
  (readings, kept) = (world.small.days(), world.small.kept())

  // At 5 cm to a step, each step takes a meter at each end.
  var longest: Int? = none
  for meters_an_end in 0..3 {
    if some_bands_do(readings, world.meters(), kept, meters_an_end: meters_an_end) {
      longest = meters_an_end * 5 * centimeter
    }
  }

  found = shorter_fringe(readings, yarns_of(world.meters()), fringed(3), 5 * centimeter, kept: kept)
  expect found.map(fringe => Int(fringe)) == longest
}

test "a fringe between two whole lengths can be shortened to the lower" {
  gauge = Gauge { ..meter_a_row, fringe: 55_000 }
  expect shorter_fringe(days, yarns_of([3, 6]), gauge, centimeter) == 5 * centimeter
  expect shorter_fringe(days, yarns_of([3, 6]), gauge, Units.yards.short_size) == 25_400
  expect shorter_fringe(days, yarns_of([1, 1]), gauge, centimeter) is none
}
