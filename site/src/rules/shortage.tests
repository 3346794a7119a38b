import ./fixtures { meter_a_row, yarns_of }
import ./length { meter }

// The five warm days have to share a yarn.
const days: List<Temperature> = [0, 10, 200, 200, 200, 200, 200]

test "the top-up goes to the yarn that needs the least" {
  top_up = cheapest_top_up(days, yarns_of([4, 3]), meter_a_row, meter)
  expect top_up == TopUp { yarn: 1, length: 5 * meter }
}

test "the narrower scarf is the widest that fits" {
  expect narrower(days, yarns_of([4, 3]), meter_a_row) == 6
}

test "nothing is offered that wouldn't help" {
  expect narrower(days, yarns_of([1, 1]), meter_a_row) is none
  expect cheapest_top_up(days, [], meter_a_row, meter) is none
}
