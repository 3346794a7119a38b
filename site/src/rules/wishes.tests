import ./fixtures { pins_of }

fn wished(spread: Spread, days: [Temperature], supplies: [Size], starts: [Edge?]) -> List<Edge> {
  propose(spread, days, supplies, pins_of(starts)).map(wish => wish.edge)
}

expect wished(:even_steps, [304, -52, 100], [9, 9, 9], []) == [-50, 70, 190]
expect wished(:even_steps, [280, 310], [9, 9, 9, 9], []) == [280, 288, 295, 303]
expect wished(:by_length, [0, 300, 100, 200], [30, 10], []) == [0, 300]

test "even steps run from the coldest day to a pin, from pin to pin, and on to the warmest" {
  expect wished(:even_steps, [-100, 20, 400], List.filled(7, 9), [none, none, 0, none, none, 300])
    == [-100, -50, 0, 100, 200, 300, 350]
}

test "a narrow stretch is divided in tenths, beside a wide one in whole degrees" {
  expect wished(:even_steps, [3, 215], [9, 9, 9, 9], [none, none, 200]) == [0, 100, 200, 208]
}

test "sharing by length counts just the days and the yarns of each stretch" {
  days: List<Temperature> = [0, 10, 20, 90, 200, 220, 280, 300]
  expect wished(:by_length, days, [30, 10, 5, 15], [none, none, 200]) == [0, 90, 200, 220]
}

test "a stretch with no days gets even steps" {
  expect wished(:by_length, [-50], [9, 1, 9, 9], [none, 0, none, 100]) == [-50, 0, 50, 100]
}
