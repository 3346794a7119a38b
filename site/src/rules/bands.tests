import ./fixtures { supplies_of }

const week: List<Temperature> = [50, -20, 0, 10, 35, 20, 80]

fn wishing(middle: Edge) -> List<Wish> {
  [Wish { edge: coldest, step: one_degree }, Wish { edge: middle, step: one_degree }]
}

fn middle_edge(supplies: [Size], wish: Edge) -> Edge? {
  (try choose(week, supplies_of(supplies), wishing(wish)))[1]
}

test "with plenty of yarn, an edge is where it was wished" { expect middle_edge([7, 7], 30) == 30 }

test "an edge falls when the colder yarn is short" { expect middle_edge([2, 7], 30) == 10 }

test "an edge rises by whole degrees when the warmer yarn is short" {
  expect middle_edge([7, 2], 30) == 40
}

test "just enough yarn will do, and a row less won't" {
  expect middle_edge([3, 4], 0) == 20
  expect middle_edge([3, 3], 0) is none
}

test "days of one temperature can't be split between yarns" {
  expect not can_cover([50, 50, 50, 50], supplies_of([2, 2]))
  expect can_cover([50, 50, 50, 50], supplies_of([1, 4, 0]))
}

test "the most extreme temperatures have a band" {
  expect can_cover([warmest, coldest], supplies_of([1, 1]))
  expect not can_cover([warmest, coldest], supplies_of([1]))
  expect not can_cover([warmest], supplies_of([]))
}

test "an edge rises by whole degrees past a day that's been knitted in the colder yarn" {
  expect choose([35, 80], supplies_of([7, 7]), wishing(10), kept: Kept { knitted: [0] })
    == [coldest, 40, top_edge]
}
