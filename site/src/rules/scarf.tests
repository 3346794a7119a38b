import ./fixtures {
  FringedWorld, SmallWorld, fringed, meter_a_row, pins_of, some_bands_do, yarns_of,
}
import ./length { meter }

const week: List<Temperature> = [0, 300, 20, 150, 40, 60, 280]

test "even steps split the range into equal bands" {
  scarf = plan(week, yarns_of([10, 10, 50]), meter_a_row, :even_steps) else panic("it fits")
  expect scarf.rows == [0, 2, 0, 1, 0, 0, 2]
  expect scarf.used(0) == 4 * meter and scarf.left_over(0) == 6 * meter
  expect scarf.strand_length() == 7 * meter and scarf.stitch_count() == 70
}

test "sharing by length gives the most rows to the longest yarn" {
  scarf = plan(week, yarns_of([10, 10, 50]), meter_a_row, :by_length) else panic("it fits")
  expect scarf.rows == [0, 2, 1, 2, 2, 2, 2]
}

test "yarn that's held back isn't knitted" {
  careful = Gauge { ..meter_a_row, reserve: 30 }
  expect plan(week, yarns_of([10]), careful, :even_steps) is not none
  expect plan(week, yarns_of([9]), careful, :even_steps) is none
}

test "there's no scarf without days, or without yarn" {
  expect plan([], yarns_of([10]), meter_a_row, :even_steps) is none
  expect plan(week, [], meter_a_row, :by_length) is none
  expect plan(week, yarns_of([0, 0]), meter_a_row, :by_length) is none
}

test "planning ends without a panic" (
  days: List<Temperature>,
  meters: List<u8>,
  gauge: Gauge,
  spread: Spread,
) {
  scarf = plan(days, yarns_of(meters.map(it => Int(it))), gauge, spread) else return
  expect List.filled_by(meters.size, yarn => scarf.in_rows(yarn)).sum() == scarf.strand_length()
  expect List.filled_by(meters.size, yarn => scarf.used(yarn)).sum() == scarf.total_used()
}

fn rows_keeping(days: [Temperature], kept: Kept, spread: Spread = :even_steps) -> List<Size>? {
  (try plan(days, yarns_of([10, 10, 10]), meter_a_row, spread, kept: kept)).rows
}

test "pinned bands start at their pins, and equal pins leave a yarn unused" {
  days: List<Temperature> = [0, 50, 100, 150, 200, 250, 300]
  expect rows_keeping(days, Kept {}) == [0, 0, 1, 1, 2, 2, 2]
  expect rows_keeping(days, Kept { pins: pins_of([none, 50, 251]) }) == [0, 1, 1, 1, 1, 1, 2]
  expect rows_keeping(days, Kept { pins: pins_of([none, 50, 50]) }) == [0, 2, 2, 2, 2, 2, 2]
}

test "knitted rows keep their yarns, or there's no scarf" {
  three = Kept { knitted: [0, 1, 2] }
  expect rows_keeping([0, 100, 200, 400, 600], Kept {}) == [0, 0, 1, 2, 2]
  expect rows_keeping([0, 100, 200, 400, 600], three) == [0, 1, 2, 2, 2]
  expect rows_keeping([0, 140, 200], three) == [0, 1, 2]
  expect rows_keeping(each([0, 250, 200], [0, 200, 200]), three) is none
  expect rows_keeping([0, 100], three) is none
}

test "rows knitted at the most extreme temperatures keep their yarns" {
  expect rows_keeping([-1500, 1500], Kept { knitted: [1, 1] }) == [1, 1]
  expect rows_keeping([1500, -1500], Kept { knitted: [0] }) == [0, 0]
}

test "there's a scarf just when the slow model finds bands" (world: SmallWorld, spread: Spread) {
  (days, yarns, kept) = (world.days(), world.yarns(), world.kept())
  expect (plan(days, yarns, meter_a_row, spread, kept: kept) is not none)
    == some_bands_do(days, yarns.map(yarn => yarn.length / meter), kept)
}

test "neither pinning all nor knitting what's shown moves a band" (
  days: List<Temperature>,
  meters: List<u8>,
  spread: Spread,
  rows: u8,
) {
  yarns = yarns_of(meters.map(it => Int(it)))
  shown = plan(days, yarns, meter_a_row, spread) else return
  knitted = shown.rows[..Int(rows) % (days.size + 1)]
  for kept in [Kept { pins: Pins.on_all(shown.edges) }, Kept { knitted }] {
    expect plan(days, yarns, meter_a_row, spread, kept: kept)?.edges == shown.edges
  }
}

test "the yarns above a pin share the days above it" {
  kept = Kept { pins: pins_of([none, 200]) }
  spread = each(Spread.even_steps, Spread.by_length)
  expect rows_keeping([0, 200, 220, 280, 300], kept, spread: spread) == [0, 1, 1, 2, 2]
}

test "planning ends without a panic, wherever the pins are" (
  days: List<Temperature>,
  meters: List<u8>,
  spread: Spread,
  tried: List<(u8, Edge)>,
) {
  var pins = Pins()
  for (yarn, pin) in tried {
    if meters.size > 1 {
      pins.set(1 + Int(yarn) % (meters.size - 1), pin) catch _ {}
    }
  }

  yarns = yarns_of(meters.map(it => Int(it)))
  scarf = plan(days, yarns, meter_a_row, spread, kept: Kept { pins }) else return
  expect pins.pinned().all(yarn => pins.at(yarn) == scarf.edges[yarn])
}

const warming: List<Temperature> = [0, 50, 100, 150, 200, 250, 300]

// Each end takes 2 m.
fn fringed_rows(days: [Temperature], meters: [Int], reserve: Int = 0) -> List<Size>? {
  (try plan(days, yarns_of(meters), Gauge { ..fringed(2), reserve }, :even_steps)).rows
}

test "a band gives up days to pay for its fringe, or gives up the end" {
  expect fringed_rows(warming, [4, 2, 5]) == [0, 0, 1, 1, 2, 2, 2]
  expect fringed_rows(warming, [3, 20, 4]) == [0, 1, 1, 1, 1, 2, 2]
  expect fringed_rows(warming, [2, 20, 2]) == [1, 1, 1, 1, 1, 1, 1]
  expect fringed_rows(warming, [4, 2, 4]) is none
}

test "the ends are the first day and the last, and not the coldest and the warmest" {
  expect fringed_rows([100, 0, 200, 100], [1, 6, 1]) == [1, 0, 2, 1]
  expect fringed_rows([100, 0, 200, 100], [3, 5, 3]) is none
}

test "one row has both fringes, and they don't come out of what's held back" {
  expect fringed_rows([120], [5]) == [0] and fringed_rows([120], [4]) is none
  expect fringed_rows([120], [10], reserve: 50) == [0]
  expect fringed_rows([120], [9], reserve: 50) is none
}

test "with a fringe too, there's a scarf just when the slow model finds bands" (
  world: FringedWorld,
  spread: Spread,
) {
  (days, meters, gauge) = (world.small.days(), world.meters(), fringed(world.meters_an_end))
  for kept in [Kept {}, world.small.kept()] {
    expect (plan(days, yarns_of(meters), gauge, spread, kept: kept) is not none)
      == some_bands_do(days, meters, kept, meters_an_end: world.meters_an_end)
  }
}

test "a fringe that the bands can afford moves none of them" (world: FringedWorld, spread: Spread) {
  (days, yarns, gauge) =
    (world.small.days(), yarns_of(world.meters()), fringed(world.meters_an_end))
  bare = plan(days, yarns, meter_a_row, spread) else return
  if plan(days, yarns, gauge, spread, kept: Kept { pins: Pins.on_all(bare.edges) }) is not none {
    expect plan(days, yarns, gauge, spread)?.edges == bare.edges
  }
}

test "with a fringe too, knitting what's shown moves no band" (
  world: FringedWorld,
  spread: Spread,
) {
  (days, yarns, gauge) =
    (world.small.days(), yarns_of(world.meters()), fringed(world.meters_an_end))
  shown = plan(days, yarns, gauge, spread) else return
  for rows in 1..=days.size {
    kept = Kept { knitted: shown.rows[..rows] }
    expect plan(days, yarns, gauge, spread, kept: kept)?.edges == shown.edges
  }
}
