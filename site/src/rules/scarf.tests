import ./fixtures { meter_a_row, yarns_of }
import ./length { meter }

const week: List<Temperature> = [0, 300, 20, 150, 40, 60, 280]

test "even steps split the range into equal bands" {
  scarf = plan(week, yarns_of([10, 10, 50]), meter_a_row, :even_steps) else panic("it fits")
  expect scarf.rows == [0, 2, 0, 1, 0, 0, 2]
  expect scarf.used(0) == 4 * meter and scarf.left_over(0) == 6 * meter
  expect scarf.strand_length() == 7 * meter and scarf.stitch_count() == 70
}

test "sharing by length gives the most rows to the longest yarn" {
  scarf = plan(week, yarns_of([10, 10, 50]), meter_a_row, :by_length) else panic("it fits")
  expect scarf.rows == [0, 2, 1, 2, 2, 2, 2]
}

test "yarn that's held back isn't knitted" {
  careful = Gauge { ..meter_a_row, reserve: 30 }
  expect plan(week, yarns_of([10]), careful, :even_steps) is not none
  expect plan(week, yarns_of([9]), careful, :even_steps) is none
}

test "there's no scarf without days, or without yarn" {
  expect plan([], yarns_of([10]), meter_a_row, :even_steps) is none
  expect plan(week, [], meter_a_row, :by_length) is none
  expect plan(week, yarns_of([0, 0]), meter_a_row, :by_length) is none
}

test "planning ends without a panic" (
  days: List<Temperature>,
  meters: List<u8>,
  gauge: Gauge,
  spread: Spread,
) {
  scarf = plan(days, yarns_of(meters.map(it => Int(it))), gauge, spread) else return
  expect List.filled_by(meters.size, yarn => scarf.used(yarn)).sum() == scarf.strand_length()
}
