import ./fixtures { meter_a_row, yarns_of }
import ./length { centimeter }
import ./scarf { plan }
import ./temperature { Temperature }

// Its rows are in yarns 0, 2, 2, 0 and 2.
fn striped() -> Scarf {
  plan([0, 300, 300, 0, 300], yarns_of([9, 9, 9]), meter_a_row, :even_steps) else panic("it fits")
}

test "a row that's partly knitted counts for just its stitches" {
  expect length_in(striped(), 0, 24) == 100 * centimeter
  expect length_in(striped(), 2, 24) == 140 * centimeter
  expect length_in(striped(), 2, 50) == 300 * centimeter
}

test "neighboring rows of one yarn make a stripe" {
  expect stripes(striped()).map(it => (it.yarn, it.start, it.rows))
    == [(0, 0, 1), (2, 1, 2), (0, 3, 1), (2, 4, 1)]
}

test "the sorted stripes fill the strand, with no gap or overlap" (days: List<Temperature>) {
  scarf = plan(days, yarns_of([days.size, 2, days.size]), meter_a_row, :even_steps) else return
  var sorted = List<Size>()
  for stripe in stripes(scarf).sorted_by(it => it.sorted_start) {
    expect stripe.sorted_start == sorted.size
    sorted.grow_by(stripe.rows, stripe.yarn)
  }

  expect sorted == scarf.rows.sorted()
}
