// Follows each yarn from its ball into the scarf, and out again.
import ./rows { rows_of }
import ./scarf { Scarf }

// Goes along the strand a stitch at a time, and counts those that are in this yarn.
pub spec fn stitches_in(scarf: Scarf, yarn: Int, stitches: Int) -> Int {
  range_list(0, stitches).count(stitch => yarn_at(scarf, stitch) == yarn)
}

// A stitch that's past the end is in no yarn.
spec fn yarn_at(scarf: Scarf, stitch: Int) -> Int {
  scarf.rows.get(stitch / scarf.gauge.stitches) else scarf.yarns.size
}

// How much of a yarn is in the scarf's first so many stitches.
pub fn length_in(scarf: Scarf, yarn: Size, stitches: Size) -> Size {
  require yarn < scarf.yarns.size and stitches <= scarf.stitch_count()
  claim result == stitches_in(scarf, yarn, stitches) * scarf.gauge.stitch_length

  // It ends at what the yarn's rows use, and is never more.
  claim result <= scarf.in_rows(yarn)
  claim if stitches == scarf.stitch_count() { result == scarf.in_rows(yarn) }
  claim never panics

  (whole_rows, rest) = (stitches / scarf.gauge.stitches, stitches % scarf.gauge.stitches)
  on_needle = if scarf.rows.get(whole_rows) == yarn { rest } else { 0 }
  proof counts_by_rows(scarf, yarn, whole_rows, rest)
  prove rows_of(scarf.rows[..whole_rows], yarn) + Int(scarf.rows.get(whole_rows) == yarn)
    <= rows_of(scarf.rows, yarn)
  prove stitches_in(scarf, yarn, stitches) * scarf.gauge.stitch_length <= scarf.in_rows(yarn)
  (rows_of(scarf.rows[..whole_rows], yarn) * scarf.gauge.stitches + on_needle)
    * scarf.gauge.stitch_length
}

// How many rows come before a yarn's, once the strand has been sorted from cold to warm.
pub fn rows_colder_than(scarf: Scarf, yarn: Size) -> Size { scarf.rows.count(row => row < yarn) }

// A run of rows in one yarn. `start` counts the rows before it in the strand, and `sorted_start`
// does the same for the sorted strand.
pub data Stripe { yarn: Size, start: Size, sorted_start: Size, rows: Size }

// The stripes lie end to end over the first so many rows, and each is in its rows' yarn.
pub spec fn cover_rows(found: [Stripe], scarf: Scarf, rows: Size) -> Bool {
  end_of(found, found.size) == rows and every at, stripe in found {
    stripe.start == end_of(found, at)
      and stripe.rows > 0
      and stripe.start + stripe.rows <= rows
      and every row in stripe.start..stripe.start + stripe.rows {
        scarf.rows.get(row) == stripe.yarn
      }
  }
}

// Where the first so many stripes end.
spec fn end_of(found: [Stripe], count: Size) -> Int {
  if count == 0 { 0 } else { found[count - 1].start + found[count - 1].rows }
}

pub spec fn striped_rows(found: [Stripe], yarn: Size) -> Int {
  found.sum(stripe => if stripe.yarn == yarn { stripe.rows } else { 0 })
}

// In the sorted strand, a stripe ends before the next of its yarn begins.
pub spec fn keep_their_order(found: [Stripe]) -> Bool {
  every later in 0..found.size {
    every earlier in 0..later {
      if found[earlier].yarn == found[later].yarn {
        found[earlier].sorted_start + found[earlier].rows <= found[later].sorted_start
      }
    }
  }
}

pub fn stripes(scarf: Scarf) -> List<Stripe> {
  claim cover_rows(result, scarf, scarf.rows.size)

  // A yarn's stripes add up to what its rows use.
  claim every yarn in 0..scarf.yarns.size {
    striped_rows(result, yarn) * scarf.gauge.row_length() == scarf.in_rows(yarn)
  }

  // Once they're sorted, each is in its own yarn's stretch of the strand, and none overlaps
  // another.
  claim every stripe in result {
    scarf.rows.count(yarn => yarn < stripe.yarn) <= stripe.sorted_start
      and stripe.sorted_start + stripe.rows <= scarf.rows.count(yarn => yarn <= stripe.yarn)
  }

  claim keep_their_order(result)

  var found = List<Stripe>()
  var next_place = List.filled_by(scarf.yarns.size, yarn => rows_colder_than(scarf, yarn))
  for row, yarn in scarf.rows {
    invariant cover_rows(found, scarf, row) and next_place.size == scarf.yarns.size
    invariant every other in 0..scarf.yarns.size {
      striped_rows(found, other) == rows_of(scarf.rows[..row], other)
    }

    invariant every other, place in next_place {
      place == rows_colder_than(scarf, other) + rows_of(scarf.rows[..row], other)
    }

    invariant every stripe in found {
      stripe.yarn < next_place.size
        and rows_colder_than(scarf, stripe.yarn) <= stripe.sorted_start
        and stripe.sorted_start + stripe.rows <= next_place[stripe.yarn]
    }

    invariant if found.last() is some(last) {
      last.sorted_start + last.rows == next_place[last.yarn]
    }

    invariant keep_their_order(found)

    if found.last()?.yarn == yarn {
      found[found.size - 1].rows += 1
    } else {
      found.push(Stripe { yarn, start: row, sorted_start: next_place[yarn], rows: 1 })
    }

    next_place[yarn] += 1
  }

  prove every yarn in 0..scarf.yarns.size {
    rows_colder_than(scarf, yarn) + rows_of(scarf.rows, yarn)
      == scarf.rows.count(other => other <= yarn)
  }

  found
}

// At any stitch, the yarns' lengths add up to all that's been knitted.
pub proof fn lengths_add_up(scarf: Scarf, stitches: Size, lengths: [Size]) {
  require stitches <= scarf.stitch_count() and lengths.size == scarf.yarns.size
  require every yarn, length in lengths { length == length_in(scarf, yarn, stitches) }
  claim lengths.sum() == stitches * scarf.gauge.stitch_length

  colder_lengths_add_up(scarf, stitches, lengths)
  prove every stitch in 0..stitches { yarn_at(scarf, stitch) < lengths.size }
}

proof fn colder_lengths_add_up(scarf: Scarf, stitches: Size, lengths: [Size]) {
  require every yarn, length in lengths {
    length == stitches_in(scarf, yarn, stitches) * scarf.gauge.stitch_length
  }

  claim lengths.sum()
    == stitches_colder_than(scarf, lengths.size, stitches) * scarf.gauge.stitch_length

  if lengths.size > 0 {
    colder_lengths_add_up(scarf, stitches, lengths[..lengths.size - 1])
    prove stitches_colder_than(scarf, lengths.size, stitches)
      == stitches_colder_than(scarf, lengths.size - 1, stitches)
        + stitches_in(scarf, lengths.size - 1, stitches)
  }
}

spec fn stitches_colder_than(scarf: Scarf, yarn: Int, stitches: Int) -> Int {
  range_list(0, stitches).count(stitch => yarn_at(scarf, stitch) < yarn)
}

proof fn counts_by_rows(scarf: Scarf, yarn: Size, whole_rows: Size, rest: Size) {
  require yarn < scarf.yarns.size and whole_rows <= scarf.rows.size and rest <= scarf.gauge.stitches
  claim stitches_in(scarf, yarn, whole_rows * scarf.gauge.stitches + rest)
    == rows_of(scarf.rows[..whole_rows], yarn) * scarf.gauge.stitches
      + if scarf.rows.get(whole_rows) == yarn { rest } else { 0 }
  decreases (whole_rows, rest)

  if rest > 0 {
    counts_by_rows(scarf, yarn, whole_rows, rest - 1)
  } else if whole_rows > 0 {
    counts_by_rows(scarf, yarn, whole_rows - 1, scarf.gauge.stitches)
  }
}
