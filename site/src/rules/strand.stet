// Follows each yarn from its ball into the scarf, and out again.
import ./rows { rows_of }
import ./scarf { Scarf }

// Goes along the strand a stitch at a time, and counts those that are in this yarn.
pub spec fn stitches_in(scarf: Scarf, yarn: Int, stitches: Int) -> Int {
  range_list(0, stitches).count(stitch => yarn_at(scarf, stitch) == yarn)
}

// A stitch that's past the end is in no yarn.
spec fn yarn_at(scarf: Scarf, stitch: Int) -> Int {
  scarf.rows.get(stitch / scarf.gauge.stitches) else scarf.yarns.size
}

// How much of a yarn is in the scarf's first so many stitches.
pub fn length_in(scarf: Scarf, yarn: Size, stitches: Size) -> Size {
  require yarn < scarf.yarns.size and stitches <= scarf.stitch_count()
  claim result == stitches_in(scarf, yarn, stitches) * scarf.gauge.stitch_length

  // It ends at what the yarn's rows use, and is never more.
  claim result <= scarf.used(yarn)
  claim if stitches == scarf.stitch_count() { result == scarf.used(yarn) }

  (whole_rows, rest) = (stitches / scarf.gauge.stitches, stitches % scarf.gauge.stitches)
  on_needle = if scarf.rows.get(whole_rows) == yarn { rest } else { 0 }
  proof counts_by_rows(scarf, yarn, whole_rows, rest)
  prove rows_of(scarf.rows[..whole_rows], yarn) + Int(scarf.rows.get(whole_rows) == yarn)
    <= rows_of(scarf.rows, yarn)
  prove stitches_in(scarf, yarn, stitches) <= rows_of(scarf.rows, yarn) * scarf.gauge.stitches
  (rows_of(scarf.rows[..whole_rows], yarn) * scarf.gauge.stitches + on_needle)
    * scarf.gauge.stitch_length
}

// How many rows come before a yarn's, once the strand has been sorted from cold to warm.
pub fn rows_colder_than(scarf: Scarf, yarn: Size) -> Size { scarf.rows.count(row => row < yarn) }

// A run of rows in one yarn. `start` counts the rows before it in the strand, and `sorted_start`
// does the same for the sorted strand.
pub data Stripe { yarn: Size, start: Size, sorted_start: Size, rows: Size }

pub fn stripes(scarf: Scarf) -> List<Stripe> {
  var found = List<Stripe>()
  var next_place = List.filled_by(scarf.yarns.size, yarn => rows_colder_than(scarf, yarn))
  for row, yarn in scarf.rows {
    if found.last()?.yarn == yarn {
      found[found.size - 1].rows += 1
    } else {
      found.push(Stripe { yarn, start: row, sorted_start: next_place[yarn], rows: 1 })
    }

    next_place[yarn] += 1
  }

  found
}

// At any stitch, the yarns' lengths add up to all that's been knitted.
pub proof fn lengths_add_up(scarf: Scarf, stitches: Size, lengths: [Size]) {
  require stitches <= scarf.stitch_count() and lengths.size == scarf.yarns.size
  require every yarn, length in lengths { length == length_in(scarf, yarn, stitches) }
  claim lengths.sum() == stitches * scarf.gauge.stitch_length

  colder_lengths_add_up(scarf, stitches, lengths)
  prove every stitch in 0..stitches { yarn_at(scarf, stitch) < lengths.size }
}

proof fn colder_lengths_add_up(scarf: Scarf, stitches: Size, lengths: [Size]) {
  require every yarn, length in lengths {
    length == stitches_in(scarf, yarn, stitches) * scarf.gauge.stitch_length
  }

  claim lengths.sum()
    == stitches_colder_than(scarf, lengths.size, stitches) * scarf.gauge.stitch_length

  if lengths.size > 0 {
    colder_lengths_add_up(scarf, stitches, lengths[..lengths.size - 1])
    prove stitches_colder_than(scarf, lengths.size, stitches)
      == stitches_colder_than(scarf, lengths.size - 1, stitches)
        + stitches_in(scarf, lengths.size - 1, stitches)
  }
}

spec fn stitches_colder_than(scarf: Scarf, yarn: Int, stitches: Int) -> Int {
  range_list(0, stitches).count(stitch => yarn_at(scarf, stitch) < yarn)
}

proof fn counts_by_rows(scarf: Scarf, yarn: Size, whole_rows: Size, rest: Size) {
  require yarn < scarf.yarns.size and whole_rows <= scarf.rows.size and rest <= scarf.gauge.stitches
  claim stitches_in(scarf, yarn, whole_rows * scarf.gauge.stitches + rest)
    == rows_of(scarf.rows[..whole_rows], yarn) * scarf.gauge.stitches
      + if scarf.rows.get(whole_rows) == yarn { rest } else { 0 }
  decreases (whole_rows, rest)

  if rest > 0 {
    counts_by_rows(scarf, yarn, whole_rows, rest - 1)
    prove (whole_rows * scarf.gauge.stitches + rest - 1) / scarf.gauge.stitches == whole_rows
  } else if whole_rows > 0 {
    counts_by_rows(scarf, yarn, whole_rows - 1, scarf.gauge.stitches)
  }
}
