// Follows each yarn from its ball into the scarf, and out again.
import ./rows { rows_of }
import ./scarf { Scarf }

// How much of a yarn is in the scarf's first so many stitches.
pub fn length_in(scarf: Scarf, yarn: Size, stitches: Size) -> Size {
  (whole_rows, rest) = (stitches / scarf.gauge.stitches, stitches % scarf.gauge.stitches)
  on_needle = if scarf.rows.get(whole_rows) == yarn { rest } else { 0 }
  (rows_of(scarf.rows[..whole_rows], yarn) * scarf.gauge.stitches + on_needle)
    * scarf.gauge.stitch_length
}

// How many rows come before a yarn's, once the strand has been sorted from cold to warm.
pub fn rows_colder_than(scarf: Scarf, yarn: Size) -> Size { scarf.rows.count(row => row < yarn) }

// A run of rows in one yarn. `start` counts the rows before it in the strand, and `sorted_start`
// does the same for the sorted strand.
pub data Stripe { yarn: Size, start: Size, sorted_start: Size, rows: Size }

pub fn stripes(scarf: Scarf) -> List<Stripe> {
  var found = List<Stripe>()
  var next_place = List.filled_by(scarf.yarns.size, yarn => rows_colder_than(scarf, yarn))
  for row, yarn in scarf.rows {
    if found.last()?.yarn == yarn {
      found[found.size - 1].rows += 1
    } else {
      found.push(Stripe { yarn, start: row, sorted_start: next_place[yarn], rows: 1 })
    }

    next_place[yarn] += 1
  }

  found
}
