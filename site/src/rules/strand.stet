// Follows each yarn from its ball into the scarf, and out again.
import ./rows { rows_of }
import ./scarf { Scarf }

// How much of a yarn is in the scarf's first so many stitches.
pub fn length_in(scarf: Scarf, yarn: Size, stitches: Size) -> Size {
  (whole_rows, rest) = (stitches / scarf.gauge.stitches, stitches % scarf.gauge.stitches)
  on_needle = if scarf.rows.get(whole_rows) == yarn { rest } else { 0 }
  (rows_of(scarf.rows[..whole_rows], yarn) * scarf.gauge.stitches + on_needle)
    * scarf.gauge.stitch_length
}

// A run of rows in one yarn. `start` counts the rows before it in the strand.
pub data Stripe { yarn: Size, start: Size, rows: Size }

pub fn stripes(scarf: Scarf) -> List<Stripe> {
  var found = List<Stripe>()
  for row, yarn in scarf.rows {
    if found.last()?.yarn == yarn {
      found[found.size - 1].rows += 1
    } else {
      found.push(Stripe { yarn, start: row, rows: 1 })
    }
  }

  found
}
