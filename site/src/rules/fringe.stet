// What's cut for the fringe. The pattern lists these, and the stage draws them.
import ./scarf { Scarf }

pub type End = first | last

// One end's strands. `yarn` is a position in the scarf's yarns.
pub data Fringe { key end: End, yarn: Size, strands: Size, cut_length: Size }

pub fn fringes(scarf: Scarf) -> List<Fringe> {
  // Each end's fringe is in the yarn of the row that it hangs from.
  claim if scarf.gauge.fringe == 0 {
    result.is_empty()
  } else {
    result.size == 2
      and result[0].end == :first
      and result[0].yarn == scarf.rows.first()
      and result[1].end == :last
      and result[1].yarn == scarf.rows.last()
  }

  claim every fringe in result {
    fringe.strands == scarf.gauge.stitches and fringe.cut_length == 2 * scarf.gauge.fringe
  }

  // Once she has knitted every row, what's left of each yarn is enough for all that she's told to
  // cut from it, and then leaves just what's shown as left over.
  claim every at, yarn in scarf.yarns {
    scarf.in_rows(at) + cut_from(result, at) + scarf.left_over(at) == yarn.length
  }

  if scarf.gauge.fringe == 0 { return [] }
  (strands, cut_length) = (scarf.gauge.stitches, scarf.gauge.cut_length())
  [
    Fringe { end: :first, yarn: scarf.rows[0], strands, cut_length },
    Fringe { end: :last, yarn: scarf.rows[scarf.rows.size - 1], strands, cut_length },
  ]
}

spec fn cut_from(found: [Fringe], yarn: Size) -> Int {
  found.sum(fringe => if fringe.yarn == yarn { fringe.strands * fringe.cut_length } else { 0 })
}
