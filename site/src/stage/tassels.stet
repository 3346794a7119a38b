// Paints the fringe.
import browser
import math { pi }
import ../rules/fringe { Fringe }
import ../rules/scarf { Scarf }
import ./geometry { Point }
import ./layout { Drape }
import ./strokes { Pen, oval, placed, stroke, stroke_yarn, tint }

// How many rows along the scarf a fringe is tied.
pub fn tied_at(scarf: Scarf, fringe: Fringe) -> F64 {
  if fringe.end == :first { 0.0 } else { F64(scarf.rows.size) }
}

pub fn paint_fringe(pen: Pen, scarf: Scarf, drape: Drape, fringe: Fringe) {
  corner = drape.point(tied_at(scarf, fringe), 0.0)
  placed(pen, corner, pi / 2.0, drape.stitch_size, () => paint_tassels(pen, scarf, drape, fringe))
}

// A stitch is one unit wide, the origin is the corner of the scarf's end, and later rows are
// higher.
pub fn paint_tassels(pen: Pen, scarf: Scarf, drape: Drape, fringe: Fringe) {
  color = scarf.yarns[fringe.yarn].color
  outward = if fringe.end == :first { 1.0 } else { -1.0 }
  reach = drape.fringe_reach / drape.stitch_size
  for strand in 0..fringe.strands {
    middle = F64(strand) + 0.5
    pen.begin_path()

    // The strand is folded, and its halves fall a little unevenly.
    for side in [-1.0, 1.0] {
      stray = (1.7 * middle + side).sin()
      tip = Point(middle + 0.22 * side + 0.04 * reach * stray, reach * (0.94 + 0.06 * side * stray))
      pen.move_to(middle, 0)
      pen.quadratic_curve_to(middle + 0.22 * side, outward * tip.y / 2.0, tip.x, outward * tip.y)
    }

    stroke_yarn(pen, 0.36, color)
    oval(pen, Point(middle, outward * 0.42), 0.3, 0.26, "{color}")
    stroke(pen, 0.07, tint(color, -0.16))
  }
}
