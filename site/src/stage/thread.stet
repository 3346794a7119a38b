// Paints the unraveled strand.
import browser
import colors { Color }
import ../rules/strand { stripes }
import ./geometry { mix }
import ./road { Road }
import ./scene { Scene, strand_aside }
import ./strokes { Pen, stroke_yarn }

const thickness = 6.0

// The loose end leads the way, so the last day's row is the farthest down the road.
pub fn paint_strand(pen: Pen, scene: Scene) {
  rows = F64(scene.scarf.rows.size)
  for stripe in stripes(scene.scarf) {
    start = F64(stripe.start) / rows - (1.0 - scene.share_pulled())
    color = scene.scarf.yarns[stripe.yarn].color
    paint_stretch(pen, scene.layout.road, color, max(start, 0.0), start + F64(stripe.rows) / rows)
  }
}

// Yarn that has been knitted keeps its crinkle.
pub fn paint_stretch(pen: Pen, road: Road, color: Color, from: F64, to: F64) {
  if to <= from { return }
  steps = ((to - from) * road.length() / 2.0).to_int_clamped(low: 1)
  pen.begin_path()
  for step in 0..=steps {
    share = mix(from, to, F64(step) / F64(steps))
    point = road.point(share, aside: strand_aside + 1.8 * (share * road.length() / 3.0).sin())
    pen.line_to(point.x, point.y)
  }

  // Round ends would overlap, and make a one-row stripe look longer than it is.
  pen.line_cap = :butt
  stroke_yarn(pen, thickness, color)
  pen.line_cap = :round
}

// The slack between the scarf and the start of the road, which isn't to scale.
pub fn paint_slack(pen: Pen, scene: Scene) {
  (from, to) = (scene.working_point(), scene.layout.road.point(0.0, aside: strand_aside))
  pen.begin_path()
  pen.move_to(from.x, from.y)
  pen.bezier_curve_to(
    mix(from.x, to.x, 0.5) + 20.0,
    from.y + 50.0,
    to.x + 44.0,
    to.y - 110.0,
    to.x + 44.0,
    to.y - 34.0,
  )
  pen.quadratic_curve_to(to.x + 44.0, to.y, to.x, to.y)
  stroke_yarn(pen, 4.0, scene.scarf.yarn_of(scene.needle().row).color)
}
