// Paints the balls of yarn.
import browser
import colors { Color }
import math { tau }
import ../rules/stash { Yarn }
import ./geometry { Point }
import ./layout { Layout }
import ./strokes { Pen, oval, placed, shadow, stroke, tint, write }

// A ball's volume goes by its length, and the longest yarn fills its place on the shelf.
pub fn ball_radius(layout: Layout, yarns: [Yarn], length: Size) -> F64 {
  longest = max(yarns.map(yarn => yarn.length).max() else 0, 1)
  layout.cubby(0, yarns.size).radius * (F64(length) / F64(longest)).cbrt()
}

pub fn paint_ball(pen: Pen, color: Color, foot: Point, radius: F64, turn: F64) {
  if radius <= 0.0 { return }
  oval(pen, foot.moved(0.0, -1.0), radius * 0.85, radius * 0.16, shadow)
  placed(pen, foot.moved(0.0, -radius), 0.0, radius, () => {
    pen.begin_path()
    pen.arc(0, 0, 1, 0, tau)
    pen.clip()
    for (angle, from, strands) in [(0.0, -1.2, 15), (1.9, -0.55, 6), (0.7, 0.2, 6)] {
      placed(pen, Point(0.0, 0.0), turn + angle, 1.0, () => paint_wraps(pen, color, from, strands))
    }

    light = pen.create_radial_gradient(-0.35, -0.4, 0.1, -0.1, -0.1, 1.2)
    light.add_color_stop(0, "rgb(255 255 255 / 0.2)")
    light.add_color_stop(0.55, "rgb(128 110 100 / 0)")
    light.add_color_stop(1, "rgb(40 20 10 / 0.35)")
    pen.fill_style = light
    pen.fill_rect(-1, -1, 2, 2)
  })
}

// One layer of strands that lie side by side.
fn paint_wraps(pen: Pen, color: Color, from: F64, strands: Int) {
  (edge, body) = (tint(color, -0.15), "{color}")
  for strand in 0..strands {
    level = from + 0.17 * F64(strand)
    pen.begin_path()
    pen.move_to(-1.1, level * 0.7)
    pen.quadratic_curve_to(0, level * 1.3 + 0.25, 1.1, level * 0.7)
    stroke(pen, 0.21, edge)
    stroke(pen, 0.12, body)
  }
}

pub fn paint_ball_label(pen: Pen, layout: Layout, yarns: [Yarn], at: Size, tally: Str) {
  cubby = layout.cubby(at, yarns.size)
  write(pen, yarns[at].label(), cubby.foot.moved(0.0, 14.0), :name, max_width: cubby.width - 6.0)
  write(pen, tally, cubby.foot.moved(0.0, 29.0), :note, max_width: cubby.width - 6.0)
}
