// Paints the backdrop, which is made to look like felt that's been stitched down.
import browser
import math { tau }
import ./geometry { Point }
import ./layout { Layout }
import ./strokes { Pen, faint_ink, line, oval, paper, running_stitch }

pub fn paint_landscape(pen: Pen, layout: Layout) {
  sky = pen.create_linear_gradient(0, 0, 0, layout.horizon)
  sky.add_color_stop(0, "#dfe9ea")
  sky.add_color_stop(1, "#fbf1de")
  pen.fill_style = sky
  pen.fill_rect(0, 0, layout.width, layout.height)

  far = ridge(layout, layout.horizon - 6.0, 13.0, 1.0)
  paint_felt(pen, layout, far, "#d3d9b8")
  for at, foot in far {
    if at % 31 is 4 | 7 | 21 { paint_tree(pen, foot.moved(0.0, 9.0), F64(7 + at % 4)) }
  }

  paint_felt(pen, layout, ridge(layout, layout.horizon + 14.0, 8.0, 4.2), "#bccaa0")
  paint_felt(pen, layout, ridge(layout, layout.shelf.top, 3.0, 2.0), "#f6ecd9")
  for (share, drop, facing) in [(0.52, 0.0, 1.0), (0.6, 4.0, -1.0), (0.71, 2.0, -1.0)] {
    paint_sheep(pen, Point(layout.width * share, layout.horizon + drop), facing)
  }
}

fn ridge(layout: Layout, level: F64, height: F64, phase: F64) -> List<Point> {
  List.filled_by((layout.width / 8.0).to_int_clamped(low: 0, high: 1000) + 2, at => {
    x = F64(at) * 8.0
    Point(x, level + height * ((x / 130.0 + phase).sin() + 0.4 * (x / 57.0 + 2.0 * phase).sin()))
  })
}

fn paint_felt(pen: Pen, layout: Layout, edge: [Point], color: Str) {
  line(pen, edge, 3.0, "rgb(67 52 42 / 0.08)")
  pen.line_to(layout.width, layout.height)
  pen.line_to(0, layout.height)
  pen.fill_style = color
  pen.fill()
  running_stitch(pen, edge.map(point => point.moved(0.0, 6.0)))
}

fn paint_tree(pen: Pen, foot: Point, size: F64) {
  crown = foot.moved(0.0, -2.0 * size)
  oval(pen, crown, size * 0.85, size * 1.25, "#9db58a")
  line(pen, [foot, crown], 1.6, "#7b7a58")
}

fn paint_sheep(pen: Pen, body: Point, facing: F64) {
  for x in [-5.0, 5.0] {
    line(pen, [body.moved(x, 0.0), body.moved(x, 12.0)], 2.0, faint_ink)
  }

  for curl in 0..9 {
    angle = F64(curl) * tau / 9.0
    oval(pen, body.moved(7.5 * angle.cos(), 3.8 * angle.sin()), 4.4, 4.4, paper)
  }

  oval(pen, body.moved(12.0 * facing, -1.0), 4.2, 3.2, faint_ink)
  oval(pen, body.moved(9.5 * facing, -4.0), 3.0, 2.4, paper)
}
