// Paints the embroidery hoop, which shows the knitting close up.
import browser
import colors { Color }
import math { tau }
import ../rules/strand { stripes }
import ./captions { hoop_label }
import ./fabric { paint_needles, paint_stitches }
import ./geometry { Point }
import ./layout { Layout, row_height }
import ./scene { Scene }
import ./strokes { Pen, line, oval, paper, placed, shadow, stroke, stroke_yarn, tint, write }
import ./tassels { paint_tassels, tied_at }
import ./timeline { unraveled }

// The hoop's radius, in stitches.
const reach = 6.0

// On a phone, yarn passes just beyond this.
pub const widest_title = 236.0

pub fn paint_hoop(pen: Pen, scene: Scene) {
  layout = scene.layout
  paint_empty_hoop(pen, layout)
  if scene.position < unraveled { paint_magnified(pen, scene) } else { paint_wheel(pen, scene) }
  (title, detail) = hoop_label(scene)
  write(pen, title, layout.hoop_label, :title, max_width: widest_title)
  write(
    pen,
    detail,
    layout.hoop_label.moved(0.0, 24.0),
    :month,
    max_width: 2.2 * layout.hoop_radius,
  )
}

pub fn paint_empty_hoop(pen: Pen, layout: Layout) {
  placed(pen, layout.hoop, -0.6, layout.hoop_radius / 100.0, () => {
    oval(pen, Point(-2.0, 4.0), 109.0, 109.0, shadow)
    line(pen, [Point(-15.0, -115.0), Point(19.0, -115.0)], 2.5, "#8d7a55")
    line(pen, [Point(20.0, -119.0), Point(20.0, -111.0)], 4.0, "#b59a5b")
    for x in [-7.0, 7.0] {
      line(pen, [Point(x, -104.0), Point(x, -117.0)], 7.0, "#c99c62")
    }

    oval(pen, Point(0.0, 0.0), 104.0, 104.0, paper)
    stroke(pen, 9.0, "#a87b47")
    stroke(pen, 7.0, "#dcb27a")
    stroke(pen, 0.7, "#a87b47")
  })
}

// With no knitting left to show, the hoop has the strand as a wheel.
fn paint_wheel(pen: Pen, scene: Scene) {
  (center, radius) = (scene.layout.hoop, scene.layout.hoop_radius)
  placed(pen, center, -tau / 4.0, radius, () => {
    pen.line_cap = :butt
    for stripe in stripes(scene.scarf) {
      (from, to) = scene.place_of(stripe)
      pen.begin_path()
      pen.arc(0, 0, 0.72, from * tau, to * tau)
      stroke(pen, 0.32, "{scene.scarf.yarns[stripe.yarn].color}")
    }
  })

  write(pen, scene.units.show(scene.scarf.strand_length()), center, :title, max_width: radius)
}

fn paint_magnified(pen: Pen, scene: Scene) {
  placed(pen, scene.layout.hoop, 0.0, scene.layout.hoop_radius / reach, () => {
    pen.begin_path()
    pen.arc(0, 0, reach, 0, tau)
    pen.clip()
    focus = scene.focus()
    pen.translate(-focus.across, focus.along * row_height)
    for fringe in scene.tied_fringes() {
      corner = Point(0.0, -tied_at(scene.scarf, fringe) * row_height)
      placed(pen, corner, 0.0, 1.0, () => paint_tassels(pen, scene.scarf, scene.drape(), fringe))
    }

    paint_close_up(pen, scene)
    paint_working_yarn(pen, scene)
  })
}

fn paint_close_up(pen: Pen, scene: Scene) {
  (needle, focus) = (scene.needle(), scene.focus())
  (first_row, end_row) = in_reach(focus.along, reach / row_height, needle.row + 1)
  (left, right) = in_reach(focus.across, reach, needle.stitches)
  for row in first_row..end_row {
    (from, to) = if row == needle.row { needle.made() } else { (left, right) }
    placed(pen, Point(0.0, -F64(row) * row_height), 0.0, 1.0, () => {
      color = scene.scarf.yarn_of(row).color
      paint_stitches(pen, color, max(from, left), min(to, right))
      paint_plies(pen, color, max(from, left), min(to, right))
    })
  }
}

fn in_reach(center: F64, distance: F64, count: Int) -> (Int, Int) {
  (
    (center - distance - 1.0).to_int_clamped(low: 0, high: count),
    (center + distance + 2.0).to_int_clamped(low: 0, high: count),
  )
}

// The twist of the yarn only shows this close.
fn paint_plies(pen: Pen, color: Color, from: Int, to: Int) {
  pen.begin_path()
  for stitch in from..to {
    for side in [-1.0, 1.0] {
      for rise in [-0.2, 0.0, 0.2] {
        middle = Point(F64(stitch) + 0.5 + side * (0.23 + 0.36 * rise), -0.34 - rise)
        pen.move_to(middle.x - 0.11, middle.y - 0.09)
        pen.line_to(middle.x + 0.11, middle.y + 0.09)
      }
    }
  }

  stroke(pen, 0.03, tint(color, -0.06))
}

fn paint_working_yarn(pen: Pen, scene: Scene) {
  needle = scene.needle()
  placed(
    pen,
    Point(scene.working_across(), -F64(needle.row + 1) * row_height + 0.3),
    0.0,
    1.0,
    () => {
      if scene.is_knitting() { paint_needles(pen, needle.done) }
      pen.begin_path()
      pen.move_to(if needle.is_returning() { 0.4 } else { -0.4 }, 0.2)
      pen.bezier_curve_to(0.3, -2.5, 2.5, -1.5, 4, -7)
      stroke_yarn(pen, 0.4, scene.scarf.yarn_of(needle.row).color)
    },
  )
}
