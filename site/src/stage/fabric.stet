// Paints knitting.
import browser
import colors { Color }
import math { pi, tau }
import ../readings/year { Year }
import ../rules/scarf { Scarf }
import ./geometry { Point }
import ./layout { Drape, row_height }
import ./strokes {
  Pen, faint_ink, fresh_pen, ink, line, oval, paper, placed, running_stitch, shadow, stroke, tint,
  write,
}

// Paints some of a row's stitches. A stitch is one unit wide, and the row rises from the origin.
pub fn paint_stitches(pen: Pen, color: Color, from: Int, to: Int) {
  paint_legs(pen, from, to, 0.075, tint(color, -0.15))
  paint_legs(pen, from, to, 0.0, "{color}")
  paint_legs(pen, from, to, -0.11, tint(color, 0.04))
}

// Each stitch is a V of two plump legs, which reach down into the row below.
fn paint_legs(pen: Pen, from: Int, to: Int, plumpness: F64, color: Str) {
  pen.fill_style = color
  for stitch in from..to {
    for side in [-1.0, 1.0] {
      pen.begin_path()
      pen.ellipse(
        F64(stitch) + 0.5 + side * 0.23,
        -0.34,
        0.21 + plumpness,
        0.53 + plumpness,
        side * 0.36,
        0,
        tau,
      )
      pen.fill()
    }
  }
}

pub fn paint_row(pen: Pen, scarf: Scarf, drape: Drape, row: Size, from: Int, to: Int) {
  along_row(pen, drape, row, to, () => paint_stitches(pen, scarf.yarn_of(row).color, from, to))
}

// Turns the pen to run along a row, and casts the shadow that falls after its last stitch.
fn along_row(pen: Pen, drape: Drape, row: Size, last_stitch: Int, draw: fn()) {
  placed(pen, drape.point(F64(row), 0.0), pi / 2.0, drape.stitch_size, () => {
    pen.fill_style = shadow
    pen.fill_rect(last_stitch, -row_height, 4.0 / drape.stitch_size, row_height)
    draw()
  })
}

// A year has thousands of stitches, so one row of each yarn is painted, and then stamped.
pub fn paint_whole_scarf(pen: Pen, scarf: Scarf, drape: Drape) {
  stitches = scarf.gauge.stitches
  pixels_a_stitch = (2.0 * drape.stitch_size * pen.get_transform().a).to_int_clamped(low: 2)
  stamps = scarf.yarns.map(yarn => row_stamp(yarn.color, stitches, pixels_a_stitch))
  for row, yarn in scarf.rows {
    along_row(
      pen,
      drape,
      row,
      stitches,
      () => pen.draw_image(stamps[yarn], -1, -1, stitches + 2, 2),
    )
  }
}

// A picture of a row, whose origin is one stitch in from the top left corner.
fn row_stamp(color: Color, stitches: Int, pixels_a_stitch: Int) -> HTMLCanvasElement {
  pen = fresh_pen(document.create_element("canvas"), F64(stitches + 2), 2.0, F64(pixels_a_stitch))
  pen.translate(1, 1)
  paint_stitches(pen, color, 0, stitches)
  pen.canvas
}

// Names the months along the scarf, and skips any that would run into the one before.
pub fn paint_landmarks(pen: Pen, year: Year, drape: Drape) {
  var free_from = 0.0
  for day in 0..year.days.size {
    name = year.landmark(day) else continue
    edge = drape.point(F64(day), 0.0)
    half_width = 4.0 * F64(name.size)
    center = edge.moved(max(half_width - edge.x, 0.0), -20.0)
    if center.x - half_width < free_from { continue }
    line(pen, [edge.moved(0.0, -4.0), edge.moved(0.0, -9.0)], 1.0, faint_ink)
    write(pen, name, center, :month)
    free_from = center.x + half_width
  }
}

// A lifeline runs across the scarf after her last knitted row, with a tag on its end.
pub fn paint_lifeline(pen: Pen, rows: Size, drape: Drape) {
  top = drape.point(F64(rows), 0.0).moved(0.0, -3.0)
  end = drape.point(F64(rows), drape.stitches).moved(0.0, 16.0)

  // It's thinner than a row, so that it hides none, and has two tones, to show on any yarn.
  line(pen, [top, end], 2.0, paper)
  pen.set_line_dash([4.0, 7.0])
  stroke(pen, 2.0, ink)
  pen.set_line_dash(List<F64>())

  // Near either end of the scarf, the tag slides along to stay in the picture.
  half_width = 48.0
  first = drape.area.left + half_width
  tag = Point(end.x.clamp(first, first + drape.area.width - 2.0 * half_width), end.y)
  line(pen, [tag.moved(-half_width, 0.0), tag.moved(half_width, 0.0)], 20.0, ink)
  stroke(pen, 18.0, paper)
  write(
    pen,
    "{rows.with_noun("row", "rows")} knitted",
    tag,
    :name,
    max_width: 2.0 * half_width + 8.0,
  )
}

// Two needles that cross at the origin, and dip once for each stitch.
pub fn paint_needles(pen: Pen, stitches_done: F64) {
  dip = (stitches_done * tau).sin()
  for side in [-1.0, 1.0] {
    placed(pen, Point(0.0, 0.0), 0.025 * dip - side * 0.11, 1.0, () => {
      pen.scale(side, 1)
      pen.translate(0.3 * dip * side, 0)
      outline = [
        Point(10.0, -0.24), Point(-0.5, -0.24), Point(-1.9, 0.0), Point(-0.5, 0.24),
        Point(10.0, 0.24),
      ]
      line(pen, outline, 0.14, "#7a5430")
      pen.fill_style = "#dcb27a"
      pen.fill()
      oval(pen, Point(10.0, 0.0), 0.5, 0.5, "#7a5430")
    })
  }
}

// A tacking thread round the place where the scarf will be.
pub fn paint_outline(pen: Pen, rows: Size, drape: Drape) {
  top = List.filled_by(rows + 1, row => drape.point(F64(row), 0.4))
  bottom = List.filled_by(rows + 1, row => drape.point(F64(rows - row), drape.stitches - 0.4))
  running_stitch(pen, top + bottom + [top[0]])
}

// Under the scarf is a chart of the year, with a knot for each day at the height of its reading.
pub fn paint_readings(pen: Pen, scarf: Scarf, drape: Drape) {
  (lowest, highest) = (scarf.days.min() else 0, scarf.days.max() else 0)
  radius = drape.area.height / 64.0

  // The chart is level, so it keeps to the height that the waving scarf always covers.
  half_height = max(drape.stitches * drape.stitch_size / 2.0 - drape.sway() - 2.0 * radius, 0.0)
  if half_height == 0.0 { return }
  for row, day in scarf.days {
    warmth = F64(2 * day - lowest - highest) / F64(max(highest - lowest, 1))
    knot = Point(drape.point(F64(row) + 0.5, 0.0).x, drape.level() - warmth * half_height)
    color = scarf.yarn_of(row).color
    oval(pen, knot, radius, radius, "{color}")
    stroke(pen, radius / 3.0, tint(color, -0.16))
  }
}
