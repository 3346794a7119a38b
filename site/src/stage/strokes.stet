// The few strokes that everything on the stage is made of.
import browser
import colors { Color }
import math { tau }
import ./geometry { Curve, Point }

pub type Pen = CanvasRenderingContext2D

pub const ink = "#43342a"
pub const faint_ink = "#6d5a49"
pub const paper = "#fffaf0"
pub const shadow = "rgb(67 52 42 / 0.18)"

// Sizes and wipes a canvas, and returns a pen whose unit is `scale` pixels.
pub fn fresh_pen(surface: HTMLCanvasElement, width: F64, height: F64, scale: F64) -> Pen {
  surface.width = (width * scale).round().to_int_clamped(low: 1, high: 8000)
  surface.height = (height * scale).round().to_int_clamped(low: 1, high: 8000)
  pen = surface.get_context("2d") else panic("every canvas here is 2D")
  pen.scale(F64(surface.width) / width, F64(surface.height) / height)
  pen.line_cap = :round
  pen.line_join = :round
  pen
}

// Copies a canvas of the same size, pixel for pixel.
pub fn copy_layer(pen: Pen, layer: HTMLCanvasElement) {
  pen.save()
  pen.reset_transform()
  pen.draw_image(layer, 0, 0)
  pen.restore()
}

// A lighter version of a color, or a darker one if the change is negative.
pub fn tint(color: Color, change: F64) -> Text {
  (lightness, a, b) = color.to_oklab()
  "{colors.oklab((lightness + change).clamp(0.0, 1.0), a, b)}"
}

pub fn oval(pen: Pen, center: Point, half_width: F64, half_height: F64, color: Str) {
  pen.fill_style = color
  pen.begin_path()
  pen.ellipse(center.x, center.y, half_width, half_height, 0, 0, tau)
  pen.fill()
}

pub fn stroke(pen: Pen, width: F64, color: Str) {
  pen.line_width = width
  pen.stroke_style = color
  pen.stroke()
}

pub fn line(pen: Pen, points: [Point], width: F64, color: Str) {
  pen.begin_path()
  for point in points { pen.line_to(point.x, point.y) }
  stroke(pen, width, color)
}

// Begins a path along curves that lie end to end.
pub fn follow_route(pen: Pen, route: [Curve]) {
  pen.begin_path()
  for Curve { from, lead, trail, to } in route {
    pen.line_to(from.x, from.y)
    pen.bezier_curve_to(lead.x, lead.y, trail.x, trail.y, to.x, to.y)
  }
}

pub fn running_stitch(pen: Pen, points: [Point]) {
  pen.set_line_dash([6.0, 7.0])
  line(pen, points, 1.2, "rgb(67 52 42 / 0.22)")
  pen.set_line_dash(List<F64>())
}

pub table Lettering | font: Str                                        | color: Str {
  title             | "italic 24px Georgia, 'Liberation Serif', serif" | ink
  month             | "italic 15px Georgia, 'Liberation Serif', serif" | faint_ink
  name              | "600 13px 'Helvetica Neue', Arial, sans-serif"   | ink
  note              | "12px 'Helvetica Neue', Arial, sans-serif"       | faint_ink
}

// A test can't read words from pixels, so they go through this port, where it can listen.
pub port Words {
  paint(pen: Pen, text: Str, center: Point, max_width: F64)
}

pub data CanvasWords {}

pub CanvasWords is Words {
  fn paint(self, pen: Pen, text: Str, center: Point, max_width: F64) {
    pen.fill_text(text, center.x, center.y, max_width: max_width)
  }
}

pub fn write(pen: Pen, text: Str, center: Point, lettering: Lettering, max_width: F64 = 400.0) {
  pen.font = lettering.font
  pen.fill_style = lettering.color
  pen.text_align = :center
  pen.text_baseline = :middle
  Words.paint(pen, text, center, max_width)
}

// Draws with the origin at this point, and then puts the pen back as it was.
pub fn placed(pen: Pen, origin: Point, angle: F64, scale: F64, draw: fn()) {
  pen.save()
  pen.translate(origin.x, origin.y)
  pen.rotate(angle)
  pen.scale(scale, scale)
  draw()
  pen.restore()
}

// Strokes the current path as yarn, whose darker edge shows on any background.
pub fn stroke_yarn(pen: Pen, width: F64, color: Color) {
  stroke(pen, width, tint(color, -0.16))
  stroke(pen, width * 0.66, "{color}")
}
