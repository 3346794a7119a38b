pub data Point { x: F64, y: F64 }

pub fn Point.new(x: F64, y: F64) -> Point { Point { x, y } }

pub fn Point.moved(self, dx: F64, dy: F64) -> Point { Point(@x + dx, @y + dy) }

pub fn Point.distance_to(self, other: Point) -> F64 { (other.x - @x).hypot(other.y - @y) }

pub fn Point.toward(self, other: Point, share: F64) -> Point {
  Point(mix(@x, other.x, share), mix(@y, other.y, share))
}

// A cubic Bézier curve, which leaves toward `lead` and arrives from `trail`.
pub data Curve { from: Point, lead: Point, trail: Point, to: Point }

pub fn Curve.new(from: Point, lead: Point, trail: Point, to: Point) -> Curve {
  Curve { from, lead, trail, to }
}

pub fn mix(from: F64, to: F64, share: F64) -> F64 { from + (to - from) * share }

// How far a value has gone from `start` to `end`, from 0 to 1, with a gentle start and stop.
pub fn eased(value: F64, start: F64, end: F64) -> F64 {
  share = ((value - start) / (end - start)).clamp(0.0, 1.0)
  share * share * (3.0 - 2.0 * share)
}
