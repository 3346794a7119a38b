// The ways that loose yarn takes across the picture.
import ./geometry { Curve, Point, mix }
import ./layout { Layout }

// From the scarf to the start of the road.
pub fn slack_route(layout: Layout, from: Point, to: Point) -> List<Curve> {
  bend = to.moved(44.0, -34.0)
  corner = to.moved(44.0, 0.0)
  onto_road = Curve(bend, bend.toward(corner, 2.0 / 3.0), to.toward(corner, 2.0 / 3.0), to)
  if layout.label_corner is some(gate) {
    return [
      over_label(from, gate),
      Curve(gate, gate.moved(0.0, 70.0), bend.moved(0.0, -50.0), bend),
      onto_road,
    ]
  }

  lead = Point(mix(from.x, to.x, 0.5) + 20.0, mix(from.y, to.y, 0.2))
  [Curve(from, lead, Point(bend.x, mix(from.y, to.y, 0.35)), bend), onto_road]
}

// From the needles to the foot of the ball that they're knitting from.
pub fn feed_route(layout: Layout, tip: Point, ball: Point) -> List<Curve> {
  (above_ball, end) = (ball.moved(0.0, -190.0), ball.moved(0.0, -6.0))
  gate = layout.label_corner else return [Curve(tip, tip.moved(110.0, 110.0), above_ball, end)]
  [over_label(tip, gate), Curve(gate, gate.moved(0.0, 300.0), above_ball, end)]
}

fn over_label(from: Point, gate: Point) -> Curve {
  lead = Point(mix(from.x, gate.x, 0.5), mix(from.y, gate.y, 0.4))
  Curve(from, lead, gate.moved(0.0, -70.0), gate)
}
