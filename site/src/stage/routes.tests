import ./hoop { widest_title }
import ./layout { tall, wide }
import ./scene { strand_aside }

fn points_on(route: [Curve]) -> List<Point> {
  route.flat_map(curve => List.filled_by(101, step => {
    share = F64(step) / 100.0
    middle = curve.lead.toward(curve.trail, share)
    early = curve.from.toward(curve.lead, share).toward(middle, share)
    early.toward(middle.toward(curve.trail.toward(curve.to, share), share), share)
  }))
}

// The label's two lines reach 12 above its point and 32 below, and the yarn is 4 thick.
fn is_clear(layout: Layout, point: Point) -> Bool {
  (label, half_width) = (layout.hoop_label, max(widest_title, 2.2 * layout.hoop_radius) / 2.0)
  (point.x - label.x).abs() > half_width + 4.0 or not (label.y - 16.0 < point.y < label.y + 36.0)
}

test "wherever the work has got to, its yarn is in the picture and clear of the hoop's label" {
  layout = each(wide, tall)
  area = layout.scarf
  road = layout.road.point(0.0, aside: strand_aside)
  for along in 0..=20 {
    // The scarf sways a little way out of its area.
    for across in [-0.08, 0.5, 1.08] {
      tip = Point(area.left + area.width * F64(along) / 20.0, area.top + area.height * across)
      var routes: List<List<Curve>> = [slack_route(layout, tip, road)]
      for at in [0, 7, 8, 15] {
        routes.push(feed_route(layout, tip, layout.cubby(at, 16).foot))
      }

      for route in routes {
        expect route[0].from == tip
        expect points_on(route)
          .all(point => is_clear(layout, point) and 2.0 < point.x < layout.width - 2.0)
      }
    }
  }
}
