// Paints the unraveled strand.
import browser
import colors { Color }
import ../rules/strand { stripes }
import ./geometry { Point, eased, mix }
import ./road { Road }
import ./routes { slack_route }
import ./scene { Scene, strand_aside }
import ./strokes { Pen, follow_route, ink, line, oval, paper, stroke, stroke_yarn, tint, write }
import ./timeline { sorted }

const thickness = 6.0

// The loose end leads the way, so the last day's row is the farthest down the road.
pub fn paint_strand(pen: Pen, scene: Scene) {
  for stripe in stripes(scene.scarf) {
    (from, to) = scene.place_of(stripe)
    paint_stretch(pen, scene.layout.road, scene.scarf.yarns[stripe.yarn].color, max(from, 0.0), to)
  }
}

// What has been wound up leaves a chalk line, so that the measure of each color stays.
pub fn paint_winding(pen: Pen, scene: Scene) {
  road = scene.layout.road
  for at, yarn in scene.scarf.yarns {
    (from, to) = scene.stretch_of(at)
    if from == to { continue }
    ball = mix(from, to, scene.share_wound())
    chalk = List.filled_by(
      301,
      step => road.point(mix(from, ball, F64(step) / 300.0), aside: strand_aside),
    )
    line(pen, chalk, 2.0, tint(yarn.color, -0.08))
    line(pen, [road.point(from, aside: 3.0), road.point(from, aside: 15.0)], 1.5, ink)
    paint_stretch(pen, road, yarn.color, ball, to)
  }
}

// Tags each color's stretch with its length. One that would cover the last tag is left out.
pub fn paint_tags(pen: Pen, scene: Scene) {
  opacity = eased(scene.position, sorted - 0.35, sorted - 0.25)
  if opacity == 0.0 { return }
  pen.global_alpha = opacity
  var last_tag = Point(0.0, 0.0)
  for at, yarn in scene.scarf.yarns {
    (from, to) = scene.stretch_of(at)
    middle = scene.layout.road.point((from + to) / 2.0)
    center = Point(middle.x.clamp(44.0, scene.layout.width - 44.0), middle.y - 29.0)
    if from == to or center.distance_to(last_tag) < 76.0 { continue }
    line(pen, [center.moved(-28.0, 0.0), center.moved(28.0, 0.0)], 20.0, tint(yarn.color, -0.16))
    stroke(pen, 18.0, paper)
    oval(pen, center.moved(-28.0, 0.0), 5.5, 5.5, "{yarn.color}")
    write(
      pen,
      scene.units.show(scene.scarf.in_rows(at)),
      center.moved(6.0, 0.5),
      :name,
      max_width: 52.0,
    )
    last_tag = center
  }

  pen.global_alpha = 1
}

// Yarn that has been knitted keeps its crinkle.
fn paint_stretch(pen: Pen, road: Road, color: Color, from: F64, to: F64) {
  if to <= from { return }
  steps = ((to - from) * road.length() / 2.0).to_int_clamped(low: 1)
  pen.begin_path()
  for step in 0..=steps {
    share = mix(from, to, F64(step) / F64(steps))
    point = road.point(share, aside: strand_aside + 1.8 * (share * road.length() / 3.0).sin())
    pen.line_to(point.x, point.y)
  }

  // Round ends would overlap, and make a one-row stripe look longer than it is.
  pen.line_cap = :butt
  stroke_yarn(pen, thickness, color)
  pen.line_cap = :round
}

// The slack between the scarf and the start of the road, which isn't to scale.
pub fn paint_slack(pen: Pen, scene: Scene) {
  (from, to) = (scene.working_point(), scene.layout.road.point(0.0, aside: strand_aside))
  follow_route(pen, slack_route(scene.layout, from, to))
  stroke_yarn(pen, 4.0, scene.scarf.yarn_of(scene.needle().row).color)
}
