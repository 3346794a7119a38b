// Puts a scene's parts together, from back to front.
import browser
import math
import ../rules/length { Units }
import ../rules/stash { Yarn }
import ./balls { ball_radius, paint_ball, paint_ball_label }
import ./captions { tally }
import ./fabric { paint_lifeline, paint_needles, paint_row }
import ./hoop { paint_empty_hoop, paint_hoop }
import ./layout { Layout }
import ./routes { feed_route }
import ./scene { Scene }
import ./strokes { Pen, copy_layer, follow_route, placed, stroke_yarn }
import ./tassels { paint_fringe }
import ./thread { paint_slack, paint_strand, paint_tags, paint_winding }

// `fabric` is a picture of the finished scarf, which is too slow to paint for every frame.
pub fn paint_scene(pen: Pen, scene: Scene, fabric: HTMLCanvasElement) {
  for fringe in scene.tied_fringes() { paint_fringe(pen, scene.scarf, scene.drape(), fringe) }
  paint_scarf_so_far(pen, scene, fabric)
  paint_hoop(pen, scene)
  knitted = scene.scarf.kept.knitted.size
  if knitted > 0 { paint_lifeline(pen, knitted, scene.drape()) }
  if scene.is_knitting() {
    paint_knitter(pen, scene)
  } else if scene.share_pulled() < 1.0 {
    paint_slack(pen, scene)
  }

  if scene.share_wound() > 0.0 { paint_winding(pen, scene) } else { paint_strand(pen, scene) }
  paint_tags(pen, scene)
  paint_balls(pen, scene)
}

// With no scarf to knit, the balls just sit there.
pub fn paint_stash(pen: Pen, layout: Layout, yarns: [Yarn], units: Units) {
  paint_empty_hoop(pen, layout)
  for at, yarn in yarns {
    paint_ball(
      pen,
      yarn.color,
      layout.cubby(at, yarns.size).foot,
      ball_radius(layout, yarns, yarn.length),
      F64(at),
    )
    paint_ball_label(pen, layout, yarns, at, units.show(yarn.length))
  }
}

fn paint_scarf_so_far(pen: Pen, scene: Scene, fabric: HTMLCanvasElement) {
  (needle, drape) = (scene.needle(), scene.drape())
  pen.save()
  pen.begin_path()
  if needle.row > 0 {
    pen.rect(0, 0, drape.point(F64(needle.row), 0.0).x, scene.layout.height)
  }

  pen.clip()
  copy_layer(pen, fabric)
  pen.restore()
  (from, to) = needle.made()
  if from < to { paint_row(pen, scene.scarf, drape, needle.row, from, to) }
}

// The needles, and the yarn that runs up to them from its ball.
fn paint_knitter(pen: Pen, scene: Scene) {
  (needle, tip) = (scene.needle(), scene.working_point())
  ball = scene.layout.cubby(scene.scarf.rows[needle.row], scene.scarf.yarns.size).foot
  follow_route(pen, feed_route(scene.layout, tip, ball))
  stroke_yarn(pen, 2.6, scene.scarf.yarn_of(needle.row).color)
  middle = scene.drape().point(F64(needle.row) + 1.0, F64(needle.stitches) / 2.0)
  placed(
    pen,
    middle,
    math.pi / 2.0,
    scene.layout.scarf.height / 16.0,
    () => paint_needles(pen, needle.done),
  )
}

fn paint_balls(pen: Pen, scene: Scene) {
  yarns = scene.scarf.yarns
  for at, yarn in yarns {
    length = scene.in_ball(at)
    turn = F64(at) + 0.5 * F64(yarn.length - length) / F64(scene.scarf.gauge.row_length())
    paint_ball_label(pen, scene.layout, yarns, at, tally(scene, at))
    paint_ball(pen, yarn.color, scene.ball_foot(at), ball_radius(scene.layout, yarns, length), turn)
  }
}
