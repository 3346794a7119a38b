import ../rules/fixtures { yarns_of }
import ../rules/scarf { plan }
import ../rules/stash { Gauge }
import ../rules/temperature { Temperature }
import ./layout { tall, wide }

type Days = List<Temperature> where 1 <= it.size <= 366

// The yarns are long, so that few drawn years are refused.
fn scarf_of(days: Days, gauge: Gauge) -> Scarf? {
  plan(days, yarns_of([40_000, 50_000, 60_000, 70_000]), gauge, :even_steps)
}

fn scene_at(scarf: Scarf, position: F64) -> Scene {
  Scene { scarf, year: Year { days: scarf.days }, units: :meters, layout: wide, position }
}

// How much of each yarn is in these stitches, counted one at a time.
fn lengths_between(scarf: Scarf, from: Int, to: Int) -> List<Int> {
  var lengths = List.filled(scarf.yarns.size, 0)
  for stitch in from..to {
    lengths[scarf.rows[stitch / scarf.gauge.stitches]] += scarf.gauge.stitch_length
  }

  lengths
}

// The proofs stop at a count of stitches, which a scene works out from a fraction.
fn expect_lengths_at(scarf: Scarf, stitch: Int) {
  all = scarf.days.size * scarf.gauge.stitches
  (kept, pulled) = (lengths_between(scarf, 0, stitch), lengths_between(scarf, stitch, all))
  share = F64(stitch) / F64(all)
  (knitting, unraveling) = (scene_at(scarf, share), scene_at(scarf, unraveled - share))
  for at, yarn in scarf.yarns {
    ends = [scarf.rows[0], scarf.rows[scarf.days.size - 1]].count(row => row == at)
    fringe = if stitch == all { ends * scarf.gauge.stitches * 2 * scarf.gauge.fringe } else { 0 }
    expect knitting.in_scarf(at) == kept[at] and knitting.on_road(at) == 0
    expect knitting.in_ball(at) == yarn.length - kept[at] - fringe
    expect unraveling.in_scarf(at) == kept[at] and unraveling.on_road(at) == pulled[at]
    expect unraveling.in_ball(at) == yarn.length - kept[at] - pulled[at] - fringe
  }
}

test "at any stitch, each yarn is in its ball, in the scarf or on the road" (
  days: Days,
  gauge: Gauge,
  stitch: u32,
) {
  scarf = scarf_of(days, gauge) else return
  expect_lengths_at(scarf, Int(stitch) % (scarf.stitch_count() + 1))
  expect_lengths_at(scarf, scarf.stitch_count())
}

test "the largest scarf loses no stitch to rounding" {
  gauge = Gauge { stitches: 200, stitch_length: 999_999 }
  scarf = scarf_of(List.filled_by(366, day => day % 40), gauge) else panic("it fits")
  expect_lengths_at(scarf, each(0, 1, 199, 200, 24_401, 73_199, 73_200))
}

test "winding only moves yarn from the road to its ball, until that's whole again" (
  days: Days,
  gauge: Gauge,
) {
  scarf = scarf_of(days, gauge) else return
  var on_road = lengths_between(scarf, 0, scarf.stitch_count())
  for step in 0..=20 {
    scene = scene_at(scarf, unraveled + F64(step) / 10.0)
    for at, yarn in scarf.yarns {
      if scene.position <= sorted { expect scene.on_road(at) == on_road[at] }
      expect scene.on_road(at) <= on_road[at]
      on_road[at] = scene.on_road(at)
      expect scene.in_ball(at) == yarn.length - on_road[at]
    }
  }

  expect on_road == [0, 0, 0, 0]
}

test "both fringes are inside the picture, and with none the scarf has all its room" (
  days: Days,
  gauge: Gauge,
) {
  for fringe in [0, gauge.fringe, 500_000] {
    scarf = scarf_of(days, Gauge { ..gauge, fringe }) else continue
    for layout in [wide, tall] {
      drape = layout.drape(scarf)

      // A strand's round tip sticks out by half its width, and its knot by most of a stitch.
      reach = max(drape.fringe_reach + 0.18 * drape.stitch_size, 0.72 * drape.stitch_size)
      expect drape.point(0.0, 0.0).x - reach > 0.0
      expect drape.point(F64(days.size), 0.0).x + reach < layout.width
      if fringe == 0 { expect drape.area == layout.scarf }
    }
  }
}
