// One moment of the show, and where everything is in it.
import ../readings/year { Year }
import ../rules/fringe { Fringe, fringes }
import ../rules/length { Units }
import ../rules/scarf { Scarf }
import ../rules/strand { Stripe, length_in, rows_colder_than }
import ./geometry { Point, eased, mix }
import ./layout { Drape, Layout, Spot }
import ./timeline { finished, pace, share_knitted, sorted, unraveled, wound }

// The strand lies to one side of the road, clear of the numbers.
pub const strand_aside = 9.0

pub data Scene {
  scarf: Scarf,
  year: Year,
  units: Units,
  layout: Layout,
  position: F64,
  pointer: Point? = none,
  is_racing: Bool = false,
}

// Where the work has got to. `done` counts the stitches of this row, including part of one.
pub data Needle { row: Size, done: F64, stitches: Int }

pub fn Scene.needle(self) -> Needle {
  stitches = @scarf.gauge.stitches
  row = min(@whole_stitches() / stitches, @scarf.rows.size - 1)
  Needle { row, done: @knitted() - F64(row * stitches), stitches }
}

// Rows are knitted back and forth.
pub fn Needle.is_returning(self) -> Bool { @row % 2 == 1 }

pub fn Needle.across(self) -> F64 {
  if @is_returning() { F64(@stitches) - @done } else { @done }
}

// The range of the row's stitches that have been made.
pub fn Needle.made(self) -> (Int, Int) {
  count = @done.floor().to_int_clamped()
  if @is_returning() { (@stitches - count, @stitches) } else { (0, count) }
}

// The rounding stops a whole number of stitches from coming out a hair short.
fn Scene.knitted(self) -> F64 {
  (share_knitted(@position) * F64(@scarf.stitch_count())).round_to(6)
}

pub fn Scene.share_pulled(self) -> F64 { (@position - finished).clamp(0.0, 1.0) }

fn Scene.whole_stitches(self) -> Size { @knitted().floor().to_int_clamped(low: 0) }

pub fn Scene.is_knitting(self) -> Bool { @position < finished }

// The fringe is tied on after the last stitch, and is off again before one is pulled.
fn Scene.is_fringed(self) -> Bool { @position == finished }

pub fn Scene.tied_fringes(self) -> List<Fringe> {
  if @is_fringed() { fringes(@scarf) } else { [] }
}

pub fn Scene.has_loose_end(self) -> Bool { finished <= @position <= unraveled }

pub fn Scene.drape(self) -> Drape { @layout.drape(@scarf) }

// At speed the yarn would flicker from edge to edge, so it settles in the middle instead.
pub fn Scene.working_across(self) -> F64 {
  speed = if @is_racing { pace(@position, F64(@scarf.stitch_count())) } else { 0.0 }
  mix(@needle().across(), F64(@scarf.gauge.stitches) / 2.0, eased(speed, 15.0, 70.0))
}

// Where the yarn meets the scarf.
pub fn Scene.working_point(self) -> Point {
  @drape().point(F64(@needle().row) + 1.0, @working_across())
}

fn Scene.pointed_spot(self) -> Spot? {
  spot = @drape().spot(try @pointer)
  rows_begun = @whole_stitches().ceil_div(@scarf.gauge.stitches)
  is_on_scarf = 0.0 <= spot.along < F64(rows_begun) and 0.0 <= spot.across <= @drape().stitches
  if is_on_scarf { spot } else { none }
}

// The middle of the hoop's view, which is what's pointed at or else a little below the work.
pub fn Scene.focus(self) -> Spot {
  rows = @knitted() / F64(@scarf.gauge.stitches)
  margin = min(4.0, @drape().stitches / 2.0)
  across = @working_across().clamp(margin, @drape().stitches - margin)
  @pointed_spot() else Spot { along: max(rows - 3.0, 0.0), across }
}

pub fn Scene.row_in_hoop(self) -> Size {
  @pointed_spot()?.along.floor().to_int_clamped() else @needle().row
}

pub fn Scene.in_scarf(self, yarn: Size) -> Size { length_in(@scarf, yarn, @whole_stitches()) }

pub fn Scene.on_road(self, yarn: Size) -> Size {
  if @is_knitting() { return 0 }
  pulled = @scarf.in_rows(yarn) - @in_scarf(yarn)
  (F64(pulled) * (1.0 - @share_wound())).round().to_int_clamped(low: 0)
}

pub fn Scene.in_ball(self, yarn: Size) -> Size {
  tied_on = if @is_fringed() { @scarf.in_fringe(yarn) } else { 0 }
  @scarf.yarns[yarn].length - @in_scarf(yarn) - @on_road(yarn) - tied_on
}

// Where a stripe starts and ends, as shares of the road. What's still in the scarf is below zero.
pub fn Scene.place_of(self, stripe: Stripe) -> (F64, F64) {
  rows = F64(@scarf.rows.size)
  share_sorted = eased(@position, unraveled + 0.2, sorted - 0.3)
  start =
    mix(F64(stripe.start), F64(stripe.sorted_start), share_sorted) / rows - 1.0 + @share_pulled()
  (start, start + F64(stripe.rows) / rows)
}

// The stretch of road that a yarn covers once the strand is sorted.
pub fn Scene.stretch_of(self, yarn: Size) -> (F64, F64) {
  rows = F64(@scarf.rows.size)
  (F64(rows_colder_than(@scarf, yarn)) / rows, F64(rows_colder_than(@scarf, yarn + 1)) / rows)
}

// How much of the winding it takes for a ball to hop to the road, or back.
const hop = 0.18

pub fn Scene.share_wound(self) -> F64 { eased(@position, sorted + hop, wound - hop) }

// A ball rests on the shelf, except when it goes out to roll along its stretch and wind it up.
pub fn Scene.ball_foot(self, yarn: Size) -> Point {
  home = @layout.cubby(yarn, @scarf.yarns.size).foot
  (from, to) = @stretch_of(yarn)
  if from == to { return home }
  away = eased(@position, sorted, sorted + hop) - eased(@position, wound - hop, wound)
  rolling = @layout.road.point(mix(from, to, @share_wound()), aside: strand_aside).moved(0.0, 6.0)
  home.toward(rolling, away).moved(0.0, -240.0 * away * (1.0 - away))
}
