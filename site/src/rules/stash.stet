// The yarn that a knitter owns, and how far it goes.
import colors { Color }
import ./length { centimeter, meter }
import ./supply { EndCount, Supply }

pub const longest_yarn = 100_000 * meter
pub const fewest_stitches = 4
pub const longest_fringe = 50 * centimeter

pub type YarnLength = Int where 0 <= it <= longest_yarn
pub type StitchLength = Int where centimeter / 10 <= it <= 100 * centimeter
pub type StitchCount = Int where fewest_stitches <= it <= 200, "Cast on 4 to 200 stitches."
pub type Reserve = Int where 0 <= it <= 50, "Hold back 0 to 50 percent."
pub type FringeLength = Int where 0 <= it <= longest_fringe

pub data Yarn { key id: Int, name: Text, color: Color, length: YarnLength }

pub data Gauge {
  stitches: StitchCount,
  stitch_length: StitchLength,
  // The percent of each yarn that's held back for casting on, binding off and loose ends.
  reserve: Reserve = 0,
  // How far the fringe hangs. At 0 there's none.
  fringe: FringeLength = 0,
}

pub fn Gauge.row_length(self) -> Size { @stitches * @stitch_length }

// A strand of the fringe is folded in half.
pub fn Gauge.cut_length(self) -> Size { 2 * @fringe }

// The yarn in one end's fringe, which has a strand for every stitch.
pub fn Gauge.end_length(self) -> Size { @stitches * @cut_length() }

// How many whole rows a yarn can knit, and fringe so many ends, without touching its reserve.
fn Gauge.most_rows(self, yarn: Yarn, ends: EndCount) -> Int {
  spec row = @stitches * @stitch_length
  spec fringes = ends * (@stitches * 2 * @fringe)
  claim result * row + fringes <= yarn.length
  claim (result * row + fringes) * 100
    <= yarn.length * (100 - @reserve)
    < ((result + 1) * row + fringes) * 100

  (yarn.length * (100 - @reserve) - 100 * ends * @end_length()).floor_div(100 * @row_length())
}

pub fn Gauge.supply(self, yarn: Yarn) -> Supply {
  claim every ends: EndCount { result.rows_with(ends) == @most_rows(yarn, ends) }

  // With no fringe, it makes no difference which yarns are at the ends.
  claim if @fringe == 0 { result == Supply(result.rows) }

  Supply {
    rows: @most_rows(yarn, 0),
    with_one_end: @most_rows(yarn, 1),
    with_both_ends: @most_rows(yarn, 2),
  }
}

pub proof fn longer_supplies_more(gauge: Gauge, yarn: Yarn, longer: Yarn) {
  require yarn.length <= longer.length
  claim gauge.supply(yarn).is_within(gauge.supply(longer))
}

pub proof fn shorter_fringe_supplies_more(gauge: Gauge, yarn: Yarn, longer: FringeLength) {
  require gauge.fringe <= longer
  claim Gauge { ..gauge, fringe: longer }.supply(yarn).is_within(gauge.supply(yarn))
}

pub proof fn narrower_supplies_more(gauge: Gauge, yarn: Yarn, wider: StitchCount) {
  require gauge.stitches <= wider
  claim Gauge { ..gauge, stitches: wider }.supply(yarn).is_within(gauge.supply(yarn))

  narrower_has_more_rows(gauge, yarn, wider, 1)
  narrower_has_more_rows(gauge, yarn, wider, 2)
}

proof fn narrower_has_more_rows(gauge: Gauge, yarn: Yarn, wider: StitchCount, ends: EndCount) {
  require gauge.stitches <= wider

  spec rows = Gauge { ..gauge, stitches: wider }.most_rows(yarn, ends)
  claim rows <= gauge.most_rows(yarn, ends)

  // Each stitch across the scarf takes the same yarn, in its rows and its strands.
  spec each_stitch = rows * gauge.stitch_length + ends * 2 * gauge.fringe
  prove wider * each_stitch * 100 <= yarn.length * (100 - gauge.reserve)
  prove gauge.stitches * each_stitch * 100 <= yarn.length * (100 - gauge.reserve)
}

pub fn Gauge.supplies(self, yarns: [Yarn]) -> List<Supply> {
  claim result.size == yarns.size and every at, yarn in yarns { result[at] == @supply(yarn) }

  yarns.map(yarn => @supply(yarn))
}

pub fn Yarn.label(self) -> Text {
  if @name.is_blank() { "Yarn {@id}" } else { @name.trim() }
}
