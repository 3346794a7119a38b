// The yarn that a knitter owns, and how far it goes.
import colors { Color }
import ./length { centimeter, meter }

pub const longest_yarn = 100_000 * meter
pub const fewest_stitches = 4

pub type YarnLength = Int where 0 <= it <= longest_yarn
pub type StitchLength = Int where centimeter / 10 <= it <= 100 * centimeter
pub type StitchCount = Int where fewest_stitches <= it <= 200, "Cast on 4 to 200 stitches."
pub type Reserve = Int where 0 <= it <= 50, "Hold back 0 to 50 percent."

pub data Yarn { key id: Int, name: Text, color: Color, length: YarnLength }

pub data Gauge {
  stitches: StitchCount,
  stitch_length: StitchLength,
  // The percent of each yarn that's held back for casting on, binding off and loose ends.
  reserve: Reserve = 0,
}

pub fn Gauge.row_length(self) -> Size { @stitches * @stitch_length }

// How many whole rows a yarn can knit without touching its reserve.
pub fn Gauge.supply(self, yarn: Yarn) -> Size {
  spec row = @stitches * @stitch_length
  claim result * row <= yarn.length
  claim result * row * 100 <= yarn.length * (100 - @reserve) < (result + 1) * row * 100

  yarn.length * (100 - @reserve) / (100 * @row_length())
}

pub fn Gauge.supplies(self, yarns: [Yarn]) -> List<Size> {
  claim result.size == yarns.size and every at, yarn in yarns { result[at] == @supply(yarn) }

  yarns.map(yarn => @supply(yarn))
}

pub fn Yarn.label(self) -> Text {
  if @name.is_blank() { "Yarn {@id}" } else { @name.trim() }
}
