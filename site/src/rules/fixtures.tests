import colors
import ./length { centimeter, meter }
import ./stash { Gauge, Yarn }

pub const meter_a_row = Gauge { stitches: 10, stitch_length: 10 * centimeter }

pub fn yarns_of(meters: [Int]) -> List<Yarn> {
  List.filled_by(meters.size, at => {
    Yarn { id: at + 1, name: "", color: colors.rgb(0, 0, 0), length: meters[at] * meter }
  })
}
