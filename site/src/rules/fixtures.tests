import colors
import ./bands { Edge }
import ./length { centimeter, meter }
import ./pins { Pins }
import ./stash { Gauge, Yarn }

pub const meter_a_row = Gauge { stitches: 10, stitch_length: 10 * centimeter }

pub fn yarns_of(meters: [Int]) -> List<Yarn> {
  List.filled_by(meters.size, at => {
    Yarn { id: at + 1, name: "", color: colors.rgb(0, 0, 0), length: meters[at] * meter }
  })
}

// Takes a start for each yarn, and the first is none.
pub fn pins_of(starts: [Edge?]) -> Pins {
  var made = Pins()
  for yarn, start in starts {
    if start is some(pin) { made.set(yarn, pin) catch _ { panic("they're in order") } }
  }

  made
}
