import colors
import ./bands { Edge }
import ./kept { Kept }
import ./length { centimeter, meter }
import ./pins { Pins }
import ./stash { Gauge, Yarn }
import ./supply { Supply }
import ./temperature { Temperature, one_degree }

pub const meter_a_row = Gauge { stitches: 10, stitch_length: 10 * centimeter }

pub const week: List<Temperature> = [0, 50, 100, 150, 200, 250, 300]

pub fn yarns_of(meters: [Int]) -> List<Yarn> {
  List.filled_by(meters.size, at => {
    Yarn { id: at + 1, name: "", color: colors.rgb(0, 0, 0), length: meters[at] * meter }
  })
}

// Each end's fringe then takes so many meters.
pub fn fringed(meters_an_end: Int) -> Gauge {
  Gauge { ..meter_a_row, fringe: meters_an_end * 5 * centimeter }
}

// Yarns that can knit so many rows each, with no fringe.
pub fn supplies_of(rows: [Size]) -> List<Supply> { rows.map(count => Supply(count)) }

// Takes a start for each yarn, and the first is none.
pub fn pins_of(starts: [Edge?]) -> Pins {
  var made = Pins()
  for yarn, start in starts {
    if start is some(pin) {
      made.set(yarn, pin) catch _ { panic("they're in order") }
    }
  }

  made
}

// A world that's small enough for ties, clashes and shortages to be common.
type Degrees = Int where 0 <= it <= 5
type Meters = Int where 0 <= it <= 4
type Position = Int where 0 <= it <= 2

pub data SmallWorld {
  readings: List<Degrees>,
  lengths: (Meters, Meters, Meters),
  starts: (Degrees?, Degrees?),
  knitted: List<Position>,
} where 1 <= readings.size <= 6 and knitted.size <= 3

pub fn SmallWorld.days(self) -> List<Temperature> { @readings.map(reading => reading * one_degree) }

pub fn SmallWorld.yarns(self) -> List<Yarn> { yarns_of([@lengths.0, @lengths.1, @lengths.2]) }

pub fn SmallWorld.kept(self) -> Kept {
  starts = match @starts {
    (some(first), some(second)) if first > second => [some(second), some(first)]
    (first, second) => [first, second]
  }

  var edges: List<Edge?> = [none]
  for start in starts { edges.push(start.map(it => it * one_degree)) }
  Kept { pins: pins_of(edges), knitted: @knitted.map(yarn => Size(yarn)) }
}

// A small world with a fringe, and with enough more yarn that it often fits.
pub data FringedWorld { small: SmallWorld, meters_an_end: Position, more: (Meters, Meters, Meters) }

pub fn FringedWorld.meters(self) -> List<Int> {
  [@small.lengths.0 + @more.0, @small.lengths.1 + @more.1, @small.lengths.2 + @more.2]
}

// The slow model, which tries every pair of edges against the rules for a scarf.
pub fn some_bands_do(
  days: [Temperature],
  meters: [Int],
  kept: Kept,
  meters_an_end: Int = 0,
) -> Bool {
  for cream in 0..=6 {
    for red in cream..=6 {
      (low, high) = (cream * one_degree, red * one_degree)
      rows = days.map(day => Int(day >= low) + Int(day >= high))
      var needs = [0, 0, 0]
      for yarn in rows { needs[yarn] += 1 }
      for yarn in [rows[0], rows[rows.size - 1]] { needs[yarn] += meters_an_end }
      if (kept.pins.at(1) else low) == low
          and (kept.pins.at(2) else high) == high
          and kept.knitted.size <= rows.size
          and rows[..kept.knitted.size] == kept.knitted.map(yarn => Int(yarn))
          and [0, 1, 2].all(yarn => needs[yarn] <= meters[yarn]) {
        return true
      }
    }
  }

  false
}
