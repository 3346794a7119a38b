// What the page starts with, so that there's a scarf to see before anything has been pasted.
import colors
import math { tau }
import random
import time { Date }
import ./rules/length { meter }
import ./rules/stash { Gauge, Yarn }

// The weather is made up: a seasonal swing, with spells of noise that last for a few days.
pub table Climate | label: Str   | mean: F64 | swing: F64 | noise: F64 | hottest_day: F64 {
  seaside         | "Seaside"    | 14.0      | 10.5       | 2.1        | 205.0
  prairie         | "Prairie"    | 9.0       | 19.0       | 3.8        | 198.0
  southern        | "Down under" | 21.0      | 6.5        | 2.8        | 22.0
}

pub fn Climate.readings(self) -> Text {
  first = Date { year: 2026, month: 1, day: 1 }
  var rng = random.new(Int(self) + 7), spell = 0.0, lines = List<Text>()
  for day, date in first.through(Date { year: 2026, month: 12, day: 31 }) {
    spell = 0.7 * spell + @noise * rng.normal()
    season = @swing * (tau * (F64(day) - @hottest_day) / 365.0).cos()
    lines.push("{date}, {(@mean + season + spell).to_fixed(1)}")
  }

  lines.join("\n")
}

pub const gauge = Gauge { stitches: 32, stitch_length: 30_000, reserve: 5 }

pub fn yarns() -> List<Yarn> {
  [
    Yarn { id: 1, name: "Midnight", color: colors.rgb(0x33, 0x40, 0x7a), length: 30 * meter },
    Yarn { id: 2, name: "Denim", color: colors.rgb(0x43, 0x7b, 0xb5), length: 85 * meter },
    Yarn { id: 3, name: "Sea glass", color: colors.rgb(0x7c, 0xc0, 0xba), length: 60 * meter },
    Yarn { id: 4, name: "Oatmeal", color: colors.rgb(0xef, 0xe2, 0xc4), length: 120 * meter },
    Yarn { id: 5, name: "Mustard", color: colors.rgb(0xe8, 0xb0, 0x3a), length: 70 * meter },
    Yarn { id: 6, name: "Rust", color: colors.rgb(0xd4, 0x67, 0x33), length: 95 * meter },
    Yarn { id: 7, name: "Cranberry", color: colors.rgb(0xa5, 0x28, 0x45), length: 25 * meter },
  ]
}
