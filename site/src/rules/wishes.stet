// Says where the bands' edges would look best. These are only proposals, so a slip here can make
// a scarf dull but can't break a rule.
import ./bands { Edge, Step, Wish, top_edge }
import ./pins { Pins }
import ./temperature { Temperature, coldest, one_degree }

pub table Spread | label: Str {
  even_steps     | "Even steps"
  by_length      | "Share by length"
}

// The pins cut the yarns into stretches, and each stretch is divided by itself.
pub fn propose(spread: Spread, days: [Temperature], supplies: [Size], pins: Pins) -> List<Wish> {
  if days.is_empty() { return [] }
  sorted = days.sorted()
  var wishes = List<Wish>(), first: Size = 0
  for end in 1..=supplies.size {
    if end < supplies.size and pins.at(end) is none { continue }
    wishes.append(divide(spread, sorted, supplies[first..end], pins.at(first), pins.at(end)))
    first = end
  }

  wishes
}

// A stretch with no pin at one end stops at the coldest or the warmest day.
fn divide(
  spread: Spread,
  sorted: [Temperature],
  supplies: [Size],
  from: Edge?,
  to: Edge?,
) -> List<Wish> {
  inside = sorted.filter(day => (from else coldest) <= day < (to else top_edge))
  lowest = from else sorted[0]
  range = max((to else sorted[sorted.size - 1]) - lowest, 0)

  // Whole degrees are easier to knit from, but are too coarse for a climate that hardly changes.
  step: Step = if range >= 2 * one_degree * supplies.size { one_degree } else { 1 }
  List.filled_by(supplies.size, yarn => {
    exact = if spread == :by_length and not inside.is_empty() {
      after_share(inside, supplies[..yarn].sum(), supplies.sum())
    } else {
      lowest + (range * yarn).ceil_div(supplies.size)
    }

    Wish { edge: round_edge(exact, step), step }
  })
}

// The temperature that follows the coldest days, when those are `part` out of `whole`.
fn after_share(sorted: [Temperature], part: Int, whole: Int) -> Int {
  if part == whole { top_edge } else { sorted[sorted.size * part / whole] }
}

fn round_edge(exact: Int, step: Step) -> Edge {
  ((exact + step / 2).floor_div(step) * step).clamp(coldest, top_edge)
}
