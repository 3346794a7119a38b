// Says where the bands' edges would look best. These are only proposals, so a slip here can make
// a scarf dull but can't break a rule.
import ./bands { Edge, Step, Wishes, top_edge }
import ./temperature { Temperature, coldest, one_degree }

pub table Spread | label: Str {
  even_steps     | "Even steps"
  by_length      | "Share by length"
}

pub fn propose(spread: Spread, days: [Temperature], supplies: [Size]) -> Wishes {
  sorted = days.sorted()
  lowest = sorted.first() else return Wishes { edges: [], step: 1 }
  range = sorted[sorted.size - 1] - lowest

  // Whole degrees are easier to knit from, but are too coarse for a climate that hardly changes.
  step: Step = if range >= 2 * one_degree * supplies.size { one_degree } else { 1 }
  edges = List.filled_by(supplies.size, yarn => {
    exact = match spread {
      :even_steps => lowest + (range * yarn).ceil_div(supplies.size)
      :by_length => after_share(sorted, supplies[..yarn].sum(), supplies.sum())
    }

    round_edge(exact, step)
  })

  Wishes { edges, step }
}

// The temperature that follows the coldest days, when those are `part` out of `whole`.
fn after_share(sorted: [Temperature], part: Int, whole: Int) -> Int {
  if part == whole { top_edge } else { sorted[sorted.size * part / whole] }
}

fn round_edge(exact: Int, step: Step) -> Edge {
  ((exact + step / 2).floor_div(step) * step).clamp(coldest, top_edge)
}

expect propose(:even_steps, [304, -52, 100], [9, 9, 9]).edges == [-50, 70, 190]
expect propose(:even_steps, [280, 310], [9, 9, 9, 9]).edges == [280, 288, 295, 303]
expect propose(:by_length, [0, 300, 100, 200], [30, 10]).edges == [0, 300]
