// Chooses the temperature bands. Yarns are numbered from cold to warm, and `supplies` has the
// number of rows that each can knit. The bands are a list of edges, one more than there are yarns:
// a yarn takes the days from its own edge up to, but not including, the next.
import ./kept { Kept }
import ./supply { EndCount, Supply }
import ./temperature { Temperature, coldest, one_degree, warmest }

pub const top_edge = warmest + 1

pub type Edge = Int where coldest <= it <= top_edge
pub type Step = Int where 1 <= it <= one_degree

// Where an edge would be if yarn were no object. An edge that has to move does so by `step`, so
// that a round number stays round if it can.
pub data Wish { edge: Edge, step: Step }

pub fn days_between(days: [Temperature], from: Edge, to: Edge) -> Size {
  days.count(day => from <= day < to)
}

// The fringes hang from the first day's row and the last's, which are the same if there's one day.
pub fn ends_between(days: [Temperature], from: Edge, to: Edge) -> EndCount {
  if days.is_empty() { return 0 }
  Int(from <= days[0] < to) + Int(from <= days[days.size - 1] < to)
}

// A yarn can knit its band's days, and fringe any end of the scarf that's among them.
pub fn has_enough(days: [Temperature], from: Edge, to: Edge, supply: Supply) -> Bool {
  days_between(days, from, to) <= supply.rows_with(ends_between(days, from, to))
}

// The bands cover every temperature in order, and none needs more than its yarn can give.
pub spec fn bands_fit(edges: [Edge], days: [Temperature], supplies: [Supply]) -> Bool {
  edges.size == supplies.size + 1
    and edges[0] == coldest
    and edges[supplies.size] == top_edge
    and (every high in 0..edges.size {
      every low in 0..high { edges[low] <= edges[high] }
    })
    and every yarn in 0..supplies.size {
      has_enough(days, edges[yarn], edges[yarn + 1], supplies[yarn])
    }
}

// A band from `from` to `to` is within its supply, and would go over if it were any wider.
pub spec fn is_widest(days: [Temperature], from: Edge, to: Edge, supply: Supply) -> Bool {
  from <= to
    and has_enough(days, from, to, supply)
    and (to == top_edge or not has_enough(days, from, to + 1, supply))
}

fn widest_band(days: [Temperature], from: Edge, supply: Supply) -> Edge {
  claim is_widest(days, from, result, supply)

  if has_enough(days, from, top_edge, supply) { return top_edge }
  var enough: Edge = from, too_far: Edge = top_edge
  while too_far - enough > 1 {
    invariant has_enough(days, from, enough, supply) and not has_enough(days, from, too_far, supply)

    middle = enough + (too_far - enough) / 2
    if has_enough(days, from, middle, supply) { enough = middle } else { too_far = middle }
  }

  enough
}

// A band from `from` to `to` is within its supply, and ends as high as that and `ceiling` allow.
pub spec fn is_highest(
  days: [Temperature],
  from: Edge,
  to: Edge,
  supply: Supply,
  ceiling: Edge,
) -> Bool {
  to <= ceiling
    and has_enough(days, from, to, supply)
    and (to == ceiling or is_widest(days, from, to, supply))
}

// The highest that each edge can be, which is where it lands if every colder yarn is stretched as
// far as it will go, and may.
pub fn highest_edges(days: [Temperature], supplies: [Supply], kept: Kept) -> List<Edge> {
  require kept.knitted.size <= days.size
  claim result.size == supplies.size + 1 and result[0] == coldest
  claim every yarn in 0..supplies.size {
    is_highest(days, result[yarn], result[yarn + 1], supplies[yarn], kept.ceiling(days, yarn + 1))
  }

  var edges: List<Edge> = [coldest]
  for yarn, supply in supplies {
    edges.push(min(widest_band(days, edges[yarn], supply), kept.ceiling(days, yarn + 1)))
  }

  edges
}

pub fn can_cover(days: [Temperature], supplies: [Supply], kept: Kept = Kept {}) -> Bool {
  kept.knitted.size <= days.size
    and kept.knitted.all(yarn => yarn < supplies.size)
    and are_high_enough(highest_edges(days, supplies, kept), days, kept)
}

fn are_high_enough(edges: [Edge], days: [Temperature], kept: Kept) -> Bool {
  for yarn, edge in edges {
    if edge < kept.floor(days, yarn) { return false }
  }

  edges.last() == top_edge
}

// Raises the start of a band by steps until it's at `floor` or above and its yarn has enough, both
// of which are so at `safe`.
fn raise_until_enough(
  days: [Temperature],
  wish: Wish,
  floor: Edge,
  safe: Edge,
  to: Edge,
  supply: Supply,
) -> Edge {
  proved require floor <= safe and has_enough(days, safe, to, supply)
  claim floor <= result <= safe and has_enough(days, result, to, supply)

  var edge = min(wish.edge, safe)
  while edge < floor or not has_enough(days, edge, to, supply) {
    edge = min(edge + wish.step, safe)
  }

  edge
}

// Starts from the highest edges, which fit if any do, and lowers each toward its wish, working
// down from the warmest.
pub fn choose(
  days: [Temperature],
  supplies: [Supply],
  wishes: [Wish],
  kept: Kept = Kept {},
) -> List<Edge>? {
  claim (result is not none) == can_cover(days, supplies, kept: kept)
  claim if result is some(edges) { bands_fit(edges, days, supplies) }
  claim if result is some(edges) { kept.is_kept_by(edges, days) }

  if not can_cover(days, supplies, kept: kept) { return none }
  highest = highest_edges(days, supplies, kept)
  var edges = highest
  for yarn in reverse 0..supplies.size {
    invariant edges.size == highest.size and edges[supplies.size] == top_edge
    invariant every at in 0..edges.size { kept.floor(days, at) <= edges[at] <= highest[at] }
    invariant every high in yarn + 1..edges.size {
      every low in yarn + 1..high { edges[low] <= edges[high] }
    }

    // The warmer bands are settled, and each is within its supply.
    invariant every done in yarn + 1..supplies.size {
      has_enough(days, edges[done], edges[done + 1], supplies[done])
    }

    // A band that starts at `safe` is empty or inside this yarn's widest one, so it always fits.
    to = edges[yarn + 1]
    safe = min(highest[yarn], to)
    wish = wishes.get(yarn) else Wish { edge: safe, step: 1 }
    floor = kept.floor(days, yarn)
    edges[yarn] = raise_until_enough(days, wish, floor, safe, to, supplies[yarn])
  }

  edges
}

// Readings are refused only if no bands at all would fit the yarn and keep what she has settled.
pub proof fn any_bands_will_do(edges: [Edge], days: [Temperature], supplies: [Supply], kept: Kept) {
  require bands_fit(edges, days, supplies) and kept.is_kept_by(edges, days)
  claim can_cover(days, supplies, kept: kept)

  prove every at in 0..edges.size {
    kept.floor(days, at) <= edges[at] <= highest_edges(days, supplies, kept)[at]
  } by {
    is_no_higher(edges, days, supplies, kept, at)
  }
}

proof fn is_no_higher(
  edges: [Edge],
  days: [Temperature],
  supplies: [Supply],
  kept: Kept,
  at: Size,
) {
  require bands_fit(edges, days, supplies) and kept.is_kept_by(edges, days) and at < edges.size
  claim edges[at] <= highest_edges(days, supplies, kept)[at]

  if at > 0 { is_no_higher(edges, days, supplies, kept, at - 1) }
}

// There's no less of any yarn, the pins are the same, and at most the last rows have been freed.
pub spec fn is_easier(supplies: [Supply], kept: Kept, more: [Supply], freer: Kept) -> Bool {
  supplies.size == more.size
    and (every yarn, supply in supplies { supply.is_within(more[yarn]) })
    and identical(freer.pins, kept.pins)
    and freer.knitted.size <= kept.knitted.size
    and every row, yarn in freer.knitted { kept.knitted[row] == yarn }
}

pub proof fn easier_still_covers(
  days: [Temperature],
  supplies: [Supply],
  kept: Kept,
  more: [Supply],
  freer: Kept,
) {
  require is_easier(supplies, kept, more, freer) and can_cover(days, supplies, kept: kept)
  claim can_cover(days, more, kept: freer)

  prove every edge in 0..=supplies.size {
    freer.floor(days, edge) <= kept.floor(days, edge)
      and highest_edges(days, supplies, kept)[edge] <= highest_edges(days, more, freer)[edge]
  } by {
    easier_reaches_higher(days, supplies, kept, more, freer, edge)
  }
}

proof fn easier_reaches_higher(
  days: [Temperature],
  supplies: [Supply],
  kept: Kept,
  more: [Supply],
  freer: Kept,
  edge: Size,
) {
  require is_easier(supplies, kept, more, freer)
  require kept.knitted.size <= days.size and edge <= supplies.size
  claim highest_edges(days, supplies, kept)[edge] <= highest_edges(days, more, freer)[edge]

  if edge > 0 {
    easier_reaches_higher(days, supplies, kept, more, freer, edge - 1)
    prove kept.ceiling(days, edge) <= freer.ceiling(days, edge)
  }
}
