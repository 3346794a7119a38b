// Chooses the temperature bands. Yarns are numbered from cold to warm, and `supplies` has the
// number of rows that each can knit. The bands are a list of edges, one more than there are yarns:
// a yarn takes the days from its own edge up to, but not including, the next.
import ./temperature { Temperature, coldest, one_degree, warmest }

pub const top_edge = warmest + 1

pub type Edge = Int where coldest <= it <= top_edge
pub type Step = Int where 1 <= it <= one_degree

// Where the edges would be if yarn were no object. An edge that has to move does so by `step`, so
// that a round number stays round if it can.
pub data Wishes { edges: List<Edge>, step: Step }

pub fn days_between(days: [Temperature], from: Edge, to: Edge) -> Size {
  days.count(day => from <= day < to)
}

// The bands cover every temperature in order, and none has more days than its yarn has rows.
pub spec fn bands_fit(edges: [Edge], days: [Temperature], supplies: [Size]) -> Bool {
  edges.size == supplies.size + 1
    and edges[0] == coldest
    and edges[supplies.size] == top_edge
    and (every high in 0..edges.size {
      every low in 0..high { edges[low] <= edges[high] }
    })
    and every yarn in 0..supplies.size {
      days_between(days, edges[yarn], edges[yarn + 1]) <= supplies[yarn]
    }
}

// A band from `from` to `to` is within its supply, and would go over if it were any wider.
pub spec fn is_widest(days: [Temperature], from: Edge, to: Edge, supply: Size) -> Bool {
  from <= to
    and days_between(days, from, to) <= supply
    and (to == top_edge or days_between(days, from, to + 1) > supply)
}

fn widest_band(days: [Temperature], from: Edge, supply: Size) -> Edge {
  claim is_widest(days, from, result, supply)

  if days_between(days, from, top_edge) <= supply { return top_edge }
  var enough: Edge = from, too_far: Edge = top_edge
  while too_far - enough > 1 {
    invariant days_between(days, from, enough) <= supply < days_between(days, from, too_far)

    middle = enough + (too_far - enough) / 2
    if days_between(days, from, middle) <= supply { enough = middle } else { too_far = middle }
  }

  enough
}

// The highest that each edge can be, which is where it lands if every colder yarn is stretched as
// far as it will go.
pub fn highest_edges(days: [Temperature], supplies: [Size]) -> List<Edge> {
  claim result.size == supplies.size + 1 and result[0] == coldest
  claim every yarn in 0..supplies.size {
    is_widest(days, result[yarn], result[yarn + 1], supplies[yarn])
  }

  var edges: List<Edge> = [coldest]
  for yarn, supply in supplies { edges.push(widest_band(days, edges[yarn], supply)) }
  edges
}

pub fn can_cover(days: [Temperature], supplies: [Size]) -> Bool {
  highest_edges(days, supplies)[supplies.size] == top_edge
}

// Raises the start of a band by steps until its yarn has enough, which it does at `safe`.
fn raise_until_enough(
  days: [Temperature],
  wish: Edge,
  safe: Edge,
  to: Edge,
  supply: Size,
  step: Step,
) -> Edge {
  proved require days_between(days, safe, to) <= supply
  claim result <= safe and days_between(days, result, to) <= supply

  var edge = min(wish, safe)
  while days_between(days, edge, to) > supply { edge = min(edge + step, safe) }
  edge
}

// Starts from the highest edges, which fit if any do, and lowers each toward its wish, working
// down from the warmest.
pub fn choose(days: [Temperature], supplies: [Size], wishes: Wishes) -> List<Edge>? {
  claim (result is not none) == can_cover(days, supplies)
  claim if result is some(edges) { bands_fit(edges, days, supplies) }

  highest = highest_edges(days, supplies)
  if highest[supplies.size] < top_edge { return none }
  var edges = highest
  for yarn in reverse 0..supplies.size {
    invariant edges.size == highest.size and edges[supplies.size] == top_edge
    invariant every at in 0..edges.size { edges[at] <= highest[at] }
    invariant every high in yarn + 1..edges.size {
      every low in yarn + 1..high { edges[low] <= edges[high] }
    }

    invariant every done in yarn + 1..supplies.size {
      days_between(days, edges[done], edges[done + 1]) <= supplies[done]
    }

    // A band that starts at `safe` is empty or inside this yarn's widest one, so it always fits.
    to = edges[yarn + 1]
    safe = min(highest[yarn], to)
    wish = wishes.edges.get(yarn) else safe
    edges[yarn] = raise_until_enough(days, wish, safe, to, supplies[yarn], wishes.step)
  }

  edges
}

pub proof fn more_yarn_still_covers(days: [Temperature], less: [Size], more: [Size]) {
  require less.size == more.size and every yarn, supply in less { supply <= more[yarn] }
  require can_cover(days, less)
  claim can_cover(days, more)

  more_yarn_reaches_higher(days, less, more, less.size)
}

proof fn more_yarn_reaches_higher(days: [Temperature], less: [Size], more: [Size], edge: Size) {
  require less.size == more.size and every yarn, supply in less { supply <= more[yarn] }
  require edge <= less.size
  claim highest_edges(days, less)[edge] <= highest_edges(days, more)[edge]

  if edge > 0 { more_yarn_reaches_higher(days, less, more, edge - 1) }
}
