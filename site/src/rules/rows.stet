// Gives each day its row. A row is the number of the yarn that it's knitted in.
import ./bands { Edge, bands_fit, can_cover, days_between, highest_edges, is_widest, top_edge }
import ./kept { Kept }
import ./supply { EndCount, Supply }
import ./temperature { Temperature }

// These are the brief's rules, which say nothing of bands.
pub spec fn keeps_the_rules(rows: [Size], days: [Temperature], supplies: [Supply]) -> Bool {
  // Every day has exactly one row, in one of the yarns.
  rows.size == days.size
    and (every row in rows { row < supplies.size })
    // A day that's at least as warm as another never has a colder color.
    and (every a in 0..days.size {
      every b in 0..days.size {
        if days[a] <= days[b] { rows[a] <= rows[b] }
      }
    })
    // No yarn has more rows than it can knit, once it has fringed its ends.
    and every yarn in 0..supplies.size {
      rows_of(rows, yarn) <= supplies[yarn].rows_with(ends_of(rows, yarn))
    }
}

pub fn rows_of(rows: [Size], yarn: Size) -> Size { rows.count(row => row == yarn) }

// How many of the scarf's two ends are in this yarn.
pub fn ends_of(rows: [Size], yarn: Size) -> EndCount {
  Int(rows.first() == yarn) + Int(rows.last() == yarn)
}

pub fn assign(days: [Temperature], edges: [Edge], supplies: [Supply]) -> List<Size> {
  proved require bands_fit(edges, days, supplies)
  claim keeps_the_rules(result, days, supplies)
  claim follows_bands(result, days, edges)

  rows = days.map(day => band_of(day, edges))
  prove every yarn in 0..supplies.size {
    rows_of(rows, yarn) == days_between(days, edges[yarn], edges[yarn + 1])
  } by {
    counts_agree(rows, days, edges, yarn)
  }

  rows
}

pub spec fn follows_bands(rows: [Size], days: [Temperature], edges: [Edge]) -> Bool {
  rows.size == days.size and every at in 0..days.size {
    rows[at] + 1 < edges.size and edges[rows[at]] <= days[at] < edges[rows[at] + 1]
  }
}

fn band_of(day: Temperature, edges: [Edge]) -> Size {
  proved require edges.size > 0 and edges[0] <= day < edges[edges.size - 1]
  claim result + 1 < edges.size and edges[result] <= day < edges[result + 1]

  var yarn: Size = 0
  while edges[yarn + 1] <= day { yarn += 1 }

  yarn
}

// The page only says that the yarn is short when no scarf at all could keep the rules.
pub proof fn refuses_only_the_impossible(rows: [Size], days: [Temperature], supplies: [Supply]) {
  require supplies.size > 0 and keeps_the_rules(rows, days, supplies)
  claim can_cover(days, supplies)

  highest = highest_edges(days, supplies, Kept {})
  stays_below_highest(rows, days, supplies, highest, supplies.size)
  last = supplies.size - 1
  if highest[last + 1] < top_edge { is_stopped_by_a_day(days, highest[last], highest[last + 1]) }
}

// However the rows are chosen, the yarns before this one can't reach past its highest edge.
proof fn stays_below_highest(
  rows: [Size],
  days: [Temperature],
  supplies: [Supply],
  highest: [Edge],
  yarn: Size,
) {
  require keeps_the_rules(rows, days, supplies) and yarn <= supplies.size
  require highest.size == supplies.size + 1
  require every at in 0..supplies.size {
    is_widest(days, highest[at], highest[at + 1], supplies[at])
  }

  claim every at in 0..days.size {
    if rows[at] < yarn { days[at] < highest[yarn] }
  }

  if yarn > 0 { stays_below_highest(rows, days, supplies, highest, yarn - 1) }
}

proof fn is_stopped_by_a_day(days: [Temperature], from: Edge, to: Edge) {
  require to < top_edge
  claim days.has(to) or days_between(days, from, to + 1) == days_between(days, from, to)

  if days.size > 0 { is_stopped_by_a_day(days[..days.size - 1], from, to) }
}

proof fn counts_agree(rows: [Size], days: [Temperature], edges: [Edge], yarn: Size) {
  require follows_bands(rows, days, edges) and yarn + 1 < edges.size
  require every high in 0..edges.size {
    every low in 0..high { edges[low] <= edges[high] }
  }

  claim rows_of(rows, yarn) == days_between(days, edges[yarn], edges[yarn + 1])

  last = days.size - 1
  if last >= 0 { counts_agree(rows[..last], days[..last], edges, yarn) }
}
