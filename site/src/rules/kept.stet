// What the knitter has settled, which every plan has to keep. Her pins and her knitted rows both
// come down to a floor and a ceiling for each edge.
import ./bands { Edge, top_edge }
import ./pins { Pins }
import ./stash { Yarn }
import ./temperature { Temperature, coldest }

pub data Kept {
  pins: Pins = Pins(),
  // For each of the scarf's first rows, the position of the yarn that she knitted it in.
  knitted: List<Size> = [],
}

// Yarns can be moved, so a knitted row is saved as its yarn's id.
pub fn Kept.new(pins: Pins, knitted_ids: [Int], yarns: [Yarn]) -> Kept {
  claim result.pins == pins and result.knitted.size == knitted_ids.size
  claim every row, yarn in result.knitted {
    yarn < yarns.size and yarns[yarn].id == knitted_ids[row]
  }

  knitted: List<Size> = knitted_ids.map(id => {
    yarns.find_where(yarn => yarn.id == id) else panic("a yarn in a knitted row can't be removed")
  })

  Kept { pins, knitted }
}

pub fn Kept.unpinned(self, yarn: Size) -> Kept { Kept { ..self, pins: @pins.without(yarn) } }

pub fn Kept.all_unpinned(self) -> Kept { Kept { ..self, pins: Pins() } }

pub fn Kept.ripped_to(self, rows: Size) -> Kept { Kept { ..self, knitted: @knitted[..rows] } }

// Each pinned band starts at its pin, and each knitted row's day is in the band of its yarn.
pub spec fn Kept.is_kept_by(self, edges: [Edge], days: [Temperature]) -> Bool {
  (every yarn, edge in edges {
    if @pins.at(yarn) is some(pin) { edge == pin }
  })
    and @knitted.size <= days.size
    and every row, yarn in @knitted {
      yarn + 1 < edges.size and edges[yarn] <= days[row] < edges[yarn + 1]
    }
}

// A band can't start below its own pin or a colder one, or take in a day that's been knitted in a
// colder yarn.
pub fn Kept.floor(self, days: [Temperature], yarn: Size) -> Edge {
  require @knitted.size <= days.size
  claim every other in 0..=yarn {
    if @pins.at(other) is some(pin) { pin <= result }
  }

  claim every row, other in @knitted {
    if other < yarn { days[row] < result }
  }

  claim result == coldest
    or (any other in 0..=yarn { @pins.at(other) == some(result) })
    or any row, other in @knitted { other < yarn and days[row] + 1 == result }

  var edge: Edge = coldest
  for other in 0..=yarn {
    if @pins.at(other) is some(pin) { edge = max(edge, pin) }
  }

  for row, other in @knitted {
    if other < yarn { edge = max(edge, days[row] + 1) }
  }

  edge
}

// A band can't start above its pin, or above a day that's been knitted in its yarn.
pub fn Kept.ceiling(self, days: [Temperature], yarn: Size) -> Edge {
  require @knitted.size <= days.size
  claim if @pins.at(yarn) is some(pin) { result <= pin }
  claim every row, other in @knitted {
    if other == yarn { result <= days[row] }
  }

  claim result == top_edge
    or @pins.at(yarn) == some(result)
    or any row, other in @knitted { other == yarn and days[row] == result }

  var edge: Edge = @pins.at(yarn) else top_edge
  for row, other in @knitted {
    if other == yarn { edge = min(edge, days[row]) }
  }

  edge
}
