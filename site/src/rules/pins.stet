// A pin fixes where a band starts. It belongs to a place in the list of yarns and not to a yarn, so
// moving a yarn changes nothing here.
import json { Json }
import ./bands { Edge }

// `starts` begins with the second yarn, since the coldest has no pin. It may stop short of the
// last.
pub type Pins { starts: List<Edge?> = [] }
  // allow(slow-guard): there's at most one for each yarn.
  claim every high in 0..@starts.size {
    every low in 0..high { are_in_order(@starts[low], @starts[high]) }
  }

pub Pins is Json

// The pin that's in the way of a new one.
pub data Clash { yarn: Size, pin: Edge }

fn are_in_order(colder: Edge?, warmer: Edge?) -> Bool {
  (colder else return true) <= (warmer else return true)
}

pub fn Pins.new() -> Pins {
  claim every yarn: Size { result.at(yarn) is none }

  Pins {}
}

// Pins each of these bands where it starts.
pub fn Pins.on_all(edges: [Edge]) -> Pins {
  require edges.size >= 2 and every high in 0..edges.size {
    every low in 0..high { edges[low] <= edges[high] }
  }

  claim every yarn: Size {
    result.at(yarn) == if 0 < yarn < edges.size - 1 { some(edges[yarn]) } else { none }
  }

  Pins { starts: List.filled_by(edges.size - 2, at => some(edges[at + 1])) }
}

pub fn Pins.at(self, yarn: Size) -> Edge? {
  if 0 < yarn <= @starts.size { @starts[yarn - 1] } else { none }
}

// The yarns that have a pin, from cold to warm.
pub fn Pins.pinned(self) -> List<Size> {
  claim every yarn: Size { result.has(yarn) == (@at(yarn) is not none) }

  var found = List<Size>()
  for at, start in @starts {
    if start is not none { found.push(at + 1) }
  }

  found
}

pub spec fn Pins.has_room_for(self, yarn: Size, pin: Edge) -> Bool {
  every other: Size {
    if @at(other) is some(theirs) {
      (if other < yarn { theirs <= pin }) and (if other > yarn { pin <= theirs })
    }
  }
}

pub fn Pins.set(edit self, yarn: Size, pin: Edge) {
  require yarn > 0
  claim succeeds == (old self).has_room_for(yarn, pin)
  claim if fails { identical(self, old self) }
  claim if succeeds {
    every other: Size {
      @at(other) == if other == yarn { some(pin) } else { (old self).at(other) }
    }
  }

  // The nearest pin in the way is the one that says how far she can go.
  for other in reverse 1..yarn {
    if @at(other) is some(theirs) and pin < theirs { fail Clash { yarn: other, pin: theirs } }
  }

  for other in yarn + 1..=@starts.size {
    if @at(other) is some(theirs) and pin > theirs { fail Clash { yarn: other, pin: theirs } }
  }

  if @starts.size < yarn { @starts.grow_by(yarn - @starts.size, none) }
  @starts[yarn - 1] = pin
}

pub fn Pins.without(self, yarn: Size) -> Pins {
  claim every other: Size {
    result.at(other) == if other == yarn { none } else { @at(other) }
  }

  var starts = copy @starts
  if 0 < yarn <= starts.size { starts[yarn - 1] = none }
  Pins { starts }
}

// A yarn takes with it the pin where it starts, or if it's the coldest, where it ends.
pub fn Pins.remove_yarn(edit self, yarn: Size) -> Edge? {
  spec gone = if yarn == 0 { 1 } else { yarn }
  claim result == (old self).at(gone)
  claim every other in 0..gone { @at(other) == (old self).at(other) }
  claim every other: Size {
    if other > gone { @at(other - 1) == (old self).at(other) }
  }

  place = max(yarn, 1)
  if place <= @starts.size { @starts.remove(place - 1) } else { none }
}

// Makes room for a yarn, and gives it back the pin that it took if that's still in order.
pub fn Pins.insert_yarn(edit self, yarn: Size, pin: Edge?) {
  spec added = if yarn == 0 { 1 } else { yarn }
  claim every other in 0..added { @at(other) == (old self).at(other) }
  claim every other: Size {
    if other > added { @at(other) == (old self).at(other - 1) }
  }

  claim @at(added) == if pin is some(edge) and @has_room_for(added, edge) { pin } else { none }

  place = max(yarn, 1)
  if place <= @starts.size { @starts.insert(place - 1, none) }
  if pin is some(edge) {
    @set(place, edge) catch Clash(_) {}
  }
}
