// Finds what's in the way of a scarf, and which pins or knitted rows she could give up to get one.
import ./bands { can_cover, easier_still_covers, is_easier }
import ./kept { Kept }
import ./supply { Supply }
import ./temperature { Temperature }

pub data Obstacles { yarn: Bool, pins: Bool, knitted_rows: Bool }

pub fn obstacles(days: [Temperature], supplies: [Supply], kept: Kept) -> Obstacles {
  claim result.yarn == not can_cover(days, supplies)
  claim if not can_cover(days, supplies, kept: kept) {
    result.yarn or result.pins or result.knitted_rows
  }

  // If giving up just the pins, or just the knitted rows, would do, those are named.
  claim if not result.yarn and not can_cover(days, supplies, kept: kept) {
    (if can_cover(days, supplies, kept: kept.all_unpinned()) { result.pins })
      and if can_cover(days, supplies, kept: kept.ripped_to(0)) { result.knitted_rows }
  }

  // A shortage mustn't hide a clash that no purchase would mend.
  yarn = not can_cover(days, supplies)
  enough: List<Supply> = if yarn {
    List.filled(supplies.size, Supply(days.size))
  } else {
    copy supplies
  }

  if supplies.is_empty() or can_cover(days, enough, kept: kept) {
    return Obstacles { yarn, pins: false, knitted_rows: false }
  }

  pins_fit = can_cover(days, enough, kept: kept.ripped_to(0))
  rows_fit = can_cover(days, enough, kept: kept.all_unpinned())
  Obstacles { yarn, pins: rows_fit or not pins_fit, knitted_rows: pins_fit or not rows_fit }
}

// Names those of her own choices that are in the way, if any are.
pub fn Obstacles.choices(self) -> Str? {
  match (@pins, @knitted_rows) {
    (true, true) => "pins and knitted rows"
    (true, false) => "pins"
    (false, true) => "knitted rows"
    (false, false) => none
  }
}

pub type Unpinning = one(yarn: Size) | all

// Each pin whose removal would do, or failing that, all of them.
pub fn unpinnings(days: [Temperature], supplies: [Supply], kept: Kept) -> List<Unpinning> {
  claim every yarn: Size {
    result.has(:one(yarn))
      == (kept.pins.at(yarn) is not none and can_cover(days, supplies, kept: kept.unpinned(yarn)))
  }

  claim result.has(:all)
    == (can_cover(days, supplies, kept: kept.all_unpinned())
      and every yarn: Size { not result.has(:one(yarn)) })

  var found = List<Unpinning>()
  pinned = kept.pins.pinned()
  for at, yarn in pinned {
    // The prover can find this itself, but takes much longer.
    invariant not found.has(:all) and every other: Size {
      found.has(:one(other))
        == (pinned[..at].has(other) and can_cover(days, supplies, kept: kept.unpinned(other)))
    }

    if can_cover(days, supplies, kept: kept.unpinned(yarn)) { found.push(:one(yarn)) }
  }

  if found.is_empty() and can_cover(days, supplies, kept: kept.all_unpinned()) { found.push(:all) }
  found
}

// The highest row, short of her last, that she could rip back to. It may be 0.
pub fn rip_back(days: [Temperature], supplies: [Supply], kept: Kept) -> Size? {
  claim if result is some(rows) {
    rows < kept.knitted.size and can_cover(days, supplies, kept: kept.ripped_to(rows))
  }

  claim every rows in 0..kept.knitted.size {
    if can_cover(days, supplies, kept: kept.ripped_to(rows)) {
      result is some(offered) and offered >= rows
    }
  }

  claim terminates

  var highest: Size? = none, from: Size = 0, too_many: Size = kept.knitted.size
  while from < too_many {
    invariant if highest is some(rows) { rows + 1 == from } else { from == 0 }
    invariant every rows in 0..kept.knitted.size {
      if can_cover(days, supplies, kept: kept.ripped_to(rows)) { rows < too_many }
    }

    middle = (from + too_many) / 2
    tried = kept.ripped_to(middle)
    if can_cover(days, supplies, kept: tried) {
      highest = middle
      from = middle + 1
    } else {
      proof more_rows_fail_too(days, supplies, kept, tried)
      too_many = middle
    }
  }

  highest
}

proof fn more_rows_fail_too(days: [Temperature], supplies: [Supply], kept: Kept, tried: Kept) {
  require is_easier(supplies, kept, supplies, tried) and not can_cover(days, supplies, kept: tried)
  claim every rows in 0..kept.knitted.size {
    if can_cover(days, supplies, kept: kept.ripped_to(rows)) { rows < tried.knitted.size }
  } by {
    if rows >= tried.knitted.size {
      easier_still_covers(days, supplies, kept.ripped_to(rows), supplies, tried)
    }
  }
}
