// The five changes that she can be offered when there's no scarf. Each gives one on its own.
import ./bands { can_cover, easier_still_covers, is_easier }
import ./kept { Kept }
import ./length { Units }
import ./stash {
  FringeLength, Gauge, StitchCount, Yarn, YarnLength, fewest_stitches, longer_supplies_more,
  longest_yarn, narrower_supplies_more, shorter_fringe_supplies_more,
}
import ./supply { Supply }
import ./temperature { Temperature }

pub type Offer =
  | shorten_fringe(FringeLength)
  | buy(TopUp)
  | narrow(StitchCount)
  | unpin(Unpinning)
  | rip_back_to(row: Size)

// Those that would do, in the order in which she sees them.
pub fn offers(
  days: [Temperature],
  yarns: [Yarn],
  gauge: Gauge,
  units: Units,
  kept: Kept,
) -> List<Offer> {
  // It lists just what each search finds, and those claim when there's something to find.
  claim every offer: Offer {
    result.has(offer) == match offer {
      :shorten_fringe(fringe) =>
        shorter_fringe(days, yarns, gauge, units.short_size, kept: kept) == fringe
      :buy(top_up) => cheapest_top_up(days, yarns, gauge, units.long_size, kept: kept) == top_up
      :narrow(stitches) => narrower(days, yarns, gauge, kept: kept) == stitches
      :unpin(unpinning) => unpinnings(days, gauge.supplies(yarns), kept).has(unpinning)
      :rip_back_to(row) => rip_back(days, gauge.supplies(yarns), kept) == row
    }
  }

  supplies = gauge.supplies(yarns)
  var found = List<Offer>()
  if shorter_fringe(days, yarns, gauge, units.short_size, kept: kept) is some(fringe) {
    found.push(:shorten_fringe(fringe))
  }

  if cheapest_top_up(days, yarns, gauge, units.long_size, kept: kept) is some(top_up) {
    found.push(:buy(top_up))
  }

  if narrower(days, yarns, gauge, kept: kept) is some(stitches) { found.push(:narrow(stitches)) }
  for unpinning in unpinnings(days, supplies, kept) { found.push(:unpin(unpinning)) }
  if rip_back(days, supplies, kept) is some(row) { found.push(:rip_back_to(row)) }
  found
}

// The length that yarn is sold by, or that a fringe is measured in.
pub type Unit = Int where 1 <= it <= longest_yarn

// The longest fringe, in whole centimeters or inches and short of hers, with which there's a scarf.
// It's 0 if she'd have to leave it off.
fn shorter_fringe(
  days: [Temperature],
  yarns: [Yarn],
  gauge: Gauge,
  unit: Unit,
  kept: Kept = Kept {},
) -> FringeLength? {
  claim if result is some(fringe) {
    fringe < gauge.fringe
      and fringe % unit == 0
      and can_cover(days, Gauge { ..gauge, fringe }.supplies(yarns), kept: kept)
  }

  // If any shorter fringe would do, she needn't give up anything else, or a whole unit more of it.
  claim every fringe: FringeLength {
    if fringe < gauge.fringe
        and can_cover(days, Gauge { ..gauge, fringe }.supplies(yarns), kept: kept) {
      result is some(offered) and offered + unit > fringe
    }
  }

  for units in reverse 0..gauge.fringe.ceil_div(unit) {
    tried = Gauge { ..gauge, fringe: units * unit }
    if can_cover(days, tried.supplies(yarns), kept: kept) { return tried.fringe }
    proof longer_fringes_fail_too(days, yarns, tried, kept)
  }

  none
}

proof fn longer_fringes_fail_too(days: [Temperature], yarns: [Yarn], tried: Gauge, kept: Kept) {
  require not can_cover(days, tried.supplies(yarns), kept: kept)
  claim every fringe: FringeLength {
    if can_cover(days, Gauge { ..tried, fringe }.supplies(yarns), kept: kept) {
      fringe < tried.fringe
    }
  } by {
    if fringe >= tried.fringe {
      prove every yarn in yarns {
        Gauge { ..tried, fringe }.supply(yarn).is_within(tried.supply(yarn))
      } by {
        shorter_fringe_supplies_more(tried, yarn, fringe)
      }

      easier_still_covers(
        days,
        Gauge { ..tried, fringe }.supplies(yarns),
        kept,
        tried.supplies(yarns),
        kept,
      )
    }
  }
}

// A new length for the yarn at this position.
pub data TopUp { yarn: Size, length: YarnLength }

spec fn TopUp.added(self, yarns: [Yarn]) -> Int { @length - yarns[@yarn].length }

spec fn round_up(length: Int, unit: Unit) -> Int { (length + unit - 1) / unit * unit }

// A purchase of more of one yarn, with which the year can be covered.
spec fn would_do(
  top_up: TopUp,
  days: [Temperature],
  yarns: [Yarn],
  gauge: Gauge,
  kept: Kept,
) -> Bool {
  top_up.yarn < yarns.size
    and top_up.added(yarns) > 0
    and is_enough(top_up, days, yarns, gauge, kept)
}

// The smallest purchase of one yarn, in whole meters or yards, that covers the year.
fn cheapest_top_up(
  days: [Temperature],
  yarns: [Yarn],
  gauge: Gauge,
  unit: Unit,
  kept: Kept = Kept {},
) -> TopUp? {
  claim if result is some(top_up) { is_enough(top_up, days, yarns, gauge, kept) }

  // It never takes yarn away.
  claim if result is some(top_up) { top_up.yarn < yarns.size and top_up.added(yarns) >= 0 }

  // If more of any one yarn would do, a purchase is offered that takes no more units.
  claim every other: TopUp {
    if would_do(other, days, yarns, gauge, kept) {
      result is some(offered) and offered.added(yarns) <= round_up(other.added(yarns), unit)
    }
  }

  claim terminates

  var options = List<TopUp>()
  for yarn in 0..yarns.size {
    invariant every other: TopUp {
      if other.yarn < yarn and would_do(other, days, yarns, gauge, kept) {
        any option in options { option.added(yarns) <= round_up(other.added(yarns), unit) }
      }
    }

    if smallest_top_up(yarn, days, yarns, gauge, kept, unit) is some(top_up) {
      options.push(top_up)
    }
  }

  options.min_by(top_up => top_up.length - yarns[top_up.yarn].length)
}

fn is_enough(top_up: TopUp, days: [Temperature], yarns: [Yarn], gauge: Gauge, kept: Kept) -> Bool {
  can_cover(days, gauge.supplies(top_up.applied_to(yarns)), kept: kept)
}

fn TopUp.applied_to(self, yarns: [Yarn]) -> List<Yarn> {
  claim result.size == yarns.size and every at, yarn in yarns {
    result[at].length == if at == @yarn { @length } else { yarn.length }
  }

  var longer: List<Yarn> = yarns
  longer[@yarn].length = @length
  longer
}

fn smallest_top_up(
  yarn: Size,
  days: [Temperature],
  yarns: [Yarn],
  gauge: Gauge,
  kept: Kept,
  unit: Unit,
) -> TopUp? {
  proved require yarn < yarns.size
  claim if result is some(top_up) {
    top_up.yarn == yarn and top_up.added(yarns) >= 0 and is_enough(top_up, days, yarns, gauge, kept)
  }

  claim every other: TopUp {
    if other.yarn == yarn and would_do(other, days, yarns, gauge, kept) {
      result is some(offered) and offered.added(yarns) <= round_up(other.added(yarns), unit)
    }
  }

  owned = yarns[yarn].length
  var too_few = 0, plenty: Int = (longest_yarn - owned).ceil_div(unit)
  most = TopUp { yarn, length: longest_yarn }
  if not is_enough(most, days, yarns, gauge, kept) {
    proof less_falls_short_too(most, days, yarns, gauge, kept)
    return none
  }

  while plenty - too_few > 1 {
    // Buying `plenty` units would do, and nothing up to `too_few` would.
    invariant is_enough(
      TopUp { yarn, length: lengthened(owned, plenty, unit) },
      days,
      yarns,
      gauge,
      kept,
    )
    invariant every other: TopUp {
      if other.yarn == yarn and would_do(other, days, yarns, gauge, kept) {
        other.added(yarns) > too_few * unit
      }
    }

    middle = (too_few + plenty) / 2
    tried = TopUp { yarn, length: lengthened(owned, middle, unit) }
    if is_enough(tried, days, yarns, gauge, kept) {
      plenty = middle
    } else {
      proof less_falls_short_too(tried, days, yarns, gauge, kept)
      too_few = middle
    }
  }

  TopUp { yarn, length: lengthened(owned, plenty, unit) }
}

// The last meter or yard is cut short if it would pass the longest yarn that can be entered.
fn lengthened(owned: YarnLength, units: Size, unit: Unit) -> YarnLength {
  min(owned + units * unit, longest_yarn)
}

proof fn less_falls_short_too(
  tried: TopUp,
  days: [Temperature],
  yarns: [Yarn],
  gauge: Gauge,
  kept: Kept,
) {
  require tried.yarn < yarns.size and not is_enough(tried, days, yarns, gauge, kept)
  claim every other: TopUp {
    if other.yarn == tried.yarn and would_do(other, days, yarns, gauge, kept) {
      other.length > tried.length
    }
  } by {
    if other.length <= tried.length {
      prove every at in 0..yarns.size {
        gauge.supply(other.applied_to(yarns)[at])
          .is_within(gauge.supply(tried.applied_to(yarns)[at]))
      } by {
        longer_supplies_more(gauge, other.applied_to(yarns)[at], tried.applied_to(yarns)[at])
      }

      easier_still_covers(
        days,
        gauge.supplies(other.applied_to(yarns)),
        kept,
        gauge.supplies(tried.applied_to(yarns)),
        kept,
      )
    }
  }
}

// The widest scarf, short of the one that was asked for, that the yarn can cover. A scarf that's
// been begun can't be narrowed.
fn narrower(
  days: [Temperature],
  yarns: [Yarn],
  gauge: Gauge,
  kept: Kept = Kept {},
) -> StitchCount? {
  claim if result is some(stitches) {
    can_cover(days, Gauge { ..gauge, stitches }.supplies(yarns), kept: kept)
  }

  claim if result is some(stitches) { stitches < gauge.stitches and kept.knitted.is_empty() }

  // If a narrower scarf would do, one is offered that's at least as wide.
  claim every stitches: StitchCount {
    if kept.knitted.is_empty()
        and stitches < gauge.stitches
        and can_cover(days, Gauge { ..gauge, stitches }.supplies(yarns), kept: kept) {
      result is some(offered) and offered >= stitches
    }
  }

  if not kept.knitted.is_empty() { return none }
  var widest: StitchCount? = none, from: Int = fewest_stitches, too_wide: Int = gauge.stitches
  while from < too_wide {
    invariant if widest is some(stitches) { stitches + 1 == from } else { from == fewest_stitches }
    invariant every stitches: StitchCount {
      if stitches < gauge.stitches
          and can_cover(days, Gauge { ..gauge, stitches }.supplies(yarns), kept: kept) {
        stitches < too_wide
      }
    }

    tried = Gauge { ..gauge, stitches: (from + too_wide) / 2 }
    if can_cover(days, tried.supplies(yarns), kept: kept) {
      widest = tried.stitches
      from = tried.stitches + 1
    } else {
      proof wider_scarves_fail_too(days, yarns, tried, kept)
      too_wide = tried.stitches
    }
  }

  widest
}

proof fn wider_scarves_fail_too(days: [Temperature], yarns: [Yarn], tried: Gauge, kept: Kept) {
  require not can_cover(days, tried.supplies(yarns), kept: kept)
  claim every stitches: StitchCount {
    if can_cover(days, Gauge { ..tried, stitches }.supplies(yarns), kept: kept) {
      stitches < tried.stitches
    }
  } by {
    if stitches >= tried.stitches {
      prove every yarn in yarns {
        Gauge { ..tried, stitches }.supply(yarn).is_within(tried.supply(yarn))
      } by {
        narrower_supplies_more(tried, yarn, stitches)
      }

      easier_still_covers(
        days,
        Gauge { ..tried, stitches }.supplies(yarns),
        kept,
        tried.supplies(yarns),
        kept,
      )
    }
  }
}

pub type Unpinning = one(yarn: Size) | all

// Each pin whose removal would do, or failing that, all of them.
fn unpinnings(days: [Temperature], supplies: [Supply], kept: Kept) -> List<Unpinning> {
  claim every yarn: Size {
    result.has(:one(yarn))
      == (kept.pins.at(yarn) is not none and can_cover(days, supplies, kept: kept.unpinned(yarn)))
  }

  claim result.has(:all)
    == (can_cover(days, supplies, kept: kept.all_unpinned())
      and every yarn: Size { not result.has(:one(yarn)) })

  var found = List<Unpinning>()
  pinned = kept.pins.pinned()
  for at, yarn in pinned {
    // The prover can find this itself, but takes much longer.
    invariant not found.has(:all) and every other: Size {
      found.has(:one(other))
        == (pinned[..at].has(other) and can_cover(days, supplies, kept: kept.unpinned(other)))
    }

    if can_cover(days, supplies, kept: kept.unpinned(yarn)) { found.push(:one(yarn)) }
  }

  if found.is_empty() and can_cover(days, supplies, kept: kept.all_unpinned()) { found.push(:all) }
  found
}

// The highest row, short of her last, that she could rip back to. It may be 0.
fn rip_back(days: [Temperature], supplies: [Supply], kept: Kept) -> Size? {
  claim if result is some(rows) {
    rows < kept.knitted.size and can_cover(days, supplies, kept: kept.ripped_to(rows))
  }

  claim every rows in 0..kept.knitted.size {
    if can_cover(days, supplies, kept: kept.ripped_to(rows)) {
      result is some(offered) and offered >= rows
    }
  }

  claim terminates

  var highest: Size? = none, from: Size = 0, too_many: Size = kept.knitted.size
  while from < too_many {
    invariant if highest is some(rows) { rows + 1 == from } else { from == 0 }
    invariant every rows in 0..kept.knitted.size {
      if can_cover(days, supplies, kept: kept.ripped_to(rows)) { rows < too_many }
    }

    middle = (from + too_many) / 2
    tried = kept.ripped_to(middle)
    if can_cover(days, supplies, kept: tried) {
      highest = middle
      from = middle + 1
    } else {
      proof more_rows_fail_too(days, supplies, kept, tried)
      too_many = middle
    }
  }

  highest
}

proof fn more_rows_fail_too(days: [Temperature], supplies: [Supply], kept: Kept, tried: Kept) {
  require is_easier(supplies, kept, supplies, tried) and not can_cover(days, supplies, kept: tried)
  claim every rows in 0..kept.knitted.size {
    if can_cover(days, supplies, kept: kept.ripped_to(rows)) { rows < tried.knitted.size }
  } by {
    if rows >= tried.knitted.size {
      easier_still_covers(days, supplies, kept.ripped_to(rows), supplies, tried)
    }
  }
}
