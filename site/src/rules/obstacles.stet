// Says why there's no scarf, what to blame first, and what would help.
import ./bands { can_cover }
import ./kept { Kept }
import ./length { Units }
import ./offers { Offer, offers }
import ./stash { Gauge, Yarn }
import ./supply { Supply }
import ./temperature { Temperature }

// All that the page says when good readings have no scarf.
pub data Impasse {
  blame: Blame,
  // What the yarn is short of, even with no pins and nothing knitted.
  shortage: Shortage?,
  // Those of her own choices that are in the way, whether or not they're blamed.
  choices: Choices?,
  offers: List<Offer>,
}

pub type Blame = fringe | yarn | choices(Choices)
pub type Shortage = for_rows | for_fringe

pub table Choices | label: Str {
  pins            | "pins"
  knitted_rows    | "knitted rows"
  both            | "pins and knitted rows"
}

pub fn Impasse.new(
  days: [Temperature],
  yarns: [Yarn],
  gauge: Gauge,
  units: Units,
  kept: Kept,
) -> Impasse {
  spec in_the_way = obstacles(days, gauge.supplies(yarns), kept)
  claim (result.shortage is not none) == in_the_way.yarn
  claim (result.choices is some(:pins | :both)) == in_the_way.pins
  claim (result.choices is some(:knitted_rows | :both)) == in_the_way.knitted_rows
  claim result.offers == offers(days, yarns, gauge, units, kept)

  found = obstacles(days, gauge.supplies(yarns), kept)
  choices = found.choices()
  offered = offers(days, yarns, gauge, units, kept)

  // The fringe comes first, since shortening it costs her no yarn, no pin and no row.
  blame: Blame = if offered.first() is some(:shorten_fringe(_)) {
    :fringe
  } else if not found.yarn and choices is some(hers) {
    :choices(hers)
  } else {
    :yarn
  }

  shortage: Shortage? = if not found.yarn {
    none
  } else if can_cover(days, Gauge { ..gauge, fringe: 0 }.supplies(yarns)) {
    :for_fringe
  } else {
    :for_rows
  }

  Impasse { blame, shortage, choices, offers: offered }
}

// What's in the way, with the fringe as it is.
data Obstacles { yarn: Bool, pins: Bool, knitted_rows: Bool }

fn obstacles(days: [Temperature], supplies: [Supply], kept: Kept) -> Obstacles {
  claim result.yarn == not can_cover(days, supplies)
  claim if not can_cover(days, supplies, kept: kept) {
    result.yarn or result.pins or result.knitted_rows
  }

  // If giving up just the pins, or just the knitted rows, would do, those are named.
  claim if not result.yarn and not can_cover(days, supplies, kept: kept) {
    (if can_cover(days, supplies, kept: kept.all_unpinned()) { result.pins })
      and if can_cover(days, supplies, kept: kept.ripped_to(0)) { result.knitted_rows }
  }

  // A shortage mustn't hide a clash that no purchase would mend.
  yarn = not can_cover(days, supplies)
  enough: List<Supply> = if yarn {
    List.filled(supplies.size, Supply(days.size))
  } else {
    copy supplies
  }

  if supplies.is_empty() or can_cover(days, enough, kept: kept) {
    return Obstacles { yarn, pins: false, knitted_rows: false }
  }

  pins_fit = can_cover(days, enough, kept: kept.ripped_to(0))
  rows_fit = can_cover(days, enough, kept: kept.all_unpinned())
  Obstacles { yarn, pins: rows_fit or not pins_fit, knitted_rows: pins_fit or not rows_fit }
}

fn Obstacles.choices(self) -> Choices? {
  match (@pins, @knitted_rows) {
    (true, true) => :both
    (true, false) => :pins
    (false, true) => :knitted_rows
    (false, false) => none
  }
}
