// Finds what's in the way of a scarf.
import ./bands { can_cover }
import ./kept { Kept }
import ./supply { Supply }
import ./temperature { Temperature }

pub data Obstacles { yarn: Bool, pins: Bool, knitted_rows: Bool }

pub fn obstacles(days: [Temperature], supplies: [Supply], kept: Kept) -> Obstacles {
  claim result.yarn == not can_cover(days, supplies)
  claim if not can_cover(days, supplies, kept: kept) {
    result.yarn or result.pins or result.knitted_rows
  }

  // If giving up just the pins, or just the knitted rows, would do, those are named.
  claim if not result.yarn and not can_cover(days, supplies, kept: kept) {
    (if can_cover(days, supplies, kept: kept.all_unpinned()) { result.pins })
      and if can_cover(days, supplies, kept: kept.ripped_to(0)) { result.knitted_rows }
  }

  // A shortage mustn't hide a clash that no purchase would mend.
  yarn = not can_cover(days, supplies)
  enough: List<Supply> = if yarn {
    List.filled(supplies.size, Supply(days.size))
  } else {
    copy supplies
  }

  if supplies.is_empty() or can_cover(days, enough, kept: kept) {
    return Obstacles { yarn, pins: false, knitted_rows: false }
  }

  pins_fit = can_cover(days, enough, kept: kept.ripped_to(0))
  rows_fit = can_cover(days, enough, kept: kept.all_unpinned())
  Obstacles { yarn, pins: rows_fit or not pins_fit, knitted_rows: pins_fit or not rows_fit }
}

// Names those of her own choices that are in the way, if any are.
pub fn Obstacles.choices(self) -> Str? {
  match (@pins, @knitted_rows) {
    (true, true) => "pins and knitted rows"
    (true, false) => "pins"
    (false, true) => "knitted rows"
    (false, false) => none
  }
}
