// Finds what would mend a year that the yarn can't cover.
import ./bands { can_cover }
import ./stash { Gauge, StitchCount, Yarn, YarnLength, fewest_stitches, longest_yarn }
import ./temperature { Temperature }

// A new length for the yarn at this position.
pub data TopUp { yarn: Size, length: YarnLength }

// The widest scarf, short of the one that was asked for, that the yarn can cover.
pub fn narrower(days: [Temperature], yarns: [Yarn], gauge: Gauge) -> StitchCount? {
  claim if result is some(stitches) { can_cover(days, Gauge { ..gauge, stitches }.supplies(yarns)) }

  for stitches in reverse fewest_stitches..gauge.stitches {
    if can_cover(days, Gauge { ..gauge, stitches }.supplies(yarns)) { return stitches }
  }

  none
}

// The smallest purchase of one yarn, in whole meters or yards, that covers the year.
pub fn cheapest_top_up(days: [Temperature], yarns: [Yarn], gauge: Gauge, unit: Size) -> TopUp? {
  claim if result is some(top_up) { is_enough(top_up, days, yarns, gauge) }

  var options = List<TopUp>()
  for yarn in 0..yarns.size {
    top_up = propose_top_up(yarn, days, yarns, gauge, unit)
    if is_enough(top_up, days, yarns, gauge) { options.push(top_up) }
  }

  options.min_by(top_up => top_up.length - yarns[top_up.yarn].length)
}

fn is_enough(top_up: TopUp, days: [Temperature], yarns: [Yarn], gauge: Gauge) -> Bool {
  var longer: List<Yarn> = yarns
  longer[top_up.yarn].length = top_up.length
  can_cover(days, gauge.supplies(longer))
}

fn propose_top_up(
  yarn: Size,
  days: [Temperature],
  yarns: [Yarn],
  gauge: Gauge,
  unit: Size,
) -> TopUp {
  owned = yarns[yarn].length
  var too_few = 0, plenty: Int = (longest_yarn - owned).ceil_div(unit)
  while plenty - too_few > 1 {
    middle = (too_few + plenty) / 2
    tried = TopUp { yarn, length: lengthened(owned, middle * unit) }
    if is_enough(tried, days, yarns, gauge) { plenty = middle } else { too_few = middle }
  }

  TopUp { yarn, length: lengthened(owned, plenty * unit) }
}

// The last meter or yard is cut short if it would pass the longest yarn that can be entered.
fn lengthened(owned: YarnLength, bought: Size) -> YarnLength { min(owned + bought, longest_yarn) }
