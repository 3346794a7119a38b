import ./bands { Edge, any_bands_will_do, bands_fit, can_cover }
import ./kept { Kept }
import ./pins { Pins }
import ./rows { assign, ends_of, follows_bands, rows_of }
import ./stash { Gauge, Yarn }
import ./temperature { Temperature }
import ./wishes { Spread }

// Everything that the page draws or lists comes from a Scarf, and only `plan` can make one.
pub type Scarf {
  pub readonly days: List<Temperature>,
  pub readonly yarns: List<Yarn>,
  pub readonly gauge: Gauge,
  pub readonly kept: Kept,
  pub readonly edges: List<Edge>,
  // For each day, the position of its yarn in `yarns`.
  pub readonly rows: List<Size>,
}
  // Every day gets exactly one row.
  claim @rows.size == @days.size and @days.size > 0
  claim every row in @rows { row < @yarns.size }
  // A warmer day never gets a colder color.
  claim every a in 0..@days.size {
    every b in 0..@days.size {
      if @days[a] <= @days[b] { @rows[a] <= @rows[b] }
    }
  }
  // No yarn's rows and fringes take more than its length, or any of what's held back.
  claim every at, yarn in @yarns {
    takes(@rows, @gauge, at) <= yarn.length
      and takes(@rows, @gauge, at) * 100 <= yarn.length * (100 - @gauge.reserve)
  }
  // Each day is inside the band of its yarn.
  claim @edges.size == @yarns.size + 1 and follows_bands(@rows, @days, @edges)
  // The bands cover every temperature in order, and leave what's held back of each yarn.
  claim bands_fit(@edges, @days, @gauge.supplies(@yarns))
  // Each pinned band starts at its pin.
  claim every yarn, edge in @edges {
    if @kept.pins.at(yarn) is some(pin) { edge == pin }
  }
  // Each knitted row is in the yarn that she knitted it in.
  claim @kept.knitted.size <= @rows.size and every row, yarn in @kept.knitted { @rows[row] == yarn }

// An end has a strand for every stitch, twice as long as it hangs, in the yarn of its row.
pub spec fn takes(rows: [Size], gauge: Gauge, yarn: Size) -> Int {
  rows.count(row => row == yarn) * (gauge.stitches * gauge.stitch_length)
    + (if rows.first() == yarn { gauge.stitches * 2 * gauge.fringe } else { 0 })
    + (if rows.last() == yarn { gauge.stitches * 2 * gauge.fringe } else { 0 })
}

// Returns none if there are no days, or if the yarns can't cover them and keep what's kept.
pub fn plan(
  days: [Temperature],
  yarns: [Yarn],
  gauge: Gauge,
  spread: Spread,
  kept: Kept = Kept {},
) -> Scarf? {
  claim (result is not none)
    == (days.size > 0 and can_cover(days, gauge.supplies(yarns), kept: kept))
  claim if result is some(scarf) {
    scarf.days == days
      and scarf.yarns == yarns
      and scarf.gauge == gauge
      and scarf.kept == kept
      and every at, yarn in yarns {
        rows_of(scarf.rows, at) <= gauge.supply(yarn).rows_with(ends_of(scarf.rows, at))
      }
  }

  claim terminates

  if days.is_empty() { return none }
  supplies = gauge.supplies(yarns)

  // The wishes leave the fringe out, so that it only moves a band that can't afford it.
  wished = wishes.propose(spread, days, supplies.map(supply => supply.rows), kept.pins)
  edges = try bands.choose(days, supplies, wished, kept: kept)
  Scarf { days, yarns, gauge, kept, edges, rows: assign(days, edges, supplies) }
}

pub fn Scarf.stitch_count(self) -> Size { @rows.size * @gauge.stitches }

pub fn Scarf.strand_length(self) -> Size {
  claim result == @stitch_count() * @gauge.stitch_length

  @rows.size * @gauge.row_length()
}

pub fn Scarf.in_rows(self, yarn: Size) -> Size {
  require yarn < @yarns.size
  claim result == @rows.count(row => row == yarn) * (@gauge.stitches * @gauge.stitch_length)
  claim result <= @yarns[yarn].length
  claim never panics

  prove rows_of(@rows, yarn) * @gauge.row_length() <= @yarns[yarn].length
  rows_of(@rows, yarn) * @gauge.row_length()
}

pub fn Scarf.in_fringe(self, yarn: Size) -> Size { ends_of(@rows, yarn) * @gauge.end_length() }

pub fn Scarf.used(self, yarn: Size) -> Size {
  require yarn < @yarns.size
  claim result == takes(@rows, @gauge, yarn)
  claim if @gauge.fringe == 0 { result == @in_rows(yarn) }
  claim never panics

  @in_rows(yarn) + @in_fringe(yarn)
}

pub fn Scarf.total_used(self) -> Size {
  claim result == @strand_length() + 2 * (@gauge.stitches * 2 * @gauge.fringe)

  @strand_length() + 2 * @gauge.end_length()
}

pub fn Scarf.left_over(self, yarn: Size) -> Size {
  claim result + @used(yarn) == @yarns[yarn].length

  @yarns[yarn].length - @used(yarn)
}

pub fn Scarf.yarn_of(self, row: Size) -> read Yarn { @yarns[@rows[row]] }

// The total is the sum of what each yarn uses.
pub proof fn uses_add_up(scarf: Scarf, uses: [Size]) {
  require uses.size == scarf.yarns.size
    and every yarn, length in uses { length == scarf.used(yarn) }
  claim if scarf.total_used() returns total { uses.sum() == total }

  colder_uses_add_up(scarf.rows, scarf.gauge, uses)
}

proof fn colder_uses_add_up(rows: [Size], gauge: Gauge, uses: [Size]) {
  require rows.size > 0 and every yarn, length in uses { length == takes(rows, gauge, yarn) }
  claim uses.sum()
    == rows.count(row => row < uses.size) * (gauge.stitches * gauge.stitch_length)
      + (if rows[0] < uses.size { gauge.stitches * 2 * gauge.fringe } else { 0 })
      + (if rows[rows.size - 1] < uses.size { gauge.stitches * 2 * gauge.fringe } else { 0 })

  if uses.size > 0 {
    colder_uses_add_up(rows, gauge, uses[..uses.size - 1])
    prove rows.count(row => row < uses.size)
      == rows.count(row => row < uses.size - 1) + rows.count(row => row == uses.size - 1)
  }
}

// Pinning every band where it stands leaves a scarf, with the same rows.
pub proof fn pinning_all_changes_no_row(shown: Scarf, spread: Spread) {
  spec kept = Kept { ..shown.kept, pins: Pins.on_all(shown.edges) }
  claim can_cover(shown.days, shown.gauge.supplies(shown.yarns), kept: kept)
  claim if plan(shown.days, shown.yarns, shown.gauge, spread, kept: kept) returns some(scarf) {
    scarf.rows == shown.rows
  }

  any_bands_will_do(shown.edges, shown.days, shown.gauge.supplies(shown.yarns), kept)
}

// She can't lose her scarf by saying how much of it she has knitted.
pub proof fn knitting_leaves_a_scarf(shown: Scarf, count: Size) {
  require count <= shown.rows.size

  spec kept = Kept { ..shown.kept, knitted: shown.rows[..count] }
  claim can_cover(shown.days, shown.gauge.supplies(shown.yarns), kept: kept)

  any_bands_will_do(shown.edges, shown.days, shown.gauge.supplies(shown.yarns), kept)
}
