// What the knitter has entered, which is kept in her browser, and the scarf that follows from it.
import format { Flat }
import json { Json }
import storage
import extra/sortable
import ./readings/pasted { Pasted }
import ./readings/pick { Pick }
import ./readings/problem { Problem }
import ./readings/year { Year }
import ./rules/bands { Edge }
import ./rules/kept { Kept }
import ./rules/knitted { recount }
import ./rules/length { Units }
import ./rules/obstacles { Impasse }
import ./rules/pins { Pins }
import ./rules/scarf { Scarf, plan }
import ./rules/stash { FringeLength, Gauge, Reserve, StitchCount, StitchLength, Yarn }
import ./rules/wishes { Spread }
import ./samples { Climate }
import ./saved_pick { SavedPick }

data Project {
  readings: Text,
  pick: Flat<SavedPick> = Flat(SavedPick {}),
  yarns: List<Yarn>,
  gauge: Gauge,
  units: Units = :meters,
  spread: Spread = :even_steps,
  pins: Pins = Pins(),
  // For each row that she has knitted, the id of its yarn.
  knitted: List<Int> = [],
}
  where pins.pinned().all(yarn => yarn < yarns.size)
    and knitted.all(id => yarns.any(yarn => yarn.id == id))

Project is Json

fn sample_project() -> Project {
  Project { readings: Climate.seaside.readings(), yarns: samples.yarns(), gauge: samples.gauge }
}

live saved = storage.slot("project", sample_project())

// A save that can't be read stays as it is until her next change. The sample stands in for it,
// unless this tab had read an earlier one.
pub live is_save_unreadable = @saved.is_unreadable
pub live is_sample_standing_in = @is_save_unreadable and @saved.value == sample_project()

pub live readings = @saved.value.readings
pub live yarns = @saved.value.yarns
pub live gauge = @saved.value.gauge
pub live units = @saved.value.units
pub live spread = @saved.value.spread
pub live kept = Kept(@saved.value.pins, @saved.value.knitted, @yarns)

pub live paste = Pasted(@readings)
pub live picked = @saved.value.pick.value.read(pick_at)
pub live chosen_column: Size? = @picked?.column_in(@paste, @readings)

live outcome = read_year(@paste, @chosen_column)

// While the readings have a problem, the calendar is empty and so there's no scarf.
pub live calendar: Year = @outcome.0
pub live readings_problem: Problem? = @outcome.1
pub live planned: Scarf? = plan(@calendar.days, @yarns, @gauge, @spread, kept: @kept)
pub live supplies = @gauge.supplies(@yarns)

// Why good readings have no scarf.
pub live impasse: Impasse? = if @planned is none and not @calendar.days.is_empty() {
  Impasse(@calendar.days, @yarns, @gauge, @units, @kept)
} else {
  none
}

fn read_year(text: Pasted, column: Size?) -> (Year, Problem?) {
  found = text.year(chosen: column) catch why { return (Year { days: [] }, why) }
  (found, none)
}

// Her pick outlasts the readings that it was made in.
pub fn set_readings(text: Str) {
  @saved.change(it => {
    choice = it.pick.value.read(at => Pick(at, Pasted(it.readings), it.readings))
    it.readings = text
    it.pick = Flat(SavedPick(choice))
  })
}

fn pick_at(position: Size) -> Pick { Pick(position, @paste, @readings) }

pub fn choose_column(position: Size?) { set_pick(position.map(pick_at)) }

pub fn set_pick(choice: Pick?) { @saved.change(it => it.pick = Flat(SavedPick(choice))) }

pub fn set_spread(choice: Spread) { @saved.change(it => it.spread = choice) }

pub fn set_units(choice: Units) { @saved.change(it => it.units = choice) }

// A change is refused, since it would undo rows that she has knitted.
pub data AlreadyKnitted {}

pub fn set_stitches(count: StitchCount) {
  @saved.change(it => {
    if count != it.gauge.stitches and not it.knitted.is_empty() { fail AlreadyKnitted {} }
    it.gauge.stitches = count
  })
}

pub fn set_stitch_length(amount: StitchLength) {
  @saved.change(it => it.gauge.stitch_length = amount)
}

pub fn set_reserve(percent: Reserve) { @saved.change(it => it.gauge.reserve = percent) }

pub fn set_fringe(length: FringeLength) { @saved.change(it => it.gauge.fringe = length) }

pub fn set_knitted_rows(count: Int) {
  shown = @planned
  @saved.change(it => it.knitted = recount(it.knitted, count, shown))
}

pub fn set_yarn(changed: Yarn) {
  @saved.change(it => {
    for edit yarn in it.yarns {
      if yarn.id == changed.id { yarn = changed }
    }
  })
}

// A yarn that's being put back keeps its id, unless a newer one has taken it.
pub fn insert_yarn(yarn: Yarn, position: Size, pin: Edge? = none) {
  @saved.change(it => {
    var id = yarn.id
    while it.yarns.any(other => other.id == id) { id += 1 }
    place = min(position, it.yarns.size)
    it.yarns.insert(place, Yarn { ..yarn, id })
    if it.yarns.size > 1 { it.pins.insert_yarn(place, pin) }
  })
}

// Returns the pin that went with it.
pub fn remove_yarn(id: Int) -> Edge? {
  @saved.change(it => {
    if it.knitted.has(id) { fail AlreadyKnitted {} }
    position = try it.yarns.find_where(yarn => yarn.id == id)
    pin = it.pins.remove_yarn(position)
    _ = it.yarns.remove(position)
    pin
  })
}

pub fn move_yarn(move: sortable.Move<Int>) {
  @saved.change(it => move.apply(edit it.yarns, yarn => yarn.id))
}

// Fails with the pin that's in the way.
pub fn pin(yarn: Size, start: Edge) { @saved.change(it => it.pins.set(yarn, start)) }

pub fn unpin(yarn: Size) { @saved.change(it => it.pins = it.pins.without(yarn)) }

pub fn pin_all() {
  edges = @planned?.edges else return
  @saved.change(it => it.pins = Pins.on_all(edges))
}

pub fn unpin_all() { @saved.change(it => it.pins = Pins()) }
