// What the knitter has entered, which is kept in her browser, and the scarf that follows from it.
import json { Json }
import storage
import ./readings/pasted { Pasted }
import ./readings/problem { Problem }
import ./readings/year { Year }
import ./rules/length { Units }
import ./rules/scarf { Scarf, plan }
import ./rules/stash { Gauge, Yarn }
import ./rules/wishes { Spread }
import ./samples { Climate }

data Project {
  readings: Text,
  column: Size? = none,
  yarns: List<Yarn>,
  gauge: Gauge,
  units: Units = :meters,
  spread: Spread = :even_steps,
}

Project is Json

fn sample_project() -> Project {
  Project { readings: Climate.seaside.readings(), yarns: samples.yarns(), gauge: samples.gauge }
}

live saved = storage.slot("project", sample_project())

pub live readings = @saved.value.readings
pub live yarns = @saved.value.yarns
pub live gauge = @saved.value.gauge
pub live units = @saved.value.units
pub live spread = @saved.value.spread
pub live chosen_column = @saved.value.column

pub live paste = Pasted(@readings)
live outcome = read_year(@paste, @chosen_column)

// While the readings have a problem, the calendar is empty and so there's no scarf.
pub live calendar: Year = @outcome.0
pub live readings_problem: Problem? = @outcome.1
pub live planned: Scarf? = plan(@calendar.days, @yarns, @gauge, @spread)

fn read_year(text: Pasted, column: Size?) -> (Year, Problem?) {
  found = text.year(chosen: column) catch why { return (Year { days: [] }, why) }
  (found, none)
}

pub fn set_readings(text: Str) { @saved.change(it => it.readings = text) }

pub fn choose_column(position: Size?) { @saved.change(it => it.column = position) }

pub fn set_spread(choice: Spread) { @saved.change(it => it.spread = choice) }
