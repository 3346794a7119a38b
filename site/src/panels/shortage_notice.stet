import ../project
import ../rules/bands { can_cover }
import ../rules/obstacles { Obstacles }
import ../rules/offers { cheapest_top_up, narrower, rip_back, unpinnings }
import ../rules/stash { Gauge, Yarn }
import ./gauge_panel { set_knitted_rows, set_stitches }

pub view ShortageNotice(obstacles: Obstacles) {
  live days = project.calendar.days.size
  live knitted = project.kept.knitted.size
  live covers_rows =
    can_cover(project.calendar.days, Gauge { ..project.gauge, fringe: 0 }.supplies(project.yarns))
  live blames_fringe = project.fringe_that_fits is not none

  if @blames_fringe {
    <h2>"The fringe is in the way"</h2>
  } else if not obstacles.yarn and obstacles.choices() is some(choices) {
    <h2>"Your {choices} are in the way"</h2>
  } else {
    <h2>"Your yarn can’t cover this year"</h2>
  }
  if obstacles.yarn {
    <p class="alert warning" role="alert">
      if @blames_fringe { "Your yarn can’t cover this year. " }
      if @covers_rows {
        "It’s enough for the rows, but not for the fringe as well."
      } else {
        {explain(project.supplies.sum(supply => supply.rows), @days)}
      }
    </p>
  }
  if obstacles.choices() is some(choices) {
    <p class="alert warning" role="alert">
      if obstacles.yarn {
        "Your {choices} are in the way too, however much yarn you have."
      } else if @blames_fringe {
        "Your yarn could cover these days and keep your {choices}, but not with this fringe as well."
      } else {
        "Your yarn could cover these days, but not with your {choices} as they are."
      }
      if @knitted > @days {
        " You’ve knitted {@knitted} rows, and the readings have only {@days.with_noun("day", "days")}."
      }
    </p>
  }
  if project.gauge.fringe > 0 {
    <p>
      "The fringe takes {project.units.show(project.gauge.end_length())} at each end, "
      "in the yarn of the row that it hangs from."
    </p>
  }
  <Remedies/>
}

view Remedies() {
  live days = project.calendar.days
  live kept = project.kept
  live top_up =
    cheapest_top_up(@days, project.yarns, project.gauge, project.units.long_size, kept: @kept)
  live fewer_stitches = narrower(@days, project.yarns, project.gauge, kept: @kept)
  live pins_to_remove = unpinnings(@days, project.supplies, @kept)
  live fewer_rows = rip_back(@days, project.supplies, @kept)

  <div class="row remedies">
    if project.fringe_that_fits is some(fringe) {
      <button on.click={project.set_fringe(fringe)}>
        if fringe == 0 {
          "Leave off the fringe"
        } else {
          "Shorten the fringe to {fringe / project.units.short_size} {project.units.short}"
        }
      </button>
    }
    if @top_up is some(top_up) {
      yarn = project.yarns[top_up.yarn]
      <button on.click={project.set_yarn(Yarn { ..yarn, length: top_up.length })}>
        "Add {project.units.show(top_up.length - yarn.length)} of {yarn.label()}"
      </button>
    }
    if @fewer_stitches is some(stitches) {
      <button on.click={set_stitches(stitches)}>"Narrow the scarf to {stitches} stitches"</button>
    }
    for at, unpinning in @pins_to_remove key at {
      match unpinning {
        :one(yarn) => <button on.click={project.unpin(yarn)}>
          "Remove {project.yarns[yarn].label()}’s pin"
        </button>
        :all => <button on.click={project.unpin_all()}>"Remove all pins"</button>
      }
    }
    if @fewer_rows is some(rows) {
      <button on.click={set_knitted_rows(rows)}>"Rip back to row {rows}"</button>
    }
  </div>
}

fn explain(rows: Int, days: Int) -> Text {
  supply = "It’s enough for {rows.with_noun("row", "rows")}"
  if rows < days { return "{supply}, and the year needs {days}." }
  "{supply} in all, but days of the same temperature have to share a color, and no bands can divide these {days} to fit."
}
