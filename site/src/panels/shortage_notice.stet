import ../project
import ../rules/shortage { cheapest_top_up, narrower }
import ../rules/stash { Yarn }
import ./gauge_panel { set_stitches }

pub view ShortageNotice() {
  live days = project.calendar.days
  live top_up = cheapest_top_up(@days, project.yarns, project.gauge, project.units.long_size)
  live fewer_stitches = narrower(@days, project.yarns, project.gauge)

  <h2>"Your yarn can’t cover this year"</h2>
  <p class="alert warning" role="alert">
    {explain(project.gauge.supplies(project.yarns).sum(), @days.size)}
  </p>
  <div class="row remedies">
    if @top_up is some(top_up) {
      yarn = project.yarns[top_up.yarn]
      <button on.click={project.set_yarn(Yarn { ..yarn, length: top_up.length })}>
        "Add {project.units.show(top_up.length - yarn.length)} of {yarn.label()}"
      </button>
    }
    if @fewer_stitches is some(stitches) {
      <button on.click={set_stitches(stitches)}>"Narrow the scarf to {stitches} stitches"</button>
    }
  </div>
}

fn explain(rows: Int, days: Int) -> Text {
  supply = "It’s enough for {rows.with_noun("row", "rows")}"
  if rows < days { return "{supply}, and the year needs {days}." }
  "{supply} in all, but days of the same temperature have to share a color, and no bands can divide these {days} to fit."
}
