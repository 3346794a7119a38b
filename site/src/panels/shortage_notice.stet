import ../project
import ../rules/obstacles { Impasse }
import ../rules/offers { Offer }
import ../rules/stash { Yarn }
import ./gauge_panel { set_knitted_rows, set_stitches }

pub view ShortageNotice(impasse: Impasse) {
  live days = project.calendar.days.size
  live knitted = project.kept.knitted.size

  <h2>
    match impasse.blame {
      :fringe => "The fringe is in the way"
      :yarn => "Your yarn can’t cover this year"
      :choices(choices) => "Your {choices.label} are in the way"
    }
  </h2>
  if impasse.shortage is some(shortage) {
    <p class="alert warning" role="alert">
      if impasse.blame == :fringe { "Your yarn can’t cover this year. " }
      match shortage {
        :for_fringe => "It’s enough for the rows, but not for the fringe as well."
        :for_rows => "{explain(project.supplies.sum(supply => supply.rows), @days)}"
      }
    </p>
  }
  if impasse.choices?.label is some(choices) {
    <p class="alert warning" role="alert">
      if impasse.shortage is not none {
        "Your {choices} are in the way too, however much yarn you have."
      } else if impasse.blame == :fringe {
        "Your yarn could cover these days and keep your {choices}, but not with this fringe as well."
      } else {
        "Your yarn could cover these days, but not with your {choices} as they are."
      }
      if @knitted > @days {
        " You’ve knitted {@knitted} rows, and the readings have only {@days.with_noun("day", "days")}."
      }
    </p>
  }
  if project.gauge.fringe > 0 {
    <p>
      "The fringe takes {project.units.show(project.gauge.end_length())} at each end, "
      "in the yarn of the row that it hangs from."
    </p>
  }
  <div class="row remedies">
    for offer in impasse.offers key button_key(offer) {
      <button on.click={accept(offer)}>{label(offer)}</button>
    }
  </div>
}

// Leaving a field can change an offer's figure, and a press that's on its way mustn't lose its
// button.
fn button_key(offer: Offer) -> Text {
  match offer {
    :shorten_fringe(_) => "fringe"
    :buy(_) => "yarn"
    :narrow(_) => "stitches"
    :unpin(:one(yarn)) => "pin {yarn}"
    :unpin(:all) => "pins"
    :rip_back_to(_) => "rows"
  }
}

fn label(offer: Offer) -> Text {
  units = project.units
  match offer {
    :shorten_fringe(0) => "Leave off the fringe"
    :shorten_fringe(fringe) => "Shorten the fringe to {fringe / units.short_size} {units.short}"
    :buy(top_up) => {
      yarn = project.yarns[top_up.yarn]
      "Add {units.show(top_up.length - yarn.length)} of {yarn.label()}"
    }
    :narrow(stitches) => "Narrow the scarf to {stitches} stitches"
    :unpin(:one(yarn)) => "Remove {project.yarns[yarn].label()}’s pin"
    :unpin(:all) => "Remove all pins"
    :rip_back_to(row) => "Rip back to row {row}"
  }
}

fn accept(offer: Offer) {
  match offer {
    :shorten_fringe(fringe) => project.set_fringe(fringe)
    :buy(top_up) => project.set_yarn(Yarn { ..project.yarns[top_up.yarn], length: top_up.length })
    :narrow(stitches) => set_stitches(stitches)
    :unpin(:one(yarn)) => project.unpin(yarn)
    :unpin(:all) => project.unpin_all()
    :rip_back_to(row) => set_knitted_rows(row)
  }
}

fn explain(rows: Int, days: Int) -> Text {
  supply = "It’s enough for {rows.with_noun("row", "rows")}"
  if rows < days { return "{supply}, and the year needs {days}." }
  "{supply} in all, but days of the same temperature have to share a color, and no bands can divide these {days} to fit."
}
