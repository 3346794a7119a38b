import widgets/toasts
import ../project
import ../rules/length { from_amount, to_amount }
import ../rules/stash { FringeLength, StitchCount, StitchLength }

pub view GaugePanel() {
  live gauge = project.gauge
  live units = project.units
  live knitted: Int = project.kept.knitted.size

  <section class="panel">
    <h2>"Your knitting"</h2>
    <div class="gauge">
      <label>
        "Stitches in a row"
        <input inputmode="numeric" value={@gauge.stitches} on.change={set_stitches(value)}/>
      </label>
      <label>
        "Yarn per stitch"
        <span class="input">
          <input
            inputmode="decimal"
            aria-label="Yarn per stitch"
            value={to_amount(@gauge.stitch_length, @units.short_size)}
            on.change={set_stitch_length(value)}
          />
          <span>{@units.short}</span>
        </span>
      </label>
      <label>
        "Hold back"
        <span class="input">
          <input
            inputmode="numeric"
            aria-label="Hold back"
            value={@gauge.reserve}
            on.change={project.set_reserve(value)}
          />
          <span>"%"</span>
        </span>
      </label>
    </div>
    <p class="verdict">
      "A row takes {to_amount(@gauge.row_length(), @units.long_size)} {@units.long}."
    </p>
    <small>
      "To measure a stitch, unravel ten from a swatch and divide their length by ten. "
      "What’s held back of each ball is for casting on, binding off and weaving in ends."
    </small>
    <label class="fringe">
      "Fringe"
      <span class="input">
        <input
          inputmode="decimal"
          aria-label="Fringe"
          value={to_amount(@gauge.fringe, @units.short_size)}
          on.change={set_fringe(value)}
        />
        <span>{@units.short}</span>
      </span>
    </label>
    <small>
      "How far it hangs at each end, or 0 for none. The bands leave enough yarn for it."
    </small>
    <label class="knitted-rows">
      "Rows knitted"
      <input inputmode="numeric" value={@knitted} on.change={set_knitted_rows(value)}/>
    </label>
    <small>
      "Knitted rows keep their yarns, and fix the stitches in a row, until you lower this. "
      "Leave each yarn’s length as it was before you cast on."
    </small>
  </section>
}

pub fn set_stitches(count: StitchCount) {
  project.set_stitches(count) catch _ {
    toasts.show("The stitches in a row can’t change while any row is knitted.", kind: :error)
  }
}

pub fn set_knitted_rows(count: Int) {
  project.set_knitted_rows(count) catch why { toasts.show(why.message(), kind: :error) }
}

fn set_stitch_length(amount: F64) {
  match StitchLength.of(from_amount(amount, project.units.short_size)) {
    some(stitch_length) => project.set_stitch_length(stitch_length)
    none => toasts.show("A stitch can take from 1 mm to 1 m of yarn.", kind: :error)
  }
}

fn set_fringe(amount: F64) {
  match FringeLength.of(from_amount(amount, project.units.short_size)) {
    some(fringe) => project.set_fringe(fringe)
    none => toasts.show("A fringe can hang from 0 to 50 cm, or 19.68 in.", kind: :error)
  }
}
