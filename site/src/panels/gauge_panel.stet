import widgets/toasts
import ../project
import ../rules/length { from_amount, to_amount }
import ../rules/stash { Gauge, StitchLength }

pub view GaugePanel() {
  live gauge = project.gauge
  live units = project.units

  <section class="panel">
    <h2>"Your knitting"</h2>
    <div class="gauge">
      <label>
        "Stitches in a row"
        <input
          inputmode="numeric"
          value={@gauge.stitches}
          on.change={project.set_gauge(Gauge { ..@gauge, stitches: value })}
        />
      </label>
      <label>
        "Yarn per stitch"
        <span class="input">
          <input
            inputmode="decimal"
            aria-label="Yarn per stitch"
            value={to_amount(@gauge.stitch_length, @units.short_size)}
            on.change={set_stitch_length(value)}
          />
          <span>{@units.short}</span>
        </span>
      </label>
      <label>
        "Hold back"
        <span class="input">
          <input
            inputmode="numeric"
            aria-label="Hold back"
            value={@gauge.reserve}
            on.change={project.set_gauge(Gauge { ..@gauge, reserve: value })}
          />
          <span>"%"</span>
        </span>
      </label>
    </div>
    <p class="verdict">
      "A row takes {to_amount(@gauge.row_length(), @units.long_size)} {@units.long}."
    </p>
    <small>
      "To measure a stitch, unravel ten from a swatch and divide their length by ten. "
      "What’s held back of each ball is for casting on, binding off and weaving in ends."
    </small>
  </section>
}

fn set_stitch_length(amount: F64) {
  match StitchLength.of(from_amount(amount, project.units.short_size)) {
    some(stitch_length) => project.set_gauge(Gauge { ..project.gauge, stitch_length })
    none => toasts.show("A stitch can take from 1 mm to 1 m of yarn.", kind: :error)
  }
}
