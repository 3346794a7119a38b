import ../project
import ../rules/scarf { Scarf }
import ../rules/strand { stripes }
import ../rules/wishes { Spread }
import ./band_table { BandTable }
import ./shortage_notice { ShortageNotice }

table explain(spread: Spread) -> Str {
  :even_steps => "Each color gets the same span of degrees, as far as its length allows."
  :by_length  => "Longer yarns get more of the days, so that the balls run down together."
}

pub view PlanPanel() {
  <section class="panel" id="plan">
    if project.planned is some(scarf) {
      <Bands scarf={scarf}/>
    } else if project.impasse is some(impasse) {
      <ShortageNotice impasse={impasse}/>
    } else {
      <h2>"Your bands"</h2>
      <p class="empty">"The bands will be here once the readings are in order."</p>
    }
  </section>
}

view Bands(scarf: Scarf) {
  live used = project.units.show(scarf.total_used())
  live owned = project.units.show(scarf.yarns.sum(yarn => yarn.length))

  <header>
    <h2>"Your bands"</h2>
    <div class="segmented" role="group" aria-label="How to choose the bands">
      for spread in Spread.all {
        <button
          class="small"
          aria-pressed={spread == project.spread}
          on.click={project.set_spread(spread)}
        >
          {spread.label}
        </button>
      }
    </div>
  </header>
  <Strip scarf={scarf}/>
  <p class="verdict">
    "Your yarn covers {scarf.rows.size.with_noun("day", "days")}, using {@used} of {@owned}."
  </p>
  <small>
    {explain(project.spread)}
    if not scarf.kept.pins.pinned().is_empty() or not scarf.kept.knitted.is_empty() {
      " Pins and knitted rows come first."
    }
  </small>
  <BandTable scarf={scarf} units={project.units}/>
}

// A small copy of the scarf, for when the stage has been scrolled out of sight.
view Strip(scarf: Scarf) {
  <svg
    class="strip"
    viewBox="0 0 {scarf.rows.size} 1"
    preserveAspectRatio="none"
    aria-hidden="true"
  >
    for stripe in stripes(scarf) key stripe.start {
      color = scarf.yarns[stripe.yarn].color
      <rect
        x={stripe.start}
        width={stripe.rows}
        height="1"
        fill="rgb({color.red()} {color.green()} {color.blue()})"
      />
    }
  </svg>
}
