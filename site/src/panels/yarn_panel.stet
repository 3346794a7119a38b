import colors
import icons { Icon }
import extra/sortable { Sortable }
import widgets/toasts
import ../project
import ../rules/length { Units, from_amount, to_amount }
import ../rules/stash { Yarn, YarnLength }

// The stage has room for this many balls.
const most_yarns = 16

pub view YarnPanel() {
  <section class="panel">
    <header>
      <h2>"Your yarn, from cold to warm"</h2>
      <div class="segmented" role="group" aria-label="Units">
        for units in Units.all {
          <button
            class="small"
            aria-pressed={units == project.units}
            on.click={project.set_units(units)}
          >
            {units.name}
          </button>
        }
      </div>
    </header>
    if project.yarns.is_empty() {
      <p class="empty">"Add your leftover yarns, starting with the coldest color."</p>
    }
    <Sortable
      class="yarns"
      label="Yarns"
      items={project.yarns}
      id={yarn => yarn.id}
      name={yarn => yarn.label()}
      by_handle_only
      on.move={project.move_yarn(value)}
    >
      view row(yarn) { <YarnRow yarn={yarn}/> }
    </Sortable>
    if project.yarns.size < most_yarns {
      <button on.click={add_yarn()}><Icon name={icons.plus}/>"Add a yarn"</button>
    } else {
      <small>"That’s as many balls as there’s room for."</small>
    }
  </section>
}

view YarnRow(yarn: Yarn) {
  <div class="yarn">
    <input
      type="color"
      aria-label="Color of {yarn.label()}"
      value={yarn.color}
      on.input={project.set_yarn(Yarn { ..yarn, color: value })}
    />
    <input
      aria-label="Name of {yarn.label()}"
      placeholder={yarn.label()}
      maxlength="24"
      value={yarn.name}
      on.input={project.set_yarn(Yarn { ..yarn, name: value })}
    />
    <span class="input">
      <input
        inputmode="decimal"
        aria-label="Length of {yarn.label()}"
        value={to_amount(yarn.length, project.units.long_size)}
        on.change={set_length(yarn, value)}
      />
      <span>{project.units.long}</span>
    </span>
    <button class="ghost icon" aria-label="Remove {yarn.label()}" on.click={remove_yarn(yarn)}>
      <Icon name={icons.x}/>
    </button>
  </div>
}

fn set_length(yarn: Yarn, amount: F64) {
  match YarnLength.of(from_amount(amount, project.units.long_size)) {
    some(typed) => project.set_yarn(Yarn { ..yarn, length: typed })
    none => toasts.show("A yarn can be from 0 to 100 km long.", kind: :error)
  }
}

// Each new yarn is a step further round the color wheel, from blue through green to red.
fn add_yarn() {
  count = project.yarns.size
  hue = (265.0 - 41.0 * F64(count)).to_radians()
  color = colors.oklab(0.6 + 0.12 * F64(count % 2), 0.12 * hue.cos(), 0.12 * hue.sin())
  project.insert_yarn(
    Yarn { id: count + 1, name: "", color, length: 50 * project.units.long_size },
    count,
  )
}

action remove_yarn(yarn: Yarn) {
  overlap if running

  position = project.yarns.find_where(other => other.id == yarn.id) else return
  pin = project.remove_yarn(yarn.id) catch _ {
    toasts.show(
      "{yarn.label()} is in rows that you’ve knitted, so it can’t be removed.",
      kind: :error,
    )
    return
  }

  if await toasts.show_with_button("Removed {yarn.label()}.", "Undo") {
    project.insert_yarn(yarn, position, pin: pin)
  }
}
