// The pins have a panel of their own, so that they can be changed while there's no scarf.
import icons { Icon }
import widgets/toasts
import ../project
import ../readings/cells { lone_temperature }
import ../rules/bands { Edge }
import ../rules/stash { Yarn }
import ../rules/temperature { degrees }
import ./swatch { Swatch }

pub view PinPanel() {
  <section class="panel">
    <header>
      <h2>"Your pins"</h2>
      <div class="row">
        <button class="small" disabled={project.planned is none} on.click={project.pin_all()}>
          "Pin all"
        </button>
        <button
          class="small"
          disabled={project.kept.pins.pinned().is_empty()}
          on.click={project.unpin_all()}
        >
          "Unpin all"
        </button>
      </div>
    </header>
    <small>
      "Pin where a band starts, as it stands or at a temperature that you type, and it stays "
      "there whatever the readings. The page chooses the rest."
    </small>
    if project.yarns.size < 2 {
      <p class="empty">"There’s nothing to pin until you have two yarns."</p>
    } else {
      <ul class="pins">
        for position, yarn in project.yarns key position {
          if position > 0 { <PinRow position={position} yarn={yarn}/> }
        }
      </ul>
    }
  </section>
}

// Leaving the field can set a pin, so a press that's on its way to Pin mustn't find Unpin there.
view PinRow(position: Size, yarn: Yarn) {
  live pin = project.kept.pins.at(position)

  <li>
    <Swatch color={yarn.color} name={yarn.label()}/>
    if @pin is not none {
      <small>"pinned at"</small>
    } else if project.planned?.edges.get(position) is some(start) {
      <button
        class="small"
        aria-label="Pin {yarn.label()} at {degrees(start)}"
        on.click={set_pin(position, start)}
      >
        "Pin at {degrees(start)}"
      </button>
    }
    <input
      aria-label="Pin of {yarn.label()}"
      placeholder="no pin"
      value={@pin.map(start => degrees(start)) else ""}
      on.change={type_pin(position, value)}
    />
    <button
      class="ghost icon"
      aria-label="Unpin {yarn.label()}"
      disabled={@pin is none}
      on.click={project.unpin(position)}
    >
      <Icon name={icons.pin_off}/>
    </button>
  </li>
}

fn type_pin(position: Size, typed: Str) {
  if typed.is_blank() {
    project.unpin(position)
  } else if lone_temperature(typed) is some(start) {
    set_pin(position, start)
  } else {
    toasts.show("“{typed.first_bytes(24)}” isn’t a temperature from −150° to 150°.", kind: :error)
  }
}

fn set_pin(position: Size, start: Edge) {
  project.pin(position, start) catch clash {
    (name, other) = (project.yarns[position].label(), project.yarns[clash.yarn].label())
    (side, warmth) = if clash.yarn < position { ("below", "colder") } else { ("above", "warmer") }
    toasts.show(
      "{name} can’t start {side} {degrees(clash.pin)}, where the {warmth} {other} is pinned.",
      kind: :error,
    )
  }
}
