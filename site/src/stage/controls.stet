import icons { Icon }
import ./player
import ./timeline { finished, wound }

const slider_steps = 1000.0

// With no scarf there's no caption. The controls stay, so that the page doesn't jump.
pub view Controls(caption: Text?) {
  <fieldset class="controls" aria-label="Playback" disabled={caption is none}>
    <button
      class="icon"
      aria-label={if player.is_playing { "Pause" } else { "Play" }}
      on.click={if player.is_playing { player.pause() } else { player.play() }}
    >
      <Icon name={if player.is_playing { icons.pause } else { icons.play }}/>
    </button>
    <div class="progress">
      <p class="caption">{caption else "No scarf yet"}</p>
      <input
        type="range"
        aria-label="Progress"
        aria-valuetext={caption}
        min="0"
        max={wound * slider_steps}
        value={(player.position * slider_steps).round()}
        on.input={player.go_to(value / slider_steps)}
      />
    </div>
    <label>
      <input
        type="checkbox"
        role="switch"
        checked={player.is_slow}
        on.change={player.set_slow(checked)}
      />
      "Slow motion"
    </label>
    <button on.click={player.knit()}>"Knit again"</button>
    <button disabled={player.position == finished} on.click={player.go_to(finished)}>
      "Show it finished"
    </button>
  </fieldset>
}
