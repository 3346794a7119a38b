// Moves the show along its timeline.
import ../project
import ./timeline { advance, cast_on, finished, unraveled }

pub var position = finished
pub var is_slow = false

// Where the show is playing to, if it's playing.
var goal: F64? = none

pub live is_playing = @goal is not none
live stitches = F64(project.planned?.stitch_count() else 1)

pub fn go_to(place: F64) {
  @position = place
  @goal = none
}

pub fn knit() {
  @position = cast_on
  play()
}

// Knitting stops at the finished scarf, and waits for someone to pull.
pub fn play() {
  if @position == unraveled { @position = cast_on }
  @goal = if @position < finished { finished } else { unraveled }
}

pub fn pause() { @goal = none }

pub fn set_slow(is_on: Bool) { @is_slow = is_on }

task run {
  run while @is_playing

  var last_frame = await Window.next_frame()
  loop {
    now = await Window.next_frame()
    target = @goal else continue

    // A hidden tab gets no frames, and shouldn't leap ahead when it's shown again.
    seconds = min(now - last_frame, 250.0) / 1000.0
    last_frame = now
    @position = advance(@position, target, seconds, @stitches, @is_slow)
    if @position == target { pause() }
  }
}

var has_opened = false

// The page opens by knitting. After that, whoever changes the plan wants to see the result at once.
task follow_plan {
  restart on project.planned

  if @has_opened or Window.matches_media("(prefers-reduced-motion: reduce)") {
    go_to(finished)
  } else {
    knit()
  }

  @has_opened = true
}
