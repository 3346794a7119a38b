// Moves the show along its timeline.
import ../project
import ./timeline { advance, cast_on, finished, follow, unraveled, wound }

type Motion = still | playing(goal: F64) | tugged(goal: F64)

pub var position = finished
pub var is_slow = false

var motion = Motion.still

pub live is_playing = @motion is :playing(_)
pub live is_racing = @motion is :tugged(_) or (@is_playing and not @is_slow)
live stitches = F64(project.planned?.stitch_count() else 1)

pub fn go_to(place: F64) {
  @position = place
  @motion = :still
}

pub fn knit() {
  @position = cast_on
  play()
}

// Knitting stops at the finished scarf, and waits for someone to pull.
pub fn play() {
  if @position == wound { @position = cast_on }
  @motion = :playing(if @position < finished { finished } else { wound })
}

pub fn pause() { @motion = :still }

pub fn tug(share_of_road: F64) { @motion = :tugged(finished + share_of_road) }

// An end that's let go at the far end of the road carries on by itself.
pub fn let_go() {
  reached = if @motion is :tugged(goal) { goal } else { @position }
  if reached > unraveled - 0.02 { @motion = :playing(wound) }
}

pub fn set_slow(is_on: Bool) { @is_slow = is_on }

task run {
  run while @motion is not :still

  var last_frame = await Window.next_frame()
  loop {
    now = await Window.next_frame()

    // A hidden tab gets no frames, and shouldn't leap ahead when it's shown again.
    seconds = min(now - last_frame, 250.0) / 1000.0
    last_frame = now
    match @motion {
      :playing(goal) => move(advance(@position, goal, seconds, @stitches, @is_slow), goal)
      :tugged(goal) => move(follow(@position, goal, seconds), goal)
      :still => {}
    }
  }
}

fn move(place: F64, goal: F64) {
  @position = place
  if place == goal { pause() }
}

pub var plans_shown = 0

// The page opens by knitting. After that, whoever changes the plan wants to see the result at once.
task follow_plan {
  restart on project.planned

  if @plans_shown > 0 or Window.matches_media("(prefers-reduced-motion: reduce)") {
    go_to(finished)
  } else {
    knit()
  }

  @plans_shown += 1
}
