// The loose end is a real button over the canvas, so that a finger can drag it while the rest of
// the picture still scrolls, and so that it works from the keyboard.
import page
import ./geometry { Point }
import ./layout { Layout }
import ./player
import ./scene { strand_aside }

// A press that moves fewer pixels than this is a click.
const slop = 5.0

data Grip { pointer: Int, start: Point }

pub view LooseEnd(layout: Layout, share_pulled: F64) {
  var grip: Grip? = none
  var was_dragged = false
  live tip = layout.road.point(share_pulled, aside: strand_aside)

  fn take_hold(event: PointerEvent) {
    if event.button != 0 { return }
    @grip = Grip { pointer: event.id, start: Point(event.client_x, event.client_y) }
    @was_dragged = false
  }

  fn drag(event: PointerEvent) {
    held = @grip else return
    if held.pointer != event.id { return }
    if held.start.distance_to(Point(event.client_x, event.client_y)) > slop { @was_dragged = true }
    if @was_dragged {
      player.tug(layout.road.nearest_share(point_on_stage(event, layout) else return))
    }
  }

  fn let_go() {
    if @grip is not none and @was_dragged { player.let_go() }
    @grip = none
  }

  // A drag ends with a click too, which mustn't set the whole scarf running.
  fn press(event: PointerEvent) {
    is_from_keyboard = event.click_count == 0
    if is_from_keyboard or not @was_dragged { player.play() }
  }

  <button
    class="plain loose-end"
    aria-label="Pull the loose end"
    style.left="{@tip.x / layout.width * 100.0}%"
    style.top="{@tip.y / layout.height * 100.0}%"
    on.pointerdown={take_hold(event)}
    on.pointermove={drag(event)}
    on.pointerup={let_go()}
    on.pointercancel={@grip = none}
    on.click={press(event)}
  >
    if share_pulled == 0.0 { <span>"← Pull me along the road"</span> }
  </button>
}

pub fn point_on_stage(event: PointerEvent, layout: Layout) -> Point? {
  box = try page.rect(".stage")
  units_a_pixel = layout.width / box.width
  Point((event.client_x - box.x) * units_a_pixel, (event.client_y - box.y) * units_a_pixel)
}
