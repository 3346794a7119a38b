// The canvas, and the work of keeping it painted.
import browser
import ../project
import ./fabric { paint_landmarks, paint_whole_scarf }
import ./landscape { paint_landscape }
import ./layout { Layout, tall, wide }
import ./strokes { Pen }

const narrowest_wide_stage = 680.0

var canvas: HTMLCanvasElement? = none
var css_width = wide.width
var pixel_ratio = 1.0

live fitted: Layout = if @css_width < narrowest_wide_stage { tall } else { wide }

// Stitches are only a few pixels wide, so even a coarse screen gets a finer picture to scale down.
live scale = max(@css_width, 1.0) * max(@pixel_ratio, 1.5) / @fitted.width

fn watch_size(element: HTMLCanvasElement) {
  ResizeObserver(_ => {
    @css_width = element.get_bounding_client_rect().width
    @pixel_ratio = window.device_pixel_ratio
    @canvas = element
  }).observe(element)
}

// Sizes and wipes a canvas, and returns a pen that works in the layout's units.
fn fresh_pen(surface: HTMLCanvasElement) -> Pen {
  surface.width = (@fitted.width * @scale).round().to_int_clamped(low: 1, high: 8000)
  surface.height = (@fitted.height * @scale).round().to_int_clamped(low: 1, high: 8000)
  pen = surface.get_context("2d") else panic("every canvas here is 2D")
  pen.scale(F64(surface.width) / @fitted.width, F64(surface.height) / @fitted.height)
  pen.line_cap = :round
  pen.line_join = :round
  pen
}

task paint {
  restart on @canvas, @scale, project.planned, project.calendar

  pen = fresh_pen(@canvas else return)
  paint_landscape(pen, @fitted)
  scarf = project.planned else return
  paint_landmarks(pen, project.calendar, @fitted.drape(scarf))
  paint_whole_scarf(pen, scarf, @fitted.drape(scarf))
}

pub view Stage() {
  <div class="stage">
    <canvas
      role="img"
      aria-label="The scarf, with a row for each day"
      style.aspect-ratio="{@fitted.width} / {@fitted.height}"
      on.mount={watch_size(element)}
    ></canvas>
    if project.planned is none { <NoScarf/> }
  </div>
}

view NoScarf() {
  <div class="sign">
    if project.is_short {
      <strong>"Not enough yarn"</strong>
      <button on.click={Window.scroll_into_view("plan")}>"See what would help"</button>
    } else {
      <strong>"Nothing to knit yet"</strong>
      <button on.click={Window.focus("readings")}>"Go to the readings"</button>
    }
  </div>
}
