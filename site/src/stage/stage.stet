// The canvas, and the work of keeping it painted.
import browser
import ../project
import ./fabric { paint_landmarks, paint_outline, paint_readings, paint_whole_scarf }
import ./geometry { Point }
import ./landscape { paint_landscape }
import ./layout { Layout, tall, wide }
import ./captions { caption }
import ./controls { Controls }
import ./loose_end { LooseEnd, point_on_stage }
import ./picture { paint_scene, paint_stash }
import ./player
import ./scene { Scene }
import ./strokes { Pen, copy_layer, fresh_pen }
import ./tape { paint_marks, paint_road }

const narrowest_wide_stage = 680.0

// What doesn't move is painted once, off the screen, and copied into each frame.
data Layers { screen: Pen, backdrop: HTMLCanvasElement, fabric: HTMLCanvasElement }

var layers: Layers? = none
var canvas: HTMLCanvasElement? = none
var css_width = wide.width
var pixel_ratio = 1.0
var pointer: Point? = none

live fitted: Layout = if @css_width < narrowest_wide_stage { tall } else { wide }
live scale = max(@css_width, 1.0) * @pixel_ratio / @fitted.width

live showing: Scene? = project.planned.map(scarf => Scene {
  scarf,
  year: project.calendar,
  units: project.units,
  layout: @fitted,
  position: player.position,
  pointer: @pointer,
  is_racing: player.is_racing,
})

fn watch_size(element: HTMLCanvasElement) {
  ResizeObserver(_ => {
    @css_width = element.get_bounding_client_rect().width
    @pixel_ratio = window.device_pixel_ratio
    @canvas = element
  }).observe(element)
}

fn layer_pen(surface: HTMLCanvasElement) -> Pen {
  fresh_pen(surface, @fitted.width, @fitted.height, @scale)
}

task paint_layers {
  restart on @canvas, @scale, project.planned, project.calendar, project.units

  screen = layer_pen(@canvas else return)
  backdrop = layer_pen(@layers?.backdrop else document.create_element("canvas"))
  fabric = layer_pen(@layers?.fabric else document.create_element("canvas"))
  paint_landscape(backdrop, @fitted)
  paint_road(backdrop, @fitted.road)
  if project.planned is some(scarf) {
    drape = @fitted.drape(scarf)
    paint_outline(backdrop, scarf.rows.size, drape)
    paint_readings(backdrop, scarf, drape)
    paint_landmarks(backdrop, project.calendar, drape)
    paint_marks(backdrop, @fitted.road, scarf.strand_length(), project.units)
    paint_whole_scarf(fabric, scarf, drape)
  }

  @layers = Layers { screen, backdrop: backdrop.canvas, fabric: fabric.canvas }
  paint_frame()
}

task paint_frames {
  restart on @showing, project.yarns

  paint_frame()
}

fn paint_frame() {
  Layers { screen, backdrop, fabric } = @layers else return
  copy_layer(screen, backdrop)
  match @showing {
    some(scene) => paint_scene(screen, scene, fabric)
    none => paint_stash(screen, @fitted, project.yarns, project.units)
  }
}

pub view Stage() {
  <div class="stage">
    <canvas
      role="img"
      aria-label="The scarf, with a row for each day"
      style.aspect-ratio="{@fitted.width} / {@fitted.height}"
      on.pointermove={@pointer = point_on_stage(event, @fitted)}
      on.pointerleave={@pointer = none}
      on.pointerdown={@pointer = point_on_stage(event, @fitted)}
      on.mount={watch_size(element)}
    ></canvas>
    match @showing {
      none => <NoScarf/>
      // The key makes a new scarf slip out of the hand that held the last one.
      some(scene) => if scene.has_loose_end() {
        <LooseEnd key={player.plans_shown} layout={@fitted} share_pulled={scene.share_pulled()}/>
      }
    }
  </div>
  <Controls caption={@showing.map(caption)}/>
}

view NoScarf() {
  <div class="sign">
    if project.impasse is some(impasse) {
      <strong>
        match impasse.blame {
          :fringe => "The fringe is in the way"
          :yarn => "Not enough yarn"
          :choices(choices) => "No bands keep your {choices.label}"
        }
      </strong>
      <button class="primary" on.click={Window.scroll_into_view("plan")}>
        "See what would help"
      </button>
    } else {
      <strong>"Nothing to knit yet"</strong>
      <button class="primary" on.click={Window.focus("readings")}>"Go to the readings"</button>
    }
  </div>
}
