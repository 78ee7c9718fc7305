// The turning head.
import browser
import icons { Icon }
import ../picture/camera { Camera, dot }
import ../picture/framing { Bounds, Framing }
import ../picture/handle
import ../picture/palette { Palette }
import ../picture/pen { Pen }
import ../picture/portrait { Side }
import ../rules/scalp { Spot }
import ../rules/style { Style }
import ../shape/drape { Air }
import ./chart
import ./salon
import ./steering
import ./stops { Stops }

const view_buttons: List<(Text, Side)> = [("Front", :front), ("Side", :right), ("Back", :back)]

var is_close_up = false
var shown = Framing { origin: dot(0.0, 0.0), scale: 1.0 }

live air = steering.table.air
live poses = portrait.poses(salon.routes, @air)
live still_air = portrait.still_air(salon.style)
live whole_style = Bounds.around(portrait.poses(salon.routes, @still_air))
live wanted_bounds = if @is_close_up { framing.close_up } else { @whole_style }

// All that the canvas shows, which is painted again only when this changes.
data Shot {
  style: Style,
  view: Camera,
  air: Air,
  framing: Framing,
  size: (Int, Int),
  shows_sections: Bool,
  ring: Spot?,
}

fn animate(canvas: HTMLCanvasElement) {
  context = canvas.get_context("2d") else return
  var bounds = @wanted_bounds, painted: Shot? = none
  var last_frame = await Window.next_frame()
  loop {
    (width, height) = (F64(canvas.client_width), F64(canvas.client_height))
    ratio = min(window.device_pixel_ratio, 2.0)

    // A message that comes or goes resizes the canvas, which mustn't move a ring that's held.
    if not steering.is_dragging_ring() {
      @shown = bounds.fit(width, height, margin: min(44.0, 0.06 * height))
    }

    shot = current_shot(
      (width * ratio).to_int_clamped(1, 8000),
      (height * ratio).to_int_clamped(1, 8000),
    )
    if painted != shot { paint(context, shot, ratio) }
    painted = shot

    // A hidden tab gets no frames, so a long gap counts as a short one.
    now = await Window.next_frame()
    seconds = min(now - last_frame, 50.0) / 1000.0
    last_frame = now
    steering.advance(seconds)
    if not steering.is_dragging_ring() {
      bounds = bounds.toward(@wanted_bounds, if steering.is_calm { 1.0 } else { 4.0 * seconds })
    }
  }
}

fn current_shot(width: Int, height: Int) -> Shot {
  Shot {
    style: salon.style,
    view: steering.table.camera(),
    air: @air,
    framing: @shown,
    size: (width, height),
    shows_sections: chart.is_in_use,
    ring: steering.open_spot,
  }
}

fn paint(context: Pen, shot: Shot, ratio: F64) {
  canvas = context.canvas
  if (canvas.width, canvas.height) != shot.size {
    canvas.width = shot.size.0
    canvas.height = shot.size.1
  }

  colors = Palette(shot.style.dye, shot.style.complexion, :painted)
  tints = if shot.shows_sections { palette.section_tints() } else { [] }
  var picture = portrait.marks(shot.style.hair, @poses, shot.view, colors, tints: tints)
  if shot.ring is some(spot) {
    picture.append(handle.marks(spot, shot.view, shot.framing.scale))
  }

  context.set_transform(ratio, 0, 0, ratio, 0, 0)
  context.clear_rect(0, 0, shot.size.0, shot.size.1)
  pen.paint(context, picture, shot.framing)
}

pub view Stage() {
  <div class="stage">
    <div class="scene">
      <div class="night" style.opacity="{(1.0 - @still_air.gravity).powi(2)}"></div>
      <canvas
        id="head"
        role="img"
        tabindex="0"
        aria-label="The head. Drag it, or press the arrow keys, to turn it."
        on.mount={await animate(element)}
        on.pointerdown={steering.press(event, @shown)}
        on.pointermove={steering.move(event, @shown)}
        on.pointerup={steering.lift(event)}
        on.pointercancel={steering.cancel(event)}
        on.keydown={steering.nudge(event)}
      ></canvas>
      <div class="views" role="group" aria-label="View">
        for (label, side) in view_buttons key label {
          <button class="ghost small" on.click={steering.show(side)}>{label}</button>
        }
        <button
          class="ghost small"
          aria-pressed={steering.is_cruising}
          on.click={steering.toggle_cruising()}
        >
          <Icon name={icons.rotate_cw}/>"Turn"
        </button>
        <button
          class="ghost small"
          aria-pressed={@is_close_up}
          on.click={@is_close_up = not @is_close_up}
        >
          <Icon name={icons.zoom_in}/>"Close up"
        </button>
      </div>
    </div>
    <Stops/>
  </div>
}
