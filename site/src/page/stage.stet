// The turning head.
import browser
import icons { Icon }
import extra/gestures
import ../picture/framing { Bounds, Framing }
import ../picture/palette { Palette }
import ../picture/pen
import ../picture/portrait
import ../rules/style { Style }
import ../shape/drape { Air }
import ../shape/pose { Pose }
import ./chart
import ./salon
import ./stops { Stops }
import ./turntable { Turntable }

const degrees_a_pixel = 0.5

var is_calm = Window.matches_media("(prefers-reduced-motion: reduce)")

var table = Turntable {
  drive: if @is_calm { :coasting } else { :cruising },
  air: portrait.still_air(salon.style),
}

var pointers = gestures.Pointers.new()
var flick = gestures.Flick.new()

live is_cruising = @table.drive is :cruising
live air = @table.air
live poses = portrait.poses(salon.routes, @air)
live still_air = portrait.still_air(salon.style)
live wanted_bounds = Bounds.around(portrait.poses(salon.routes, @still_air))

// All that the canvas shows, which is painted again only when this changes.
data Shot {
  style: Style,
  turn: F64,
  tilt: F64,
  air: Air,
  framing: Framing,
  size: (Int, Int),
  shows_sections: Bool,
}

fn animate(canvas: HTMLCanvasElement) {
  context = canvas.get_context("2d") else return
  var bounds = @wanted_bounds, painted: Shot? = none
  var last_frame = await Window.next_frame()
  loop {
    (width, height) = (F64(canvas.client_width), F64(canvas.client_height))
    ratio = min(window.device_pixel_ratio, 2.0)
    shot = Shot {
      style: salon.style,
      turn: @table.turn,
      tilt: @table.tilt,
      air: @air,
      shows_sections: chart.is_in_use,
      framing: bounds.fit(width, height, margin: 44.0),
      size: ((width * ratio).to_int_clamped(1, 8000), (height * ratio).to_int_clamped(1, 8000)),
    }

    if painted != shot { paint(context, shot, ratio) }
    painted = shot

    // A hidden tab gets no frames, so a long gap counts as a short one.
    now = await Window.next_frame()
    seconds = min(now - last_frame, 50.0) / 1000.0
    last_frame = now
    @table.advance(seconds, @still_air, is_calm: @is_calm)
    bounds = bounds.toward(@wanted_bounds, if @is_calm { 1.0 } else { 4.0 * seconds })
  }
}

fn paint(context: pen.Pen, shot: Shot, ratio: F64) {
  canvas = context.canvas
  if (canvas.width, canvas.height) != shot.size {
    canvas.width = shot.size.0
    canvas.height = shot.size.1
  }

  colors = Palette(shot.style.dye, shot.style.complexion, :painted)
  tints = if shot.shows_sections { palette.section_tints() } else { [] }
  picture = portrait.marks(shot.style.hair, @poses, @table.camera(), colors, tints: tints)
  context.set_transform(ratio, 0, 0, ratio, 0, 0)
  context.clear_rect(0, 0, shot.size.0, shot.size.1)
  pen.paint(context, picture, shot.framing)
}

fn press(event: PointerEvent) {
  @pointers.press(event)
  @flick = gestures.Flick.new()
}

fn move(event: PointerEvent) {
  motion = @pointers.move(event) else return
  @flick.add(motion, event.time_stamp)
  @table.drag(motion.dx * degrees_a_pixel, motion.dy * degrees_a_pixel * 0.5)
}

fn lift(event: PointerEvent) {
  @pointers.lift(event)
  if @table.drive is :held {
    @table.release((@flick.speed(event.time_stamp)?.0 else 0.0) * 1000.0 * degrees_a_pixel)
  }
}

fn cancel(event: PointerEvent) {
  @pointers.cancel(event)
  if @table.drive is :held { @table.release(0.0) }
}

fn nudge(event: KeyEvent) {
  (across, down) = match event.key {
    "ArrowLeft" => (-15.0, 0.0)
    "ArrowRight" => (15.0, 0.0)
    "ArrowUp" => (0.0, -5.0)
    "ArrowDown" => (0.0, 5.0)
    else => return
  }

  event.prevent_default()
  @table.drag(across, down)
  @table.release(0.0)
}

pub view Stage() {
  <div class="stage">
    <div class="night" style.opacity="{(1.0 - F64(salon.style.gravity) / 100.0).powi(2)}"></div>
    <canvas
      id="head"
      role="img"
      tabindex="0"
      aria-label="The head. Drag it, or press the arrow keys, to turn it."
      on.mount={await animate(element)}
      on.pointerdown={press(event)}
      on.pointermove={move(event)}
      on.pointerup={lift(event)}
      on.pointercancel={cancel(event)}
      on.keydown={nudge(event)}
    ></canvas>
    <Stops/>
    <div class="views" role="group" aria-label="Turn the head">
      for side in portrait.Side.all {
        <button class="ghost small" on.click={@table.seek(side.turn)}>{side.label}</button>
      }
      <button
        class="ghost small"
        aria-pressed={@is_cruising}
        on.click={@table.drive = if @is_cruising { :coasting } else { :cruising }}
      >
        <Icon name={icons.rotate_cw}/>"Turn"
      </button>
    </div>
  </div>
}
