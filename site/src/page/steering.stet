// What the pointer and the keys do on the stage: they turn the head, or drag the open step's ring.
import extra/gestures
import ../picture/framing { Framing }
import ../picture/handle
import ../picture/portrait
import ../rules/scalp { Spot }
import ./salon
import ./turntable { Turntable }

const degrees_a_pixel = 0.5

pub var is_calm = Window.matches_media("(prefers-reduced-motion: reduce)")

pub var table = Turntable {
  drive: if @is_calm { :coasting } else { :cruising },
  air: portrait.still_air(salon.style),
}

var pointers = gestures.Pointers.new()
var flick = gestures.Flick.new()

// The pointer that has hold of the ring.
var ring_holder: Int? = none

pub live is_cruising = @table.drive is :cruising
live open_step = salon.open_step.map(index => salon.steps[index])
pub live open_spot: Spot? = @open_step?.spot()

// The head holds still for a step that has a spot, and turns if that's out of sight.
task show_open_spot {
  restart on @open_spot, salon.open_step

  spot = @open_spot else return
  if @ring_holder is not none { return }
  if handle.facing(spot, @table.camera()) < 0.3 {
    (turn, tilt) = handle.viewpoint(spot)
    @table.seek(turn, tilt: tilt)
  } else {
    @table.release(0.0)
  }
}

pub fn advance(seconds: F64) {
  @table.advance(seconds, portrait.still_air(salon.style), is_calm: @is_calm)
}

pub fn show(side: portrait.Side) { @table.seek(side.turn) }

pub fn toggle_cruising() {
  @table.drive = if @is_cruising { :coasting } else { :cruising }
}

fn is_on_ring(event: PointerEvent, shown: Framing) -> Bool {
  spot = @open_spot else return false
  middle = handle.middle(spot, @table.camera()) else return false
  (shown.under(event.x, event.y) - middle).length() * shown.scale < handle.radius + 10.0
}

pub fn press(event: PointerEvent, shown: Framing) {
  if event.button != 0 or @ring_holder is not none { return }
  if is_on_ring(event, shown) {
    @ring_holder = event.id
    @table.release(0.0)
    salon.settle()
  } else {
    @pointers.press(event)
    @flick = gestures.Flick.new()
  }
}

pub fn move(event: PointerEvent, shown: Framing) {
  if @ring_holder == event.id {
    step = @open_step else return
    spot = handle.spot_near(shown.under(event.x, event.y), @table.camera()) else return
    salon.adjust_open_step(step.aimed_at(spot))
  } else if @pointers.move(event) is some(motion) {
    @flick.add(motion, event.time_stamp)
    @table.drag(motion.dx * degrees_a_pixel, motion.dy * degrees_a_pixel * 0.5)
  }
}

pub fn lift(event: PointerEvent) {
  @pointers.lift(event)
  pixels_a_second = (@flick.speed(event.time_stamp)?.0 else 0.0) * 1000.0
  let_go(event, pixels_a_second * degrees_a_pixel)
}

pub fn cancel(event: PointerEvent) {
  @pointers.cancel(event)
  let_go(event, 0.0)
}

fn let_go(event: PointerEvent, speed: F64) {
  if @table.drive is :held { @table.release(speed) }
  if @ring_holder == event.id {
    @ring_holder = none
    salon.settle()
  }
}

// The picture mustn't zoom under a ring that's being dragged.
pub fn is_dragging_ring() -> Bool { @ring_holder is not none }

pub fn nudge(event: KeyEvent) {
  (across, down) = match event.key {
    "ArrowLeft" => (-15.0, 0.0)
    "ArrowRight" => (15.0, 0.0)
    "ArrowUp" => (0.0, -5.0)
    "ArrowDown" => (0.0, 5.0)
    else => return
  }

  event.prevent_default()
  @table.drag(across, down)
  @table.release(0.0)
}
