// How the head and its hair move from one frame to the next. Angles are in degrees.
import ../picture/camera { Camera }
import ../shape/drape { Air }

// Degrees a second, while the head turns by itself.
const cruising_speed = 20.0

pub type Drive = coasting | cruising | held | seeking(turn: F64, tilt: F64)

pub data Turntable {
  turn: F64 = -25.0,
  tilt: F64 = 6.0,
  drive: Drive = :coasting,
  speed: F64 = 0.0,
  air: Air = Air {},
  // The swirl follows the head's speed on a spring, so that the hair swings back when it stops.
  swirl_speed: F64 = 0.0,
  last_turn: F64 = -25.0,
}

pub fn Turntable.camera(self) -> Camera { Camera(@turn, tilt: @tilt) }

pub fn Turntable.drag(edit self, across: F64, down: F64) {
  @drive = :held
  @turn += across
  @tilt = (@tilt + down).clamp(-5.0, 45.0)
}

pub fn Turntable.release(edit self, speed: F64) {
  @drive = :coasting
  @speed = speed.clamp(-500.0, 500.0)
}

// Turns the head by the shorter way round.
pub fn Turntable.seek(edit self, turn: F64, tilt: F64 = 6.0) {
  @drive = :seeking(@turn + (turn - @turn + 180.0).floor_mod(360.0) - 180.0, tilt)
  @speed = 0.0
}

// `goal` has the gravity and the curl to move toward. If the person has asked for less motion,
// everything goes straight to where it would settle.
pub fn Turntable.advance(edit self, seconds: F64, goal: Air, is_calm: Bool) {
  share = if is_calm { 1.0 } else { 1.0 - (-7.0 * seconds).exp() }
  match @drive {
    :coasting => @speed = approach(@speed, 0.0, share * (if is_calm { 1.0 } else { 0.4 }), 0.5)
    :cruising => @speed = approach(@speed, cruising_speed, share, 0.5)
    :held => @speed = 0.0
    :seeking(turn, tilt) => {
      @turn = approach(@turn, turn, share, 0.05)
      @tilt = approach(@tilt, tilt, share, 0.05)
    }
  }

  @turn += @speed * seconds
  @air.gravity =
    approach(@air.gravity, goal.gravity, share * (if is_calm { 1.0 } else { 0.5 }), 0.002)
  @air.curl = approach(@air.curl, goal.curl, share, 0.002)
  if not is_calm {
    @swing(seconds)
    if @air.gravity < 1.0 { @air.time += seconds }
  }

  @last_turn = @turn
}

// A slow turn doesn't stir the hair, which saves posing it again for every frame.
fn Turntable.swing(edit self, seconds: F64) {
  if seconds <= 0.0 { return }
  speed = (@turn - @last_turn) / seconds
  pull = if speed.abs() < 1.5 * cruising_speed { 0.0 } else { speed.to_radians().clamp(-5.0, 5.0) }
  @swirl_speed += (38.0 * (pull - @air.swirl) - 4.5 * @swirl_speed) * seconds
  @air.swirl += @swirl_speed * seconds
  if pull == 0.0 and @air.swirl.abs() + @swirl_speed.abs() < 0.03 {
    @air.swirl = 0.0
    @swirl_speed = 0.0
  }
}

// Moves part of the way to a goal, and lands on it once it's near.
fn approach(value: F64, goal: F64, share: F64, near: F64) -> F64 {
  next = value + (goal - value) * share
  if (goal - next).abs() < near { goal } else { next }
}
