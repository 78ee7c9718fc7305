// How free hair hangs or floats.
//
// Hair isn't simulated. It's walked from its start in short steps, and each step is bent by the
// air. So the same air always gives the same shape, and no force can stretch a lock.
import math { tau }
import ./body
import ./path { Point, point, up }

// `gravity` and `curl` are from 0 to 1. `swirl` is how fast the head has been turning, in radians a
// second, and `time` moves the currents that floating hair drifts on.
pub data Air { gravity: F64 = 1.0, curl: F64 = 0.0, swirl: F64 = 0.0, time: F64 = 0.0 }

// A free length of hair that's about to be walked.
pub data Growth {
  start: Point,
  heading: Point,
  length: F64,
  // How far it stays from the mannequin.
  margin: F64,
  // Hair with a similar seed drifts and curls alike.
  seed: Point,
  // It's 1 to fall in front of the shoulders, and -1 to fall behind them.
  shoulder: F64,
  // Loose hair is combed over the skull toward this point.
  combed_to: Point? = none,
  // The ends of a bundle fan out this way.
  spread: Point = point(0.0, 0.0, 0.0),
}

// `headings` has the way that the hair is going at each point, apart from its curl.
pub data Tress { points: List<Point>, headings: List<Point> }

// The result is exactly as long as `growth.length`, measured along its curls.
pub fn grow(growth: Growth, air: Air) -> Tress {
  wavelength = 15.0 - 8.2 * air.curl
  stride = min(wavelength / 7.0, min(1.8, growth.length / 4.0))
  phase = growth.seed.dot(point(0.5, 0.35, 0.3))
  var tress = Tress { points: [growth.start], headings: [growth.heading] }
  var at = growth.start, heading = growth.heading, side = path.across(heading, up)
  var walked = 0.0, left = growth.length
  while left > 0.000_001 {
    walked += stride
    heading = step(growth, air, at, heading, walked, stride)
    at += heading * stride
    side = path.across(heading, side)

    angle = phase + tau * walked / wavelength
    radius = 1.45 * air.curl.sqrt() * path.ease(1.0, 13.0 - 7.0 * air.curl, walked)
    next = at + (side * angle.cos() + heading.cross(side) * angle.sin()) * radius
    last = tress.points[tress.points.size - 1]
    gap = (next - last).length()
    tress.points.push(if gap > left { last.mix(next, left / gap) } else { next })
    tress.headings.push(heading)
    left -= gap
  }

  tress
}

// The heading of the next step: bent by the air, and then turned aside by the mannequin.
fn step(growth: Growth, air: Air, at: Point, heading: Point, walked: F64, stride: F64) -> Point {
  bent = (heading + bend(growth, air, at, walked) * stride).normalize() else heading
  volume = 1.6 * air.curl * path.ease(4.0, 30.0, growth.length)
  margin = (growth.margin + volume) * path.ease(-2.0, 6.0, walked)
  (body.clear_of_body(at + bent * stride, margin) - at).normalize() else bent
}

// How much the hair's heading changes in a centimeter.
fn bend(growth: Growth, air: Air, at: Point, walked: F64) -> Point {
  lightness = 1.0 - air.gravity
  weight = 0.36 * air.gravity.pow(1.6)
  var total =
    up * -weight + growth.spread * (0.11 * path.ease(16.0, 0.0, walked) + 0.012 * lightness)
  if growth.combed_to is some(goal) {
    hold = path.ease(goal.y, goal.y + 3.0, at.y) * path.ease(5.0 + 40.0 * air.gravity, 2.0, walked)
    total = total.mix((goal - at).normalize_or_zero() * 0.5, 0.9 * hold)
  } else {
    // A bundle on top of the head is thrown back, away from the face.
    total.z -= 0.7 * weight * path.ease(2.0, 8.0, at.y) * path.ease(-11.0, -5.0, at.z)
  }

  // Hair is led to one side of the shoulders before it lands, or it would slide down the arms.
  near_shoulder = path.ease(-5.0, -12.0, at.y) * path.ease(-27.0, -19.0, at.y)
  side = fallen_side(at, growth.shoulder)
  clearing = path.ease(10.5, 3.0, (at.z + 1.0) * side)
  total += point(-0.03 * at.x, 0.0, 0.8 * side * clearing) * (weight * near_shoulder)

  if lightness > 0.0 { total += buoyancy(growth, air, at, walked) * lightness }
  total + swing(air, at) * path.ease(2.0, 20.0, walked)
}

// It's 1 in front of the shoulders and -1 behind them. That's the side of the hair's `shoulder`,
// unless it has fallen well to the other side, as hair from the forehead does.
pub fn fallen_side(at: Point, shoulder: F64) -> F64 {
  shoulder * (1.0 - 2.0 * path.ease(-5.0, -9.0, (at.z + 1.0) * shoulder))
}

// Light hair lifts away from the body and the face, and slow waves run down it.
fn buoyancy(growth: Growth, air: Air, at: Point, walked: F64) -> Point {
  wave = air.time * 0.8 - walked * 0.13
  seed = growth.seed * 0.22
  current = point(
    (wave + seed.y + seed.z).sin(),
    (wave * 0.83 + seed.x + 2.0).sin(),
    (wave * 0.71 + seed.x - seed.y).sin(),
  )

  away = body.outward(at) * point(1.3, 1.0, 0.7)
    * (0.03 + 0.1 * (1.0 - air.gravity) * path.ease(14.0, 0.0, walked))
  lift = away + point(0.0, 0.04 * (1.0 - air.gravity), -0.03 * path.ease(-2.0, 8.0, at.z))
  lift + current * (0.085 * (1.0 - air.gravity) * path.ease(2.0, 14.0, walked))
}

// Hair trails behind a turning head, and flies outward.
fn swing(air: Air, at: Point) -> Point {
  out = point(at.x, 0.0, at.z).normalize_or_zero()
  (out.cross(up) * 0.035 + out * (0.009 * air.swirl)) * (air.swirl * (0.2 + 0.8 * air.gravity))
}

// A number from -1 to 1 that's always the same for one lock and one purpose.
pub fn jitter(lock: Int, purpose: Int) -> F64 {
  ((F64(lock) * 12.9898 + F64(purpose) * 78.233).sin() * 43758.5453).floor_mod(2.0) - 1.0
}

// A lock that no step has taken. `side` is 1 if it's combed to her left, and -1 if to her right.
pub fn loose(root: Point, lock: Int, length: F64, side: F64) -> Growth {
  goal = falling_point(root, length, side)
  normal = body.skull.outward(root)
  Growth {
    start: root,
    heading: (path.across(normal, goal - root) + normal * 0.3).normalize_or_zero(),
    length,
    margin: (0.95 + root.y * 0.075 + 0.2 * jitter(lock, 0))
      * (0.4 + 0.6 * path.ease(8.0, 40.0, length)),
    seed: root + point(jitter(lock, 1), jitter(lock, 2), 0.0) * 1.5,
    shoulder: if goal.z > 2.6 { 1.0 } else { -1.0 },
    combed_to: goal,
  }
}

// Where a loose lock leaves the skull. Long hair is swept clear of the face, and short hair falls
// forward as a fringe.
fn falling_point(root: Point, length: F64, side: F64) -> Point {
  natural = root.x.atan2(root.z)
  sideways = root.x.abs() + max(root.y, 0.0) * 1.3 * path.ease(-6.0, 3.0, root.z)
  swept = side * max(sideways.atan2(root.z - 0.25 * max(root.y, 0.0)), 1.12)
  is_long = path.ease(13.0, 20.0, length)
  angle = if root.z < 0.0 { swept } else { natural + (swept - natural) * is_long }
  point(9.0 * angle.sin(), min(root.y - 4.0, -2.5), 10.5 * angle.cos())
}
