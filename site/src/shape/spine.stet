// The line that a branch of gathered hair follows, as it lies in the air now.
import math { pi, tau }
import ./body
import ./branches { Branch }
import ./drape { Air, Growth }
import ./moves { Leg }
import ./path { Point, point, up }

// `normal` comes out of the face of a braid.
pub data Frame { at: Point, heading: Point, normal: Point }

pub type Spine { frames: List<Frame> }

// The frames are this far apart.
const spacing = 0.5

pub fn Spine.new(branch: Branch, air: Air) -> Spine {
  radius = branch.radius()
  var line = List<Point>(), reach = 0.0
  for move in branch.moves {
    if move.leg is some(leg) { line.append(slackened(leg, radius, air)) }
    if move.stretch is some(stretch) { reach = stretch.to }
  }

  shoulder = if branch.ends_at_a_join {
    shoulder_under(line)
  } else {
    shoulder_for(line[line.size - 1])
  }

  // A little more is added than is needed, so that the last frame has a heading.
  line.append(free_end(line, reach - path.length(line) + 2.0, radius, air))
  var frames = frames_along(path.evenly_spaced(line, spacing), shoulder)
  for start in braid_starts(branch) { untwist_start(edit frames, start) }
  Spine { frames }
}

// The distances at which smooth hair becomes a braid.
fn braid_starts(branch: Branch) -> List<F64> {
  var starts = List<F64>(), was_woven = true
  for move in branch.moves {
    stretch = move.stretch else continue
    is_woven = stretch.texture is :woven(_, _)
    if is_woven and not was_woven { starts.push(stretch.from) }
    was_woven = is_woven
  }

  starts
}

pub fn Spine.frame(self, distance: F64) -> Frame {
  index = (distance / spacing).to_int_clamped(0, @frames.size - 2)
  share = distance / spacing - F64(index)
  (a, b) = (@frames[index], @frames[index + 1])
  heading = a.heading.mix(b.heading, share).normalize() else a.heading
  Frame {
    at: a.at.mix(b.at, share),
    heading,
    normal: path.across(heading, a.normal.mix(b.normal, share)),
  }
}

// To the right, for someone who faces the braid as it runs down.
pub fn Frame.right(self) -> Point { @normal.cross(@heading) }

fn free_end(laid: [Point], length: F64, radius: F64, air: Air) -> List<Point> {
  start = laid[laid.size - 1]
  heading = (start - laid[max(laid.size - 3, 0)]).normalize() else body.outward(start)
  growth = Growth {
    start,
    heading,
    length: max(length, 2.0),
    margin: radius + 0.9,
    seed: start,
    shoulder: shoulder_for(start),
  }

  drape.grow(growth, Air { ..air, curl: 0.0 }).points
}

// A bundle that starts near an ear comes forward over the shoulder.
pub fn shoulder_for(start: Point) -> F64 {
  if start.z > -5.5 and start.x.abs() > 6.0 { 1.0 } else { -1.0 }
}

// A branch with no free end lies on the side of her that its lowest loop is on.
fn shoulder_under(line: [Point]) -> F64 {
  lowest = line.min_by(at => at.y) else panic("a branch has a leg")
  if lowest.z > body.cape.middle.z { 1.0 } else { -1.0 }
}

// A leg with slack bellies out between its ends, just far enough to use the slack up.
fn slackened(leg: Leg, radius: F64, air: Air) -> List<Point> {
  if leg.slack == 0.0 { return leg.line }
  wanted = path.length(leg.line) + leg.slack
  sagged = of_length(wanted, depth => bellied(leg, depth, radius, air))

  // No depth is right if the loop slips round the head just there, so it stands out to use the
  // rest.
  of_length(wanted, lift => {
    List.filled_by(sagged.size, i => {
      sagged[i] + body.outward(sagged[i]) * (lift * (pi * F64(i) / F64(sagged.size - 1)).sin())
    })
  })
}

// Bends a line as far as it can go without being longer than `wanted`.
fn of_length(wanted: F64, bent_by: fn(F64) -> List<Point>) -> List<Point> {
  var low = 0.0, high = wanted
  for _ in 0..14 {
    amount = (low + high) / 2.0
    if path.length(bent_by(amount)) < wanted { low = amount } else { high = amount }
  }

  bent_by(low)
}

fn bellied(leg: Leg, depth: F64, radius: F64, air: Air) -> List<Point> {
  line = leg.line
  (first, last) = (line[0], line[line.size - 1])
  out = body.outward(line[line.size / 2])
  drift = (1.0 - air.gravity) * 0.25 * (air.time * 0.7 + first.x).sin()
  sag = (out * (1.25 - air.gravity) + up * (drift - 1.3 * air.gravity.powi(2))).normalize() else out

  // The two sides bow apart, or a loop that came back to its start would lie on itself.
  sideways = out.cross(up) * (if leg.is_on_her_right { -2.0 } else { 2.0 })
  apart = path.across(sag, first - last + sideways) * min(0.25 * depth, 2.0 * radius)
  loop_line = List.filled_by(line.size, i => {
    share = F64(i) / F64(line.size - 1)
    belly = (pi * share).sin()
    moved = line[i] + sag * (depth * belly) + apart * (tau * share).sin()
    body.clear_of_body(moved, min(radius + 0.5, 0.4 + depth * belly))
  })

  around_body(loop_line, radius + 0.5)
}

// Two points that are clear of the mannequin may be on opposite sides of it. This halves each long
// gap a few times, and moves the new points clear too.
fn around_body(take line: List<Point>, margin: F64) -> List<Point> {
  var way = line
  for _ in 0..5 {
    for i in reverse 1..way.size {
      if (way[i] - way[i - 1]).length() < 2.0 { continue }
      way.insert(i, body.clear_of_body(way[i - 1].mix(way[i], 0.5), margin))
    }
  }

  way
}

// Each normal is carried on from the last, and rolled a little to face away from the mannequin. A
// bend can carry it right over, where a braid's overs would show as unders, so one that's face down
// near the head is turned back at once. Further out, that would make a floating braid twitch.
fn frames_along(points: [Point], shoulder: F64) -> List<Frame> {
  var frames = List<Frame>(), normal = body.outward(points[0]) + up * 0.3
  for i, at in points {
    ahead = points[min(i + 2, points.size - 1)] - points[max(i - 2, 0)]
    heading = ahead.normalize() else up
    away = facing(at, shoulder)
    face_down =
      max(-path.across(heading, normal).dot(away), 0.0) * path.ease(22.0, 16.0, at.length())
    normal = path.across(heading, normal + away * (0.25 + 4.0 * face_down))
    frames.push(Frame { at, heading, normal })
  }

  frames
}

// A braid that starts at a bend would be turned over in its first pass. This moves that twist back
// into the smooth hair before it, where it can't be seen.
fn untwist_start(edit frames: [Frame], start: F64) {
  first = (start / spacing).to_int_clamped(0, frames.size - 1)
  for i in reverse first..min(first + 4, frames.size - 1) {
    frames[i].normal = path.across(frames[i].heading, frames[i + 1].normal)
  }
}

// Below the head, a braid lies flat against the chest or the back.
fn facing(at: Point, shoulder: F64) -> Point {
  side = drape.fallen_side(at, shoulder)
  body.outward(at).mix(point(0.0, 0.0, side), path.ease(-3.0, -12.0, at.y))
}
