// Where every lock of a section is, in the air as it is now.
//
// A gathered lock goes over the scalp by its run, through one strand of each slice, and out into
// its free end. That end gets whatever length the rest has left, so the lock's length never
// changes.
import math { pi, tau }
import ../rules/scalp
import ./body
import ./drape { Air, Growth, Tress, jitter }
import ./moves { Fastener, Stretch }
import ./path { Point }
import ./route { Route }
import ./spine { Frame, Spine }
import ./strands

// `level` is from the weave: of two strands that cross, the higher is nearer the braid's face.
pub data Strand {
  points: List<Point>,
  half_widths: List<F64>,
  level: Int = 0,
  is_crossing: Bool = false,
}

// A short piece of the bundle, such as one pass of a braid. Its strands have a point for each of
// its frames. `slots` has the strand that each member is in, and is empty if there's only one.
pub data Slice { frames: List<Frame>, strands: List<Strand>, slots: List<Int> = [] }

// The ledger measures a braid as if it were straight. Round a bend, a lock that only just had
// enough may give out a little `early`, among the other locks of its strand.
pub type End = loose(Tress, margin: F64) | tail(Tress) | tucked(Tress) | spent(early: F64)

// A lock that was never gathered has no run, and is all end.
pub data Lock { number: Int, run: List<Point>, first_slice: Size, end: End }

pub type Ornament = band(Frame, radius: F64) | pin(Frame, radius: F64)

pub data Pose { locks: List<Lock>, slices: List<Slice>, ornaments: List<Ornament> }

pub fn End.points(self) -> List<Point> {
  match self {
    :loose(tress, _) | :tail(tress) | :tucked(tress) => tress.points
    :spent(_) => []
  }
}

pub fn Slice.middle(self) -> Frame { @frames[@frames.size / 2] }

pub fn Slice.is_woven(self) -> Bool { @strands.size > 1 }

pub fn Slice.strand_of(self, member: Size) -> Int {
  if @slots.is_empty() { 0 } else { @slots[member] }
}

pub fn Pose.new(route: Route, air: Air) -> Pose {
  var pose = Pose { locks: [], slices: [], ornaments: [] }
  var runs = List.filled(route.locks.size, (List<Point>(), Size(0)))
  if not route.moves.is_empty() {
    line = Spine(route, air)
    stretches = route.moves.filter_map(move => move.stretch)
    for move in route.moves {
      for run in move.runs { runs[run.member] = (run.line, pose.slices.size) }
      if move.stretch is some(stretch) {
        pose.slices.append(slices(stretch, stretches, line, route.radius()))
      }

      if move.fastener is some(fastener) {
        pose.ornaments.push(ornament(fastener, line, route.radius()))
      }
    }

    // A braid is tied off where it ends, unless that's tucked away.
    if stretches.last() is some(last) and last.texture is :woven(_, _) and not route.is_tucked {
      pose.ornaments.push(ornament(:band(last.to), line, route.radius() * 0.8))
    }
  }

  lengths = pose.slices.map(slice => slice.strands.map(strand => path.length(strand.points)))
  side = parted_side(route.locks)
  for member, (run, first_slice) in runs {
    number = route.locks[member]
    var left = F64(route.lengths[member]) / 10.0 - path.length(run)
    end = if run.is_empty() {
      loose_end(number, left, side, air)
    } else {
      for i in first_slice..pose.slices.size {
        left -= lengths[i][pose.slices[i].strand_of(member)]
      }

      gathered_end(route, member, left, pose.slices[pose.slices.size - 1], air)
    }

    pose.locks.push(Lock { number, run, first_slice, end })
  }

  pose
}

// Loose hair falls away from its parting, so a section on one side is all combed to that side.
fn parted_side(locks: [Int]) -> F64? {
  if locks.is_empty() { return none }
  across = scalp.middle(locks).across
  if across.abs() > 6.0 { across.sign() } else { none }
}

fn loose_end(number: Int, length: F64, side: F64?, air: Air) -> End {
  root = body.on_scalp(scalp.root(number))
  own_side = root.x.sign()
  is_on_top = root.z > -3.0 and root.y > 3.0 and root.x.abs() < 4.5
  growth = drape.loose(root, number, length, if is_on_top { side else own_side } else { own_side })
  :loose(drape.grow(growth, air), growth.margin)
}

// The locks leave the bundle evenly spread over its end, like the seeds of a sunflower.
fn gathered_end(route: Route, member: Size, length: F64, last: Slice, air: Air) -> End {
  if length < 0.001 { return :spent(-length) }
  frame = last.frames[last.frames.size - 1]
  angle = F64(member) * 2.399_963
  from_middle = ((F64(member * 37 % 101) + 0.5) / 101.0).sqrt()
  out = (frame.right() * angle.cos() + frame.normal * angle.sin()) * from_middle
  radius = route.radius()
  if route.is_tucked {
    return :tucked(wound(frame, radius * 0.55 * (0.6 + 0.4 * from_middle), angle, length))
  }

  start = frame.at + out * (radius * 0.35)
  growth = Growth {
    start,
    heading: (frame.heading + out * 0.3).normalize_or_zero(),
    length,
    margin: 0.9 + radius * (1.0 + out.dot(body.outward(start))),
    seed: frame.at + out * 5.0 + path.up * jitter(member, 3),
    shoulder: if frame.at.y > -8.0 {
      spine.shoulder_for(frame.at)
    } else {
      (frame.at.z + 1.0).sign()
    },
    spread: out * (radius / 2.0),
  }

  :tail(drape.grow(growth, air))
}

// A tucked end is wound round and round inside the end of its bundle.
fn wound(frame: Frame, radius: F64, start: F64, length: F64) -> Tress {
  turns = length / (6.0 * radius)
  circle = path.trace((turns * 6.0).ceil().to_int_clamped(1, 100_000), share => {
    angle = start + tau * share * (turns * 6.0).ceil() / 6.0
    frame.at + (frame.right() * angle.cos() + frame.normal * angle.sin()) * radius
  })

  points = path.slice(circle, 0.0, length)
  Tress { headings: points.map(_ => frame.heading), points }
}

fn ornament(fastener: Fastener, line: Spine, radius: F64) -> Ornament {
  match fastener {
    :band(distance) => :band(line.frame(distance), radius * 0.85)
    :pin(distance) => :pin(line.frame(distance), radius)
  }
}

fn slices(stretch: Stretch, all: [Stretch], line: Spine, radius: F64) -> List<Slice> {
  if stretch.texture is :woven(pass, slots) {
    is_last = not all.any(next => next.from == stretch.to and next.continues_a_braid())
    return [woven_slice(stretch, pass, slots, is_last, line)]
  }

  count = ((stretch.to - stretch.from) / 2.0).ceil().to_int_clamped(1, 1000)
  List.filled_by(count, i => {
    shares = path.trace(3, share => (F64(i) + share) / F64(count))
    frames = shares.map(share => line.frame(stretch.distance(share)))
    half_widths = shares.map(share => radius * girth(stretch, share))
    Slice { strands: [Strand { points: frames.map(frame => frame.at), half_widths }], frames }
  })
}

fn girth(stretch: Stretch, share: F64) -> F64 {
  if stretch.texture is :bubble {
    0.75 + min(0.09 * (stretch.to - stretch.from), 0.95) * (pi * share).sin().abs().pow(0.7)
  } else {
    0.75 + 0.25 * path.ease(1.0, 4.0, stretch.distance(share))
  }
}

// The strands are pinched together where the braid ends.
fn woven_slice(
  stretch: Stretch,
  pass: strands.Pass,
  slots: [Int],
  is_last: Bool,
  line: Spine,
) -> Slice {
  shares = path.trace(6, share => share)
  frames = shares.map(share => line.frame(stretch.distance(share)))
  pinches = shares.map(share => if is_last { path.ease(2.0, 0.0, share) } else { 1.0 })
  woven = List.filled_by(pass.weave.strands(), slot => {
    course = pass.course(slot)
    Strand {
      points: List.filled_by(shares.size, i => {
        offset = pass.offset(course, shares[i]) * pinches[i]
        frames[i].at + frames[i].right() * offset.x + frames[i].normal * offset.z
      }),
      half_widths: List.filled_by(
        shares.size,
        i => pass.half_width(course, shares[i]) * pinches[i],
      ),
      level: pass.weave.track(pass.number, slot).level,
      is_crossing: course.from != course.to,
    }
  })

  Slice { frames, strands: woven, slots }
}
