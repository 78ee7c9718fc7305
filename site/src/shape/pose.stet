// Where every lock of a section is, and of those that it has joined, in the air as it is now.
//
// A gathered lock goes over the scalp by its run, through one strand of each slice that holds it,
// and out into its free end. That end gets whatever length the rest has left, counting the way
// across from each part to the next, so the lock's length never changes.
import math { tau }
import ../rules/scalp
import ./body
import ./branches { branches }
import ./bundle { Slice }
import ./drape { Air, Growth, Tress, jitter }
import ./moves { Fastener, Stretch }
import ./passage { Entry, Passage }
import ./path { Point }
import ./route { Route }
import ./spine { Frame, Spine }

// A lock that only just had enough by the ledger may give out a little `early`, among the other
// locks of its strand. passage.stet limits how early.
pub type End = loose(Tress, margin: F64) | tail(Tress) | tucked(Tress) | spent(early: F64)

// A lock that was never gathered has no run, and is all end.
pub data Lock { number: Int, run: List<Point>, first_slice: Size, end: End }

pub type Ornament = band(Frame, radius: F64) | pin(Frame, radius: F64) | knot(Frame, radius: F64)

pub data Pose { locks: List<Lock> = [], slices: List<Slice> = [], ornaments: List<Ornament> = [] }

pub fn End.points(self) -> List<Point> {
  match self {
    :loose(tress, _) | :tail(tress) | :tucked(tress) => tress.points
    :spent(_) => []
  }
}

pub fn Pose.new(route: Route, air: Air) -> Pose {
  var pose = Pose {}
  var entries = List.filled(route.held(), Entry {})
  for branch in branches(route) {
    line = Spine(branch, air)
    stretches = branch.moves.filter_map(move => move.stretch)
    for move in branch.moves {
      for run in move.runs {
        entries[branch.first + run.member] = Entry { run: copy run.line, slice: pose.slices.size }
      }

      if move.stretch is some(stretch) {
        pose.slices.append(bundle.slices(stretch, stretches, line, branch))
      }

      if move.fastener is some(fastener) {
        pose.ornaments.push(ornament(fastener, line, branch.radius()))
      }
    }

    if not branch.ends_at_a_join
        and finishing(route, stretches[stretches.size - 1], line) is some(last) {
      pose.ornaments.push(last)
    }
  }

  passages = passage.fit(route, entries, edit pose.slices)
  pose.locks = locks(route, entries, passages, pose.slices, air)
  pose
}

// Tucked ends make a knot. Otherwise, a braid is tied off where it ends.
fn finishing(route: Route, last: Stretch, line: Spine) -> Ornament? {
  if route.is_tucked { return :knot(line.frame(last.to), knot_radius(route)) }
  if last.texture is :woven(_, _) {
    ornament(:band(last.to), line, route.radius() * 0.8)
  } else {
    none
  }
}

fn locks(
  route: Route,
  entries: [Entry],
  passages: [Passage?],
  slices: [Slice],
  air: Air,
) -> List<Lock> {
  side = parted_side(route.locks)
  List.filled_by(entries.size, member => {
    (number, entry) = (route.members[member], entries[member])
    whole = F64(route.lengths[member]) / 10.0
    end = if passages[member] is some(way) {
      gathered_end(route, member, way.exit, whole - way.length, slices[slices.size - 1], air)
    } else {
      loose_end(number, whole, side, air)
    }

    Lock { number, run: entry.run, first_slice: entry.slice, end }
  })
}

// Loose hair falls away from its parting, so a section on one side is all combed to that side.
fn parted_side(locks: [Int]) -> F64? {
  if locks.is_empty() { return none }
  across = scalp.middle(locks).across
  if across.abs() > 6.0 { across.sign() } else { none }
}

fn loose_end(number: Int, length: F64, side: F64?, air: Air) -> End {
  root = body.on_scalp(scalp.root(number))
  own_side = root.x.sign()
  is_on_top = root.z > -3.0 and root.y > 3.0 and root.x.abs() < 4.5
  growth = drape.loose(root, number, length, if is_on_top { side else own_side } else { own_side })
  :loose(drape.grow(growth, air), growth.margin)
}

// The locks leave the bundle evenly spread over its end, like the seeds of a sunflower. This one
// has `length` left at `exit`, where its strand ends.
fn gathered_end(
  route: Route,
  member: Size,
  exit: Point,
  length: F64,
  last: Slice,
  air: Air,
) -> End {
  if length < 0.001 { return :spent(-length) }
  frame = last.frames[last.frames.size - 1]
  angle = F64(member) * 2.399_963
  from_middle = ((F64(member * 37 % 101) + 0.5) / 101.0).sqrt()
  out = (frame.right() * angle.cos() + frame.normal * angle.sin()) * from_middle
  radius = route.radius()
  if route.is_tucked {
    return :tucked(
      wound(exit, frame, knot_radius(route) * (0.5 + 0.4 * from_middle), angle, length)
    )
  }

  // A lock that's nearly used up gets only part of the way to its place.
  across = frame.at + out * (radius * 0.35) - exit
  gap = min(across.length(), length / 2.0)
  start = exit + across.normalize_or_zero() * gap
  growth = Growth {
    start,
    heading: (frame.heading + out * 0.3).normalize_or_zero(),
    length: length - gap,
    margin: 0.9 + radius * (1.0 + out.dot(body.outward(start))),
    seed: frame.at + out * 5.0 + path.up * jitter(member, 3),
    shoulder: if frame.at.y > -8.0 {
      spine.shoulder_for(frame.at)
    } else {
      (frame.at.z + 1.0).sign()
    },
    spread: out * (radius / 2.0),
  }

  :tail(drape.grow(growth, air))
}

// The more hair is tucked in, the larger a knot it makes.
fn knot_radius(route: Route) -> F64 {
  average = F64(route.left[..route.held()].sum()) / F64(10 * route.held())
  max((0.14 * route.radius().powi(2) * average).cbrt(), 0.6 * route.radius())
}

// A tucked end is wound round and round, inside the knot at the end of its bundle.
fn wound(exit: Point, frame: Frame, radius: F64, start: F64, length: F64) -> Tress {
  turns = length / (6.0 * radius)
  circle = path.trace((turns * 6.0).ceil().to_int_clamped(1, 100_000), share => {
    angle = start + tau * share * (turns * 6.0).ceil() / 6.0
    frame.at + (frame.right() * angle.cos() + frame.normal * angle.sin()) * radius
  })

  points = path.slice([exit] + circle, 0.0, length)
  Tress { headings: points.map(_ => frame.heading), points }
}

fn ornament(fastener: Fastener, line: Spine, radius: F64) -> Ornament {
  match fastener {
    :band(distance) => :band(line.frame(distance), radius * 0.85)
    :pin(distance) => :pin(line.frame(distance), radius)
  }
}
