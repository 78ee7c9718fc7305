import math { pi }
import ../rules/scalp { Spot }
import ../rules/style { Centimeters, Chain, Hair, Percent, Section }
import ../rules/weave { Weave }

// A section of the first few locks of each row, so that bundles of many sizes are tried.
fn routed(width: u8, length: Centimeters, section: Section) -> Route {
  var hair = Hair(length)
  locks = hair.locks_of(0).filter(lock => lock % scalp.columns <= width % scalp.columns)
  _ = hair.add_section(locks, section)
  route.route(hair, 1)
}

// Joins all of a lock's parts, as they're handed to the painter, into one line from root to tip.
fn joined(pose: Pose, member: Size) -> List<Point> {
  lock = pose.locks[member]
  slices = if lock.run.is_empty() { [] } else { pose.slices[lock.first_slice..] }
  in_bundle = slices.flat_map(slice => slice.strands[slice.strand_of(member)].points)
  lock.run + in_bundle + lock.end.points()
}

// The strand of a lock that gives out goes on without it.
fn measured(pose: Pose, member: Size) -> F64 {
  path.length(joined(pose, member)) + min(past_the_bundle(pose.locks[member].end), 0.0)
}

fn past_the_bundle(end: End) -> F64 {
  if end is :spent(early) { -early } else { path.length(end.points()) }
}

test "every lock keeps its length" (
  width: u8,
  length: Centimeters,
  section: Section,
  gravity: Percent,
  curl: Percent,
) {
  found = routed(width, length, section)
  pose = Pose(found, Air { gravity: F64(gravity) / 100.0, curl: F64(curl) / 100.0, swirl: 1.0 })
  expect pose.locks.map(lock => lock.number) == found.locks
  for member, lock in pose.locks {
    expect measured(pose, member).is_near(F64(length), 0.001)
    start = lock.run.first() else lock.end.points()[0]
    expect (start - body.on_scalp(scalp.root(lock.number))).length() < 0.001
  }
}

// The drawing cuts the corner where one step turns into the next. It also bends braids that the
// ledger measured straight, which takes from a strand on the outside and gives to one on the
// inside.
test "the ends are about as long as the ledger says" (
  width: u8,
  length: Centimeters,
  section: Section,
  gravity: Percent,
) {
  found = routed(width, length, section)
  drawn =
    Pose(found, Air { gravity: F64(gravity) / 100.0 }).locks.map(lock => past_the_bundle(lock.end))
  listed = found.left.map(left => F64(left) / 10.0)
  count = F64(drawn.size)
  allowance = 0.001 + F64(section.steps.size) + 0.1 * (F64(length) - listed.sum() / count)
  expect (drawn.sum() / count).is_near(listed.sum() / count, allowance)
  for member, left in listed {
    expect drawn[member].is_near(left, allowance + pi * found.radius())
  }
}

test "a lock that's used up by a bent braid isn't stretched to reach its end" {
  weave = Weave { left: [:over, :over], right: [:under] }
  section = Section { steps: [:pin(Spot { across: 0, back: 10 }, 0), :braid(weave, 17)] }
  var spent_locks = 0
  for length in 60..=75 {
    pose = Pose(routed(7, length, section), Air { gravity: 0.0, swirl: 1.0 })
    spent_locks += pose.locks.count(lock => lock.end is :spent(_))
    for member in 0..pose.locks.size { expect measured(pose, member).is_near(F64(length), 0.001) }
  }

  expect spent_locks > 0
}
