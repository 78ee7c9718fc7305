import math { pi }
import random
import ../helpers/random_styles { random_joins, random_mirrored, random_step }
import ../helpers/styles { Columns, add_steps, alone, join_at_nape, look, strip }
import ../picture/portrait
import ../rules/scalp { Spot }
import ../rules/steps { Step }
import ../rules/style { Centimeters, Chain, Hair, Percent, Section }
import ../rules/weave { Pattern, Weave }

fn routed(columns: Columns, length: Centimeters, section: Section) -> Route {
  route.route(strip(columns, length, section), 1)
}

// All of a lock's parts from root to tip, as they're handed to the painter.
fn parts(pose: Pose, member: Size) -> List<List<Point>> {
  lock = pose.locks[member]
  slices = if lock.run.is_empty() { [] } else { pose.slices[lock.first_slice..] }
  in_bundle = slices
    .filter(slice => slice.holds(member))
    .map(slice => slice.strands[slice.strand_of(member)].points)
  ([lock.run] + in_bundle + [lock.end.points()]).filter(part => not part.is_empty())
}

fn joined(pose: Pose, member: Size) -> List<Point> { parts(pose, member).flat_map(part => part) }

// The distance from the end of each part to the start of the next.
fn jumps(pose: Pose, member: Size) -> List<F64> {
  all = parts(pose, member)
  List.filled_by(all.size - 1, i => (all[i + 1][0] - all[i][all[i].size - 1]).length())
}

// The strand of a lock that gives out goes on without it.
fn measured(pose: Pose, member: Size) -> F64 {
  path.length(joined(pose, member)) + min(past_the_bundle(pose.locks[member].end), 0.0)
}

fn past_the_bundle(end: End) -> F64 {
  if end is :spent(early) { -early } else { path.length(end.points()) }
}

test "every lock keeps its length" (
  columns: Columns,
  length: Centimeters,
  section: Section,
  gravity: Percent,
  curl: Percent,
) {
  found = routed(columns, length, section)
  pose = Pose(found, Air { gravity: F64(gravity) / 100.0, curl: F64(curl) / 100.0, swirl: 1.0 })
  expect pose.locks.map(lock => lock.number) == found.locks
  for member, lock in pose.locks {
    expect measured(pose, member).is_near(F64(length), 0.001)
    start = lock.run.first() else lock.end.points()[0]
    expect (start - body.on_scalp(scalp.root(lock.number))).length() < 0.001
  }
}

// The drawing cuts the corner where one step turns into the next. It also bends braids that the
// ledger measured straight, which takes from a strand on the outside and gives to one on the
// inside. The ledger doesn't charge for jumps, so they're counted with the ends here.
test "the ends are about as long as the ledger says" (
  columns: Columns,
  length: Centimeters,
  section: Section,
  gravity: Percent,
) {
  found = routed(columns, length, section)
  pose = Pose(found, Air { gravity: F64(gravity) / 100.0 })
  drawn = List.filled_by(pose.locks.size, member => {
    past_the_bundle(pose.locks[member].end) + jumps(pose, member).sum()
  })

  listed = found.left.map(left => F64(left) / 10.0)
  count = F64(drawn.size)
  allowance = 0.001 + F64(section.steps.size) + 0.1 * (F64(length) - listed.sum() / count)
  expect (drawn.sum() / count).is_near(listed.sum() / count, allowance)
  for member, left in listed {
    expect drawn[member].is_near(left, allowance + pi * found.radius())
  }
}

test "a lock that's used up by a bent braid isn't stretched to reach its end" {
  weave = Weave { left: [:over, :over], right: [:under] }
  section = Section { steps: [:pin(Spot { across: 0, back: 10 }, 0), :braid(weave, 17)] }
  var spent_locks = 0
  for length in 60..=75 {
    pose = Pose(routed(8, length, section), Air { gravity: 0.0, swirl: 1.0 })
    spent_locks += pose.locks.count(lock => lock.end is :spent(_))
    for member in 0..pose.locks.size { expect measured(pose, member).is_near(F64(length), 0.001) }
  }

  expect spent_locks > 0
}

fn expect_within_limits(found: Route, air: Air) {
  pose = Pose(found, air)
  for member, lock in pose.locks {
    length = F64(found.lengths[member]) / 10.0
    line = path.length(joined(pose, member))
    expect length - 0.001 < line < length + 3.001
    expect line < length + 0.001 or lock.end is :spent(_)

    // No jump is as long as the bundle is wide.
    gaps = jumps(pose, member)
    expect gaps.all(gap => gap < 1.25 * found.radius())
    if lock.end is :tail(tress) {
      expect path.length(tress.points) + gaps[gaps.size - 1]
        > F64(found.left[member]) / 10.0 - 10.001
    }
  }
}

test "no lock gives out more than 3 cm early, and no end is 10 cm shorter than listed" (
  columns: Columns,
  section: Section,
  gravity: Percent,
) {
  set_time_limit(120s)
  air = Air { gravity: F64(gravity) / 100.0, swirl: 1.0 }
  long = routed(columns, style.longest, section)
  expect_within_limits(long, air)

  // With all the spare hair cut off, the lock that has furthest to go only just gets there.
  shortest = max(style.longest - (long.left.min() else 0) / 10, style.shortest)
  expect_within_limits(routed(columns, shortest, section), air)
}

// At its full width, this braid goes on for 13 cm after the first lock has given out.
test "a wide braid that's coiled twice is pulled tight, so that its locks reach the end" {
  section = Section {
    steps: [
      :braid(Pattern.fishtail.weave(), 41),
      :coil(9),
      :coil(6),
      :pin(Spot { across: -14, back: 53 }, 0),
      :pin(Spot { across: -48, back: 14 }, 0),
    ],
  }

  for length in 130..=150 by 4 {
    expect_within_limits(routed(14, length, section), Air { gravity: 0.0 })
  }
}

test "a braid that has hair to spare isn't pulled tight" {
  section = Section {
    steps: [:gather(Spot { across: 0, back: 95 }), :braid(Pattern.classic.weave(), 12)],
  }

  found = routed(16, 100, section)
  [left, _, right] = Pose(found, Air {}).slices[6].strands else panic("this has three strands")

  // Three strands take up 2.7 times the bundle's radius, and these are the middles of the outer
  // two.
  expect (right.points[0] - left.points[0]).length().is_near(1.8 * found.radius(), 0.001)
}

test "each lock stays in its own strand from one pass of a braid to the next" (
  columns: Columns,
  weave: Weave,
  ring: Spot,
) {
  steps = each<Chain>([:braid(weave, 9), :pin(ring, 0)], [:french_braid(weave, ring)])
  pose = Pose(routed(columns, style.longest, Section { steps }), Air {})
  for member, lock in pose.locks {
    passes = pose.slices[lock.first_slice..].filter(slice => slice.is_woven())
    strands = passes.map(pass => pass.strands[pass.strand_of(member)].points)
    for i in 1..strands.size {
      expect (strands[i][0] - strands[i - 1][strands[i - 1].size - 1]).length() < 0.001
    }
  }
}

test "on a head of mixed lengths, each lock is posed once, at its own length" (
  brushed: List<u8>,
  lengths: (Centimeters, Centimeters),
  sections: (Section, Section),
) {
  set_time_limit(120s)

  // The front half is cut to another length, and then locks are brushed across the parting.
  var hair = Hair(lengths.0)
  hair.set_section(0, alone(sections.0))
  _ = hair.add_section(hair.locks_of(0)[..96].map(lock => lock), alone(sections.1))
  hair.set_length(1, lengths.1)
  hair.brush([0], 0)
  hair.brush(brushed.map(lock => Int(lock)), 1)

  var posed = List<Int>()
  for found in route.routes(hair) {
    pose = Pose(found, Air {})
    expect_within_limits(found, Air {})
    for member, lock in pose.locks {
      expect measured(pose, member).is_near(F64(hair.locks[lock.number].length), 0.001)
      posed.push(lock.number)
    }
  }

  expect posed.sorted() == List.filled_by(scalp.lock_count, lock => Int(lock))
}

// Three sections of scattered locks, with any steps but a Join. A seed always gives the same hair.
fn unjoined(seed: u64) -> Hair {
  var rng = random.new(seed), hair = Hair(5 + rng.below(146))
  for section in 1..=2 {
    steps = List.filled_by(rng.below(6), _ => random_step(edit rng))
    locks = List.filled_by(rng.below(120), _ => Int(rng.below(scalp.lock_count)))
    expect hair.add_section(locks, Section { steps, is_tucked: rng.below(2) == 0 })
    if rng.below(2) == 0 { hair.set_length(section, 5 + rng.below(146)) }
  }

  hair
}

// Sums over a hundred styles, for the sections that are on her right or for all the others.
fn totals(is_on_her_right: Bool) -> (Int, Int, F64) {
  var figures = 0, stops = 0, shape = 0.0
  for seed in 0..100 {
    for found in route.routes(unjoined(u64(seed))) {
      is_right = not found.locks.is_empty() and scalp.is_on_her_right(found.locks)
      if is_right != is_on_her_right { continue }
      figures += found.left.sum()
        + found.wanted.sum()
        + found.spent.sum(it => it.least + 2 * it.most)
      if found.stop is some(stop) {
        stops += 1 + stop.step + 10 * stop.done + 100 * stop.short[0].needed
      }

      pose = Pose(found, Air { gravity: 0.8, curl: 0.3 })
      for member in 0..pose.locks.size {
        shape += joined(pose, member).sum(at => at.x + 2.0 * at.y + 3.0 * at.z)
      }
    }
  }

  (figures, stops, shape)
}

// The totals were taken when such sections were first made to match their mirror images.
test "sections on her right keep their figures, stops and hair" {
  set_time_limit(120s)
  (figures, stops, shape) = totals(true)
  expect (figures, stops) == (5_713_123, 194_745) and shape.is_near(-30_337_534.077, 0.1)
}

// These were taken from the page as it was before it had Joins.
test "other sections without a Join have the figures, the stops and the hair that they always had" {
  set_time_limit(120s)
  (figures, stops, shape) = totals(false)
  expect (figures, stops) == (6_412_133, 208_528) and shape.is_near(-37_840_374.337, 0.1)
}

fn expect_whole_locks(hair: Hair, air: Air) {
  routes = route.routes(hair)
  var posed = List<Int>()
  for section, pose in portrait.poses(routes, air) {
    if not pose.locks.is_empty() { expect_within_limits(routes[section], air) }
    for member, lock in pose.locks {
      expect measured(pose, member).is_near(F64(hair.locks[lock.number].length), 0.001)
      expect (joined(pose, member)[0] - body.on_scalp(scalp.root(lock.number))).length() < 0.001
      posed.push(lock.number)
    }
  }

  expect posed.sorted() == List.filled_by(scalp.lock_count, lock => Int(lock))
}

test "however sections are joined, each lock is posed once, from its root and at its length" (
  seed: u64,
  gravity: Percent,
) {
  set_time_limit(240s)
  var hair = random_joins(seed)
  air = Air { gravity: F64(gravity) / 100.0, curl: 0.3, swirl: 1.0 }
  expect_whole_locks(hair, air)

  // With the spare hair cut off, some lock of each section only just gets to the end.
  routes = route.routes(hair)
  for section in 0..hair.sections.size {
    used = routes.flat_map(found => {
      List.filled_by(found.members.size, member => {
        is_own = hair.locks[found.members[member]].section == section
        if is_own { found.lengths[member] - found.left[member] } else { 0 }
      })
    })

    hair.set_length(section, max((used.max() else 0).ceil_div(10), style.shortest))
  }

  expect_whole_locks(hair, air)
}

test "two hanging braids loop back up to their Join, and one ponytail falls from there" {
  var hair = look("Boxer Braids")
  for section in 0..2 { hair.set_length(section, 100) }
  add_steps(edit hair, 0, [join_at_nape([1])])
  pose = Pose(route.route(hair, 0), Air {})
  ring = body.on_scalp(Spot { across: 0, back: 90 }.place())
  for section in 0..2 {
    passes = pose.slices.filter(slice => slice.is_woven() and slice.section == section)
    expect passes.size == 13 + 12 and passes.any(pass => pass.middle().at.y < ring.y - 6.0)
    expect (passes[24].frames[6].at - ring).length() < 1.0
  }

  expect pose.locks.size == 192
  expect pose.locks.all(
    lock => lock.end is :tail(tress) and (tress.points[0] - ring).length() < 3.5
  )
}

test "eight sections of eight steps, each joined to the next, keep every lock whole" {
  set_time_limit(120s)
  var hair = Hair(150)
  for section in 1..8 {
    expect hair.add_section(List.filled_by(24, i => 24 * section + i), Section {})
  }

  between = each<Step>(:braid(Pattern.rope.weave(), 1), :tie(2), join_at_nape([]))
  for section in 0..8 {
    add_steps(edit hair, section, [
      between,
      join_at_nape(if section < 7 { [section + 1] } else { [] }),
    ])
    for _ in 0..3 { add_steps(edit hair, section, [between, join_at_nape([])]) }
  }

  expect route.route(hair, 3).held() == 120
  expect_whole_locks(hair, Air { gravity: each(1.0, 0.0) })
}

fn is_mirrored(one: Point, other: Point) -> Bool {
  (one - path.point(-other.x, other.y, other.z)).length() < 0.001
}

test "at full gravity, mirrored sections' bundles are mirror images, and their braids aren't" (
  seed: u64,
) {
  set_time_limit(120s)
  [_, one, other] = portrait.poses(route.routes(random_mirrored(seed)), Air {})
    else panic("there are three sections")
  expect one.slices.size == other.slices.size
  for i, slice in one.slices {
    image = other.slices[i]
    for j, frame in slice.frames {
      expect is_mirrored(frame.at, image.frames[j].at)
        and is_mirrored(frame.normal, image.frames[j].normal)
    }

    expect slice.strands.map(strand => strand.level) == image.strands.map(strand => strand.level)
  }
}
