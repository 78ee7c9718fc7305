// Turns a section's steps into moves, each with its shape, as if hair had no end.
//
// Gathered hair follows one line, its spine. Two marks advance along it: `laid` is how much of it
// is fixed to the head, and `reach` is how much has been worked in any way. A braid adds to the
// reach and hangs free, so a coil or a pin that comes next lays down the braid itself, and takes
// more hair only once it has passed the braid's end. A Join starts a new spine at its band.
//
// Some choices favor one side: which lock goes in which strand, how a loop bows, and how a coil on
// the middle line winds. A section on her right makes each the other way, so that it matches its
// mirror image. Its weaves aren't mirrored, so opposite locks take the same course through a braid.
import math { tau }
import ../rules/scalp { Place }
import ../rules/steps { Passes, Quarters, Step }
import ../rules/weave { Weave }
import ./body
import ./path { Point }
import ./strands { Pass }

// The way that one lock takes over the scalp, from its root to the spine. `member` is the lock's
// position among the section's own, which are followed by those that it joins, in the order taken.
pub data Run { member: Size, line: List<Point> }

// A piece of the spine that's fixed to the head. With slack, only its ends are, and its loop bows
// the other way if its section is on her right.
pub data Leg { line: List<Point>, slack: F64 = 0.0, is_on_her_right: Bool = false }

// In a woven stretch, `slots` has the slot that each member starts the pass in.
pub type Texture = smooth | bubble | woven(pass: Pass, slots: List<Int>)

// What the hair looks like between two distances along the spine.
pub data Stretch { from: F64, to: F64, texture: Texture }

// The distance along the spine that's this share of the way through.
pub fn Stretch.distance(self, share: F64) -> F64 { @from + (@to - @from) * share }

pub fn Stretch.continues_a_braid(self) -> Bool { @texture is :woven(pass, _) and pass.number > 0 }

pub type Fastener = band(distance: F64) | pin(distance: F64)

// Some of the hair that a Join takes: `count` members, from `first` on. If it's gathered already,
// it has a last leg of its own spine, which ends at the ring.
pub data Part { first: Size, count: Size, leg: Leg? = none, stretch: Stretch? = none }

// A move `counts` if it's one of the passes or quarter turns that its step asked for. A Join is one
// move, and the only kind that has `parts`, of which the section's own hair is the first.
pub data Move {
  step: Size,
  counts: Bool = false,
  runs: List<Run> = [],
  parts: List<Part> = [],
  leg: Leg? = none,
  stretch: Stretch? = none,
  fastener: Fastener? = none,
}

// The spine stands this far off the scalp where it's banded.
const stem = 1.6

pub fn bundle_radius(lock_count: Size) -> F64 { 0.45 + 0.135 * F64(lock_count).sqrt() }

// A section's hair and all that's joined to it, as its steps leave it. It's loose if it has no
// anchor.
pub type Hank {
  roots: List<Place> = [],
  is_on_her_right: Bool = false,
  anchor: Place? = none,
  lift: F64 = 0.0,
  laid: F64 = 0.0,
  reach: F64 = 0.0,
}

pub data Plan { moves: List<Move>, hank: Hank }

// `hank` is the hair as the `moves` so far leave it. `home` is the middle of the section.
type Planner { hank: Hank, home: Place, radius: F64, moves: List<Move> = [], step: Size = 0 }
  claim are_in_order(@moves) and @moves.all(move => move.step <= @step)
  claim every earlier in 0..@step { @moves.any(move => move.step == earlier) }

// The planner is still at this step, and has made a move for it.
spec fn Planner.has_begun(self, step: Size) -> Bool {
  @step == step and @moves.size > 0 and @moves[@moves.size - 1].step == step
}

pub spec fn are_in_order(moves: [Move]) -> Bool {
  every later in 0..moves.size {
    every earlier in 0..later { moves[earlier].step <= moves[later].step }
  }
}

// The moves go through the chain in order, and leave no step out. `named` has the other hair that
// each step takes. The chain has no braid to the ends, since estimate.stet has made each a plain
// one.
pub fn plan(locks: [Int], chain: [Step], named: [List<Hank>]) -> Plan {
  proved require chain.all(step => step is not :braid_to_ends(_, _))
  claim are_in_order(result.moves) and result.moves.all(move => move.step < chain.size)
  claim if locks.is_empty() {
    result.moves.is_empty()
  } else {
    every step in 0..chain.size { result.moves.any(move => move.step == step) }
  }

  if locks.is_empty() { return Plan { moves: [], hank: Hank {} } }
  var planner = Planner {
    hank: Hank { roots: locks.map(scalp.root), is_on_her_right: scalp.is_on_her_right(locks) },
    home: scalp.middle(locks),
    radius: bundle_radius(locks.size),
  }

  for number, step in chain {
    planner.step = number
    match step {
      :gather(spot) => planner.gather(spot.place())
      :braid(weave, passes) => planner.braid(weave, passes)
      :braid_to_ends(_, _) => never
      :french_braid(weave, spot) => planner.french_braid(weave, spot.place())
      :coil(quarters) => planner.coil(quarters)
      :pin(spot, slack) => planner.pin(spot.place(), F64(slack))
      :tie(drop) => planner.tie(F64(drop))
      :join(spot, _) => planner.join(spot.place(), named[number])
    }
  }

  Plan { hank: planner.hank, moves: planner.moves }
}

// A step that needs a bundle gathers loose hair in the middle of its section.
fn Planner.bundle(edit self) -> Place {
  if @hank.anchor is none { @gather(copy @home) }
  @hank.anchor else panic("gathered hair has an anchor")
}

fn Planner.gather(edit self, place: Place) {
  claim @has_begun(old @step)

  var runs = List<Run>(), line = List<Point>()
  if @hank.anchor is some(anchor) {
    line = scalp_line(anchor, @hank.lift, place, @radius)
  } else {
    @hank.lift = 0.5
    line = [body.on_scalp(place, @hank.lift)]
    for member, root in @hank.roots {
      runs.push(Run { member, line: comb(root, place, @hank.lift) })
    }
  }

  @hank.lift = if runs.is_empty() { @radius + stem } else { @hank.lift + stem }
  @hank.anchor = place
  line.push(body.on_scalp(place, @hank.lift))
  move = @lay(Leg { line })
  @moves.push(Move { ..move, runs, fastener: :band(@hank.laid - 0.4 * stem) })
}

fn Planner.braid(edit self, weave: Weave, passes: Passes) {
  claim @has_begun(old @step)

  _ = @bundle()
  var slots = @first_slots(weave)
  for number in 0..passes {
    pass = Pass { weave, number, radius: @radius }
    stretch = @extend(@hank.reach + pass.pitch(), :woven(pass, copy slots))
    @moves.push(Move { step: @step, counts: true, stretch })
    slots = slots.map(slot => weave.track(number, slot).to)
  }
}

// Loose hair is braided from the far end of its section. Gathered hair is braided from where it is.
fn Planner.french_braid(edit self, weave: Weave, end: Place) {
  claim @has_begun(old @step)

  lift = 0.5 + 0.55 * @radius
  is_loose = @hank.anchor is none
  start = @hank.anchor else @far_end(end)
  line = scalp_line(start, if is_loose { 0.5 } else { @hank.lift }, end, lift)
  total = path.length(line)
  already_worked = min(@hank.reach - @hank.laid, total)
  pitch = Pass { weave, number: 0, radius: @radius }.pitch()
  passes = ((total - already_worked) / pitch).round().to_int_clamped(0, 1000)
  if passes == 0 { return @gather(end) }
  if already_worked > 0.0 {
    @moves.push(@lay(Leg { line: path.slice(line, 0.0, already_worked) }))
  }

  joins = if is_loose { @joining_passes(start, end, passes) } else { [] }
  opening = if is_loose { max(0.7 * F64(passes), 1.0) } else { 1.0 }
  each_pass = (total - already_worked) / F64(passes)
  var slots = @first_slots(weave)
  for number in 0..passes {
    from = already_worked + each_pass * F64(number)
    piece = path.slice(line, from, from + each_pass)
    pass = Pass { weave: copy weave, number, radius: @radius, opening }
    move = @lay(Leg { line: piece }, :woven(pass, copy slots))
    var runs = List<Run>()
    for member, joining in joins {
      if joining != number { continue }
      place = start.mix(end, F64(number) / F64(passes))
      runs.push(Run { member, line: comb(@hank.roots[member], place, 0.5) + [piece[0]] })
    }

    @moves.push(Move { ..move, counts: true, runs })
    slots = slots.map(slot => weave.track(number, slot).to)
  }

  @hank.anchor = end
  @hank.lift = lift
}

// The edge of the section that's opposite `end`, in line with its middle. If `end` is the middle,
// that's the front edge.
fn Planner.far_end(self, end: Place) -> Place {
  is_in_middle = (end.across - @home.across).hypot(end.back - @home.back) < 0.1
  toward = if is_in_middle { Place { ..end, back: end.back - 1.0 } } else { @home }
  share = @hank.roots.map(root => share_along(end, toward, root)).max() else 1.0
  end.mix(toward, share).nearest_spot().place()
}

// The pass in which each member joins a French braid. The locks at its start join the first.
fn Planner.joining_passes(self, start: Place, end: Place, passes: Int) -> List<Int> {
  shares = @hank.roots.map(root => share_along(start, end, root))
  first = shares.min() else 0.0
  shares.map(share => ((share - first) * 1.15 * F64(passes)).to_int_clamped(0, passes - 1))
}

// A coil starts with its widest turn, and climbs inward to make a dome.
fn Planner.coil(edit self, quarters: Quarters) {
  claim @has_begun(old @step)

  place = @bundle()
  turns = F64(quarters) / 4.0
  base = body.on_scalp(place, @hank.lift)
  axis = body.skull.outward(base)
  side = path.across(axis, path.up)
  is_reversed = if place.across == 0.0 { @hank.is_on_her_right } else { place.across < 0.0 }
  other_side = axis.cross(side) * (if is_reversed { -1.0 } else { 1.0 })
  for quarter in 0..quarters {
    line = path.trace(8, share => {
      turn = (F64(quarter) + share) / 4.0
      done = turn / turns
      width = @radius * (1.05 + 0.42 * turns) * path.ease(0.0, 0.25, turn) * (1.0 - done.powi(3))
      round = side * (tau * turn).cos() + other_side * (tau * turn).sin()
      base + round * width + axis * (@coil_height(turns) * done.powi(2))
    })

    @moves.push(Move { ..@lay(Leg { line }), counts: true })
  }

  @hank.lift += @coil_height(turns)
}

fn Planner.coil_height(self, turns: F64) -> F64 { @radius * 0.8 * turns }

fn Planner.pin(edit self, place: Place, slack: F64) {
  claim @has_begun(old @step)

  lift = 0.5 + 0.8 * @radius
  from = @bundle()
  line = scalp_line(from, @hank.lift, place, lift)
  move = @lay(Leg { line, slack, is_on_her_right: @hank.is_on_her_right })
  @moves.push(Move { ..move, fastener: :pin(@hank.laid) })
  @hank.anchor = place
  @hank.lift = lift
}

fn Planner.tie(edit self, drop: F64) {
  claim @has_begun(old @step)

  _ = @bundle()
  stretch = @extend(@hank.reach + drop, :bubble)
  @moves.push(Move { step: @step, stretch, fastener: :band(@hank.reach) })
}

fn Planner.join(edit self, place: Place, others: [Hank]) {
  claim @has_begun(old @step)

  // All the parts come down to the foot of the band, as loose hair does at a gather.
  lift = 0.5
  var roots = List<Place>(), parts = List<Part>(), runs = List<Run>()
  for hank in [@hank] + others {
    parts.push(hank.carried(roots.size, place, lift))
    for root in hank.roots {
      if hank.anchor is none {
        runs.push(Run { member: roots.size, line: comb(root, place, lift) })
      }

      roots.push(root)
    }
  }

  // A bundle of several sections belongs to neither side.
  is_on_her_right = @hank.is_on_her_right and others.is_empty()
  @radius = bundle_radius(roots.size)
  @hank = Hank { roots, is_on_her_right, anchor: place, lift: lift + stem }
  move = @lay(Leg { line: [body.on_scalp(place, lift), body.on_scalp(place, @hank.lift)] })
  @moves.push(Move { ..move, runs, parts, fastener: :band(@hank.laid - 0.4 * stem) })
}

// Worked hair that's longer than the way becomes slack, so that all of it comes before the band.
fn Hank.carried(self, first: Size, place: Place, lift: F64) -> Part {
  part = Part { first, count: @roots.size }
  line = scalp_line(@anchor else return part, @lift, place, lift)
  to = @laid + path.length(line)
  Part {
    ..part,
    leg: Leg { line, slack: max(@reach - to, 0.0), is_on_her_right: @is_on_her_right },
    stretch: if to > @reach + 0.001 {
      Stretch { from: @reach, to, texture: :smooth }
    } else {
      none
    },
  }
}

// Fixes the next piece of the spine to the head.
fn Planner.lay(edit self, leg: Leg, texture: Texture = :smooth) -> Move {
  @hank.laid += path.length(leg.line) + leg.slack
  Move { step: @step, leg, stretch: @extend(@hank.laid, texture) }
}

// Works the hair as far as `to`, unless it has been worked that far already.
fn Planner.extend(edit self, to: F64, texture: Texture) -> Stretch? {
  if to <= @hank.reach + 0.001 { return none }
  Stretch { from: replace(edit @hank.reach, to), to, texture }
}

// The locks are dealt into strands like cards, a row at a time. On her right, each row is dealt
// from its other end.
fn Planner.first_slots(self, weave: Weave) -> List<Int> {
  var turns = List.filled_by(@hank.roots.size, member => Int(member))
  if @hank.is_on_her_right {
    turns.sort_by(member => (@hank.roots[member].back, -@hank.roots[member].across))
  }

  turns.map(turn => turn % weave.strands())
}

// How far along the way from `from` to `to` a place lies, where `to` is 1.
fn share_along(from: Place, to: Place, place: Place) -> F64 {
  (across, back) = (to.across - from.across, to.back - from.back)
  squared = across * across + back * back
  if squared < 0.01 { return 1.0 }
  ((place.across - from.across) * across + (place.back - from.back) * back) / squared
}

// Lines between places are straight on the scalp's grid, so they never cross the face or an ear.
fn scalp_line(from: Place, from_lift: F64, to: Place, to_lift: F64) -> List<Point> {
  path.trace(
    24,
    share => body.on_scalp(from.mix(to, share), from_lift + (to_lift - from_lift) * share),
  )
}

// A lock that has further to go rides higher, over those that it passes.
fn comb(root: Place, to: Place, end_lift: F64) -> List<Point> {
  distance = (body.on_scalp(to) - body.on_scalp(root)).length()
  path.trace((3.0 + distance * 0.7).to_int_clamped(3, 20), share => {
    rise = 0.07 * distance * (2.0 * path.ease(-0.3, 0.3, share) - 1.0)
    lift = rise * (1.0 - share.powi(4)) + end_lift * share
    body.on_scalp(root.mix(to, share), lift)
  })
}
