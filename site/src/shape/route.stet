// How far a section's hair gets through its steps. All that's drawn or listed comes from a Route.
import ../rules/joins { Joint }
import ../rules/ledger { Bill }
import ../rules/steps { Step }
import ../rules/style { Hair }
import ./billing
import ./estimate { Estimate }
import ./moves { Hank, Move }
import ./shortfalls { Shortfall }
import ./span { Span }

part independence

// The step that the hair ran out in. It made `done` of the passes or quarter turns that it
// `wanted`. At fault are the sections that are `short`, and any that a Join names which had
// `stopped_earlier`.
pub data Stop {
  step: Size,
  done: Size,
  wanted: Size,
  short: List<Shortfall>,
  stopped_earlier: List<Size>,
}

// `members` has the section's own `locks`, and then the members of each route that's `named`,
// whether or not its Join is done. `lengths` and `left` are in millimeters, for each of those.
//
// `moves` has only those that were made. `named`, `wanted` and `spent` are for each step, and
// `wanted` counts the passes or quarter turns that it asks for, whether or not they're made. A
// braid to the ends asks for as many as it has hair for, and one at least. `unwoven` has the French
// braids that the hair got through with no room for a single pass.
pub data Route {
  section: Size,
  locks: List<Int>,
  named: List<List<Route>>,
  members: List<Int>,
  lengths: List<Size>,
  moves: List<Move>,
  hank: Hank,
  wanted: List<Size>,
  spent: List<Span>,
  left: List<Int>,
  unwoven: List<Size>,
  stop: Stop?,
  is_tucked: Bool,
}

pub fn Route.has_finished(self, step: Size) -> Bool {
  not @locks.is_empty() and if @stop is some(stop) { step < stop.step } else { true }
}

pub fn routes(hair: Hair) -> List<Route> {
  claim result.size == hair.sections.size
  claim every section, found in result { identical(found, route(hair, section)) }

  List.filled_by(hair.sections.size, section => route(hair, section))
}

// The route is its section's, made after the routes of just the sections that its steps take, and
// so are those.
spec fn is_route(found: Route, hair: Hair) -> Bool {
  follows_its_named(found, hair) and every others in found.named {
    every other in others { is_route(other, hair) }
  }
}

spec fn follows_its_named(found: Route, hair: Hair) -> Bool {
  found.section < hair.sections.size
    and found.named.size == hair.sections[found.section].steps.size
    and route_after(hair, found.section, found.named) returns _
    and identical(found, route_after(hair, found.section, found.named))
    and every number, step in hair.sections[found.section].steps {
      taken(hair, found.section, step) returns _
        and are_of(found.named[number], taken(hair, found.section, step))
    }
}

spec fn are_of(others: [Route], sections: [Size]) -> Bool {
  others.size == sections.size and every i, other in others { other.section == sections[i] }
}

// Each section that a Join names is routed first. This ends, since Hair has no circles.
pub fn route(hair: Hair, index: Size) -> Route {
  claim result.section == index and is_route(result, hair)
  claim result.left.size == result.members.size

  steps = hair.sections[index].steps
  var named = List<List<Route>>()
  for number, step in steps {
    invariant named.size == number and every i, others in named {
      taken(hair, index, steps[i]) returns _ and are_of(others, taken(hair, index, steps[i]))
    }

    invariant every others in named {
      every other in others {
        is_route(other, hair) and other.left.size == other.members.size
      }
    }

    named.push(routes_of(hair, taken(hair, index, step)))
  }

  proof has_one_for_each(named)
  route_after(hair, index, named)
}

fn routes_of(hair: Hair, sections: [Size]) -> List<Route> {
  claim are_of(result, sections)
  claim every found in result {
    is_route(found, hair) and found.left.size == found.members.size
  }

  var found = List<Route>()
  for section in sections { found.push(route(hair, section)) }
  found
}

// The sections whose hair a step takes. One with no locks adds nothing, and takes nothing.
fn taken(hair: Hair, index: Size, step: Step) -> List<Size> {
  claim every other in result { step.named().has(other) }
  claim every other: Size {
    result.has(other)
      == (step.named().has(other) and has_locks(hair, other) and has_locks(hair, index))
  }

  all = List.filled_by(style.most_sections, other => Size(other))
  all.filter(other => step.named().has(other) and has_locks(hair, other) and has_locks(hair, index))
}

fn has_locks(hair: Hair, index: Size) -> Bool { hair.locks.any(lock => lock.section == index) }

// Routes a section, given the routes of those that each of its steps takes.
fn route_after(hair: Hair, index: Size, take named: List<List<Route>>) -> Route {
  spec chain = hair.sections[index].steps
  spec start = unspent(hair, result.locks, result.named)
  spec by_hand = estimate.numbered(result.locks, chain, hanks(result.named), start)
  spec every_move = moves.plan(result.locks, by_hand, hanks(result.named)).moves
  spec charges = billing.bills(every_move, start.size)
  spec made = result.moves.size

  // The route starts from the section's own locks and those that it names, each with its own
  // length.
  claim result.section == index and identical(result.named, old named)
  claim result.locks == hair.locks_of(index)
    and result.members == result.locks + members_of(result.named)
  claim result.lengths.size == result.members.size
  claim every member, lock in result.members {
    result.lengths[member] == hair.locks[lock].length * 10
  }

  // The moves that are drawn are the first of the plan, and each lock has paid for just those.
  claim made <= every_move.size and identical(result.moves, every_move[..made])
  claim result.left.size == start.size
  claim every member in 0..result.locks.size { start[member] == result.lengths[member] }
  claim every i, left in result.named.flat_map(others => others.flat_map(other => other.left)) {
    start[result.locks.size + i] == left
  }

  claim every member, left in result.left {
    left >= 0 and ledger.total(charges[..made], member) + left == start[member]
  }

  // It stops only at a move that some lock is too short for, or at a Join that names a section
  // that stopped, and names that move's step.
  claim (result.stop is none) == (made == every_move.size)
  claim if result.stop is some(stop) {
    stop.step == every_move[made].step
      and stop.step < chain.size
      and (has_stop(result.named[stop.step])
        or any member in 0..result.left.size { result.left[member] < charges[made].costs[member] })
  }

  // Hair that stopped is never taken.
  claim result.moves.all(move => not has_stop(result.named[move.step]))

  // No step after the one that's named is begun, and no step before it has a move left undone.
  claim if result.stop is some(stop) {
    result.moves.all(move => move.step <= stop.step)
      and every_move[made..].all(move => move.step >= stop.step)
  }

  // No step is dropped in silence.
  claim if result.stop is none and not result.locks.is_empty() {
    every step in 0..chain.size { result.moves.any(move => move.step == step) }
  }

  // A step that's finished has all the passes that it's listed with, and one that ran out has
  // those that its stop says were done.
  claim every step in 0..chain.size {
    spec in_hair = result.moves.count(move => move.step == step and move.counts)
    if result.has_finished(step) { result.wanted[step] == in_hair }
      and if result.stop is some(stop) and stop.step == step {
        stop.done == in_hair and stop.wanted == result.wanted[step]
      }
  }

  // The warnings are for just the finished French braids that have no pass.
  claim every step in 0..chain.size {
    result.unwoven.has(step)
      == (result.has_finished(step)
        and chain[step] is :french_braid(_, _)
        and result.wanted[step] == 0)
  }

  // After a stop, the ends hang free.
  claim result.is_tucked == (hair.sections[index].is_tucked and result.stop is none)

  section = hair.sections[index]
  locks = hair.locks_of(index)
  members = locks + members_of(named)
  had = unspent(hair, locks, named)
  planned = Estimate(locks, section.steps, hanks(named), had)

  // The work stops where the hair runs out, or else at a Join that names a section that stopped.
  unblocked = planned.moves.find_where(move => has_stop(named[move.step])) else planned.moves.size
  account = ledger.spend(had, planned.bills[..unblocked])
  paid = planned.bills[..account.made]
  blocked = planned.moves.get(unblocked)?.step
  unfinished = account.unfinished_step else blocked
  finished = if locks.is_empty() { 0 } else { unfinished else section.steps.size }
  stop = unfinished.map(step => {
    // If a named section has stopped, its own stop speaks for all of its hair.
    excused = named[step].flat_map(other => if other.stop is none { [] } else { other.members })
    due = planned.bills.filter(bill => bill.step <= step)
    Stop {
      step,
      done: planned.done(step, account.made),
      wanted: planned.wanted(step),
      short: shortfalls.find(hair, members, had, due, excused),
      stopped_earlier: named[step].filter_map(other => other.stop.map(_ => other.section)),
    }
  })

  // All of a finished step's moves were made.
  prove every step in 0..finished { planned.wanted(step) == planned.done(step, account.made) } by {
    has_none_later(planned, account.made, step)
  }

  Route {
    section: index,
    lengths: members.map(lock => ledger.millimeters(hair.locks[lock].length)),
    wanted: List.filled_by(section.steps.size, step => planned.wanted(step)),
    spent: List.filled_by(section.steps.size, step => {
      cost(paid.filter(bill => bill.step == step), locks.size + members_of(named[..step + 1]).size)
    }),
    unwoven: unwoven(section.steps[..finished], planned),
    is_tucked: section.is_tucked and stop is none,
    moves: planned.moves[..account.made],
    hank: planned.hank,
    left: account.left,
    stop,
    locks,
    named,
    members,
  }
}

fn has_stop(among: [Route]) -> Bool { among.any(other => other.stop is not none) }

fn members_of(named: [List<Route>]) -> List<Int> {
  named.flat_map(others => others.flat_map(other => other.members))
}

fn hanks(named: [List<Route>]) -> List<List<Hank>> {
  named.map(others => others.map(other => other.hank))
}

// What each member has to spend. A named section has paid for its own steps already.
fn unspent(hair: Hair, locks: [Int], named: [List<Route>]) -> List<Size> {
  left = named.flat_map(others => others.flat_map(other => other.left))
  locks.map(lock => ledger.millimeters(hair.locks[lock].length)) + left.map(length => Size(length))
}

proof fn has_one_for_each(named: [List<Route>]) {
  require every others in named {
    every other in others { other.left.size == other.members.size }
  }

  claim named.flat_map(others => others.flat_map(other => other.left)).size
    == named.flat_map(others => others.flat_map(other => other.members)).size

  prove every others in named {
    others.flat_map(other => other.left).size == others.flat_map(other => other.members).size
  } by {
    has_one_each(others)
  }

  if named.size > 0 { has_one_for_each(named[..named.size - 1]) }
}

proof fn has_one_each(others: [Route]) {
  require every other in others { other.left.size == other.members.size }
  claim others.flat_map(other => other.left).size == others.flat_map(other => other.members).size

  if others.size > 0 { has_one_each(others[..others.size - 1]) }
}

fn unwoven(finished: [Step], planned: Estimate) -> List<Size> {
  claim every index: Size {
    result.has(index)
      == (index < finished.size
        and finished[index] is :french_braid(_, _)
        and planned.wanted(index) == 0)
  }

  var found = List<Size>()
  for index, step in finished {
    if step is :french_braid(_, _) and planned.wanted(index) == 0 { found.push(index) }
  }

  found
}

proof fn has_none_later(planned: Estimate, made: Size, step: Size) {
  require made <= planned.moves.size and moves.are_in_order(planned.moves)
  require made == planned.moves.size or step < planned.moves[made].step
  claim planned.wanted(step) == planned.done(step, made)
}

// What the first `count` members pay.
fn cost(bills: [Bill], count: Size) -> Span {
  Span.of(List.filled_by(count, member => billing.owed(bills, member)))
}

// The routes that each finished step has taken.
fn Route.joined(self) -> [List<Route>] { @named[..@stop?.step else @named.size] }

// How many of the members the section ends up with. They come before those that it never took.
pub fn Route.held(self) -> Size { @locks.size + members_of(@joined()).size }

// Whether a step works on the hair of other sections too.
pub fn Route.shares(self, step: Size) -> Bool {
  @named[..step + 1].any(others => not others.is_empty())
}

pub fn Route.radius(self) -> F64 { moves.bundle_radius(@held()) }

pub fn Route.own_lengths(self) -> [Size] { @lengths[..@locks.size] }

// The Join that has taken a section's hair, if one has.
pub fn joined_at(all: [Route], section: Size) -> Joint? {
  for found in all {
    for step, others in found.joined() {
      if others.any(other => other.section == section) {
        return Joint { section: found.section, step }
      }
    }
  }

  none
}
