// How far a section's hair gets through its steps. All that's drawn or listed comes from a Route.
import ../rules/ledger { Bill }
import ../rules/steps { Step }
import ../rules/style { Centimeters, Hair }
import ./moves { Move }

// The least and the most that any lock of a section has, or spends, in millimeters.
pub data Span { least: Int, most: Int }

// The step that the hair ran out in. It made `done` of the passes or quarter turns that it
// `wanted`, and locks of `needed` centimeters would have finished it.
pub data Stop { step: Size, done: Size, wanted: Size, needed: Int }

// `moves` has only those that were made. `lengths` and `left` are in millimeters, for each of
// `locks`. `wanted` and `spent` are for each step, and `wanted` counts the passes or quarter turns
// that it would make if the hair had no end. `unwoven` has the French braids that the hair got
// through with no room for a single pass.
pub data Route {
  section: Size,
  locks: List<Int>,
  lengths: List<Size>,
  moves: List<Move>,
  wanted: List<Size>,
  spent: List<Span>,
  left: List<Int>,
  unwoven: List<Size>,
  stop: Stop?,
  is_tucked: Bool,
}

spec fn Route.has_finished(self, step: Size) -> Bool {
  not @locks.is_empty() and if @stop is some(stop) { step < stop.step } else { true }
}

pub fn routes(hair: Hair) -> List<Route> {
  claim result.size == hair.sections.size
  claim every section, found in result { identical(found, route(hair, section)) }

  List.filled_by(hair.sections.size, section => route(hair, section))
}

pub fn route(hair: Hair, index: Size) -> Route {
  spec chain = hair.sections[index].steps
  spec every_move = moves.plan(result.locks, chain)
  spec charges = moves.bills(every_move, result.locks.size)
  spec made = result.moves.size

  // The route starts from the section's own locks, each with its own length.
  claim result.locks == hair.locks_of(index) and result.lengths.size == result.locks.size
  claim every member, lock in result.locks {
    result.lengths[member] == hair.locks[lock].length * 10
  }

  // The moves that are drawn are the first of the plan, and each lock has paid for just those.
  claim made <= every_move.size and identical(result.moves, every_move[..made])
  claim result.left.size == result.locks.size
  claim every member, left in result.left {
    left >= 0 and ledger.total(charges[..made], member) + left == result.lengths[member]
  }

  // It stops only at a move that some lock is too short for, and names that move's step.
  claim (result.stop is none) == (made == every_move.size)
  claim if result.stop is some(stop) {
    stop.step == every_move[made].step
      and stop.step < chain.size
      and any member in 0..result.left.size { result.left[member] < charges[made].costs[member] }
  }

  // No step after the one that's named is begun, and no step before it has a move left undone.
  claim if result.stop is some(stop) {
    result.moves.all(move => move.step <= stop.step)
      and every_move[made..].all(move => move.step >= stop.step)
  }

  // No step is dropped in silence.
  claim if result.stop is none and not result.locks.is_empty() {
    every step in 0..chain.size { result.moves.any(move => move.step == step) }
  }

  // A step that's finished has all the passes that it's listed with, and one that ran out has
  // those that its stop says were done.
  claim every step in 0..chain.size {
    spec in_hair = result.moves.count(move => move.step == step and move.counts)
    if result.has_finished(step) { result.wanted[step] == in_hair }
      and if result.stop is some(stop) and stop.step == step {
        stop.done == in_hair and stop.wanted == result.wanted[step]
      }
  }

  // The warnings are for just the finished French braids that have no pass.
  claim every step in 0..chain.size {
    result.unwoven.has(step)
      == (result.has_finished(step)
        and chain[step] is :french_braid(_, _)
        and result.wanted[step] == 0)
  }

  // After a stop, the ends hang free.
  claim result.is_tucked == (hair.sections[index].is_tucked and result.stop is none)

  section = hair.sections[index]
  locks = hair.locks_of(index)
  lengths = locks.map(lock => Size(hair.locks[lock].length * 10))
  planned = moves.plan(locks, section.steps)
  bills = moves.bills(planned, locks.size)
  account = ledger.spend(lengths, bills)
  paid = bills[..account.made]
  finished = if locks.is_empty() { 0 } else { account.unfinished_step else section.steps.size }
  Route {
    section: index,
    wanted: List.filled_by(section.steps.size, step => counted(planned, step)),
    spent: List.filled_by(section.steps.size, step => cost(paid.filter(bill => bill.step == step))),
    unwoven: unwoven(section.steps[..finished], planned),
    stop: account.unfinished_step.map(step => stop_at(step, planned, bills, account.made)),
    is_tucked: section.is_tucked and account.unfinished_step is none,
    moves: planned[..account.made],
    left: account.left,
    locks,
    lengths,
  }
}

fn stop_at(step: Size, planned: [Move], bills: [Bill], made: Size) -> Stop {
  Stop {
    step,
    done: counted(planned[..made], step),
    wanted: counted(planned, step),
    needed: cost(bills.filter(bill => bill.step <= step)).most.ceil_div(10),
  }
}

fn unwoven(finished: [Step], planned: [Move]) -> List<Size> {
  claim every index: Size {
    result.has(index)
      == (index < finished.size
        and finished[index] is :french_braid(_, _)
        and counted(planned, index) == 0)
  }

  var found = List<Size>()
  for index, step in finished {
    if step is :french_braid(_, _) and counted(planned, index) == 0 { found.push(index) }
  }

  found
}

fn counted(among: [Move], step: Size) -> Size {
  among.count(move => move.step == step and move.counts)
}

fn cost(bills: [Bill]) -> Span {
  first = bills.first() else return span([])
  span(List.filled_by(first.costs.size, member => bills.sum(bill => Int(bill.costs[member]))))
}

pub fn span(lengths: [Int]) -> Span {
  Span { least: lengths.min() else 0, most: lengths.max() else 0 }
}

pub fn Route.radius(self) -> F64 { moves.bundle_radius(@locks.size) }

// Growing evens a section up to its longest lock at least, so that no lock is cut.
pub fn Route.grown_length(self, stop: Stop) -> Centimeters? {
  claim if result is some(grown) {
    grown >= stop.needed and @lengths.all(length => length <= grown * 10)
  }

  Centimeters.of(max(stop.needed, (@lengths.max() else 0).ceil_div(10)))
}

// So a change to one section's steps can't reach another's route.
pub proof fn depends_on_its_own_section(a: Hair, b: Hair, index: Size) {
  require index < a.sections.size and index < b.sections.size
  require a.locks == b.locks and a.sections[index] == b.sections[index]

  claim if route(a, index) returns one {
    if route(b, index) returns other { identical(one, other) }
  }
}
