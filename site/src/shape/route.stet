// How far a section's hair gets through its steps. All that's drawn or listed comes from a Route.
import ../rules/ledger { Bill }
import ../rules/steps { Step }
import ../rules/style { Hair }
import ./moves { Move }

// The least and the most that any lock of a section has, or spends, in millimeters.
pub data Span { least: Int, most: Int }

// The step that the hair ran out in. It made `done` of the passes or quarter turns that it
// `wanted`, and locks of `needed` centimeters would have finished it.
pub data Stop { step: Size, done: Size, wanted: Size, needed: Int }

// `moves` has only those that were made. `lengths` and `left` are in millimeters, for each of
// `locks`. `wanted` and `spent` are for each step, and `wanted` counts the passes or quarter turns
// that it would make if the hair had no end. `unwoven` has the French braids that the hair got
// through with no room for a single pass.
pub data Route {
  locks: List<Int>,
  lengths: List<Size>,
  moves: List<Move>,
  wanted: List<Size>,
  spent: List<Span>,
  left: List<Int>,
  unwoven: List<Size>,
  stop: Stop?,
  is_tucked: Bool,
}

pub fn routes(hair: Hair) -> List<Route> {
  List.filled_by(hair.sections.size, section => route(hair, section))
}

pub fn route(hair: Hair, index: Size) -> Route {
  section = hair.sections[index]
  locks = hair.locks_of(index)
  lengths = locks.map(lock => Size(hair.locks[lock].length * 10))
  planned = moves.plan(locks, section.steps)
  bills = moves.bills(planned, locks.size)
  account = ledger.spend(lengths, bills)
  paid = bills[..account.made]
  finished = if locks.is_empty() { 0 } else { account.unfinished_step else section.steps.size }
  Route {
    wanted: List.filled_by(section.steps.size, step => counted(planned, step)),
    spent: List.filled_by(section.steps.size, step => cost(paid.filter(bill => bill.step == step))),
    unwoven: unwoven(section.steps[..finished], planned),
    stop: account.unfinished_step.map(step => stop_at(step, planned, bills, account.made)),
    is_tucked: section.is_tucked and account.unfinished_step is none,
    moves: planned[..account.made],
    left: account.left,
    locks,
    lengths,
  }
}

fn stop_at(step: Size, planned: [Move], bills: [Bill], made: Size) -> Stop {
  Stop {
    step,
    done: counted(planned[..made], step),
    wanted: counted(planned, step),
    needed: cost(bills.filter(bill => bill.step <= step)).most.ceil_div(10),
  }
}

fn unwoven(finished: [Step], planned: [Move]) -> List<Size> {
  var found = List<Size>()
  for index, step in finished {
    if step is :french_braid(_, _) and counted(planned, index) == 0 { found.push(index) }
  }

  found
}

fn counted(among: [Move], step: Size) -> Size {
  among.count(move => move.step == step and move.counts)
}

fn cost(bills: [Bill]) -> Span {
  first = bills.first() else return span([])
  span(List.filled_by(first.costs.size, member => bills.sum(bill => Int(bill.costs[member]))))
}

pub fn span(lengths: [Int]) -> Span {
  Span { least: lengths.min() else 0, most: lengths.max() else 0 }
}

pub fn Route.radius(self) -> F64 { moves.bundle_radius(@locks.size) }
