// The moves of a whole chain and their bills, before any is paid. A route pays as much of its
// estimate as its hair allows, and Grow makes estimates for longer hair.
import ../rules/ledger { Bill }
import ../rules/steps { Step }
import ../rules/weave { Weave }
import ./billing
import ./moves { Hank, Move, Plan }

// There's a bill for each move. `hank` is the hair once all of them are made.
pub data Estimate { moves: List<Move>, bills: List<Bill>, hank: Hank }

// `named` has the other hair that each step takes, and `had` is what each member starts with, in
// millimeters. That only decides the passes of a braid to the ends.
pub fn Estimate.new(locks: [Int], chain: [Step], named: [List<Hank>], had: [Size]) -> Estimate {
  billed(moves.plan(locks, numbered(locks, chain, named, had), named), had.size)
}

fn billed(take plan: Plan, member_count: Size) -> Estimate {
  Estimate { bills: billing.bills(plan.moves, member_count), moves: plan.moves, hank: plan.hank }
}

// The passes or quarter turns that a step asks for.
pub fn Estimate.wanted(self, step: Size) -> Size { @done(step, @moves.size) }

// How many of those are among the first `made` moves.
pub fn Estimate.done(self, step: Size, made: Size) -> Size {
  @moves[..made].count(move => move.step == step and move.counts)
}

// The chain with a plain Braid in place of each one to the ends, for members that start with `had`.
// One that has no hair for a pass still asks for one, so that its section stops there.
pub fn numbered(locks: [Int], chain: [Step], named: [List<Hank>], had: [Size]) -> List<Step> {
  claim result.size == chain.size
  claim every number, step in chain {
    if step is :braid_to_ends(weave, _) {
      result[number]
        == :braid(weave, max(passes_paid(locks, result[..number], weave, named, had), 1))
    } else {
      identical(result[number], step)
    }
  }

  var found = List<Step>()
  for step in chain {
    if step is :braid_to_ends(weave, _) {
      found.push(:braid(weave, max(passes_paid(locks, found, weave, named, had), 1)))
    } else {
      found.push(step)
    }
  }

  found
}

// How many passes the hair gets through of the longest braid there is, after the steps `before` it.
fn passes_paid(
  locks: [Int],
  before: [Step],
  weave: Weave,
  named: [List<Hank>],
  had: [Size],
) -> Size {
  proved require before.all(step => step is not :braid_to_ends(_, _))

  spec every_move = moves.plan(locks, before + [Step.braid(weave, steps.most_passes)], named).moves
  spec charges = billing.bills(every_move, had.size)
  spec made = ledger.spend(had, charges).made

  // Every lock can pay for those passes and all that's before them, and some lock can't pay for the
  // next move, if there is one.
  claim result == every_move[..made].count(move => move.step == before.size and move.counts)
  claim every member, length in had { ledger.total(charges[..made], member) <= length }
  claim made == charges.size
    or any member, length in had { ledger.total(charges[..made + 1], member) > length }

  longest = Step.braid(weave, steps.most_passes)
  planned = billed(moves.plan(locks, before + [longest], named), had.size)
  planned.done(before.size, ledger.spend(had, planned.bills).made)
}
