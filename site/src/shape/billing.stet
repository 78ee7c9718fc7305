// Turns moves into bills, which the ledger then pays from each lock's length.
import ../rules/ledger { Bill }
import ./moves { Move, Stretch }
import ./path

// What each move takes from each member. A lock pays for a stretch only once it has joined.
pub fn bills(moves: [Move], member_count: Size) -> List<Bill> {
  claim result.size == moves.size
  claim every i, bill in result {
    bill.step == moves[i].step and bill.costs.size == member_count
  }

  var has_joined = List.filled(member_count, false), found = List<Bill>()
  for move in moves {
    var costs = List.filled(member_count, 0.0)
    for run in move.runs {
      has_joined[run.member] = true
      costs[run.member] = path.length(run.line)
    }

    for part in move.parts {
      for member in part.first..part.first + part.count {
        has_joined[member] = true
        if part.stretch is some(stretch) { costs[member] = stretch.to - stretch.from }
      }
    }

    if move.stretch is some(stretch) {
      for member, cost in stretch_costs(stretch, member_count) {
        if has_joined[member] { costs[member] += cost }
      }
    }

    found.push(Bill { step: move.step, costs: costs.map(millimeters) })
  }

  found
}

// What some bills come to for one member.
pub inline fn owed(among: [Bill], member: Size) -> Int {
  among.sum(bill => Int(bill.costs[member]))
}

fn stretch_costs(stretch: Stretch, member_count: Size) -> List<F64> {
  length = stretch.to - stretch.from
  :woven(pass, slots) = stretch.texture else return List.filled(member_count, length)
  by_slot = List.filled_by(pass.weave.strands(), slot => pass.strand_length(slot, length))
  slots.map(slot => by_slot[slot])
}

fn millimeters(centimeters: F64) -> Size {
  Size((centimeters * 10.0).round().to_int(0, 1_000_000) else panic("a length is a small number"))
}
