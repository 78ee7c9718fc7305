// Spends the length of a section's locks, one move at a time, until the hair runs out.
//
// A move is the smallest piece of a step that can be made alone, such as one pass of a braid.
// Lengths here are whole millimeters, while the artist cuts and grows hair in whole centimeters.
import ./style { Centimeters }

const millimeters_a_centimeter = 10

pub inline fn millimeters(length: Centimeters) -> Size { Size(length * millimeters_a_centimeter) }

// The fewest whole centimeters that have this many millimeters.
pub fn centimeters_to_cover(length: Int) -> Int { length.ceil_div(millimeters_a_centimeter) }

// What one move of a step takes from each lock.
pub data Bill { step: Size, costs: List<Size> }

// The first `made` moves were paid for, and `left` is what remains of each lock.
pub data Account { made: Size, left: List<Int>, unfinished_step: Size? }

pub spec fn total(bills: [Bill], lock: Int) -> Int { bills.sum(bill => Int(bill.costs[lock])) }

pub fn spend(lengths: [Size], bills: [Bill]) -> Account {
  require bills.all(bill => bill.costs.size == lengths.size)
  claim result.made <= bills.size and result.left.size == lengths.size

  // What a lock has spent and what it has left always add up to its length.
  claim every lock in 0..lengths.size {
    total(bills[..result.made], lock) + result.left[lock] == lengths[lock]
  }

  // No lock spends hair that it doesn't have.
  claim every left in result.left { left >= 0 }

  // The work stops only at a move that some lock is too short for, and that move's step is named.
  claim if result.made == bills.size {
    result.unfinished_step is none
  } else {
    result.unfinished_step == some(bills[result.made].step)
      and any lock in 0..lengths.size { result.left[lock] < bills[result.made].costs[lock] }
  }

  var left = lengths.map(length => Int(length))
  for made, bill in bills {
    invariant left.size == lengths.size
    invariant every lock in 0..lengths.size {
      left[lock] >= 0 and total(bills[..made], lock) + left[lock] == lengths[lock]
    }

    if not can_pay(left, bill) { return Account { made, left, unfinished_step: bill.step } }
    left = List.filled_by(left.size, lock => left[lock] - bill.costs[lock])
  }

  Account { made: bills.size, left, unfinished_step: none }
}

fn can_pay(left: [Int], bill: Bill) -> Bool {
  for lock, cost in bill.costs {
    if left[lock] < cost { return false }
  }

  true
}
