// The scalp is a grid of roots, and one lock grows from each.
//
// Its columns run from the hairline to the nape, and its rows from her right ear to her left. A
// lock is known by its number, which counts along each row in turn.
import json { Json }

pub const columns = 16
pub const rows = 12
pub const lock_count = columns * rows

// `across` is negative on her right. `back` is 0 at the hairline and 100 at the nape.
pub type Across = Int where -50 <= it <= 50
pub type Back = Int where 0 <= it <= 100

// A place on the scalp that the artist has chosen.
pub data Spot { across: Across, back: Back }
pub Spot is Json

// A place that has been worked out, in the same units.
pub data Place { across: F64, back: F64 }

pub fn Spot.place(self) -> Place { Place { across: F64(@across), back: F64(@back) } }

pub fn Spot.mirrored(self) -> Spot {
  claim result.across + @across == 0 and result.back == @back

  Spot { across: -@across, back: @back }
}

pub fn Place.nearest_spot(self) -> Spot {
  Spot {
    across: @across.round().to_int_clamped(-50, 50),
    back: @back.round().to_int_clamped(0, 100),
  }
}

pub fn Place.mix(self, other: Place, share: F64) -> Place {
  Place {
    across: @across + (other.across - @across) * share,
    back: @back + (other.back - @back) * share,
  }
}

// The place at this point of the grid, where the corners of its cells have whole numbers.
pub fn grid_place(column: F64, row: F64) -> Place {
  Place { across: column * 100.0 / F64(columns) - 50.0, back: row * 100.0 / F64(rows) }
}

pub fn root(lock: Int) -> Place {
  grid_place(F64(lock % columns) + 0.5, F64(lock / columns) + 0.5)
}

// The corners of the grid's cell that a lock grows from.
pub fn cell(lock: Int) -> List<Place> {
  (column, row) = (F64(lock % columns), F64(lock / columns))
  [(0.0, 0.0), (1.0, 0.0), (1.0, 1.0), (0.0, 1.0)].map(((x, y)) => grid_place(column + x, row + y))
}

// The lock in the same place on the other side of the head.
pub fn opposite(lock: Int) -> Int {
  require 0 <= lock < lock_count
  claim 0 <= result < lock_count and result / columns == lock / columns
  claim result % columns + lock % columns == columns - 1

  lock - lock % columns + (columns - 1 - lock % columns)
}

// The locks whose cells share a side with this one's.
pub fn neighbors(lock: Int) -> List<Int> {
  along = [lock - 1, lock + 1].filter(other => other.floor_div(columns) == lock / columns)
  along + [lock - columns, lock + columns].filter(other => 0 <= other < lock_count)
}

pub fn middle(locks: [Int]) -> Place {
  require not locks.is_empty()

  count = F64(locks.size)
  Place {
    across: locks.sum(lock => root(lock).across) / count,
    back: locks.sum(lock => root(lock).back) / count,
  }
}

// Of some locks and their mirror image, just one is on her right, unless they're the same locks. If
// both have their middle on the middle line, their numbers decide. `locks` are in order.
pub fn is_on_her_right(locks: [Int]) -> Bool {
  across = middle(locks).across
  if across == 0.0 { locks < locks.map(opposite).sorted() } else { across < 0.0 }
}

// What a hairdresser would call the part of the head that these locks cover.
pub fn region_name(locks: [Int]) -> Text {
  if locks.is_empty() { return "No hair" }
  if locks.size == lock_count { return "Whole head" }
  Place { across, back } = middle(locks)
  zone = if back < 32.0 { "front" } else if back > 68.0 { "back" } else { "side" }
  if across > 8.0 { return "Left {zone}" }
  if across < -8.0 { return "Right {zone}" }
  if back < 32.0 { "Front" } else if back > 68.0 { "Back" } else { "Crown" }
}
