// Where the letters go on the sheet's key, which is a small chart of the scalp.
import ../picture/camera { Dot }
import ../rules/scalp { lock_count }
import ../rules/style { Hair }
import ./chart_layout

// `at` is the letter's middle, and `size` is its font's. Both are in the chart's units.
pub data Letter { section: Size, at: Dot, size: F64 }

const full_size = 16.0

// Each patch has a letter. Those that would touch are made smaller, until they don't.
pub fn letters(hair: Hair) -> List<Letter> {
  partings = chart_layout.partings(hair)
  placed = patches(hair).map(patch => (hair.locks[patch[0]].section, position(patch, partings)))
  placed.map(((section, at)) => {
    var size = full_size
    for (_, other) in placed {
      if other != at {
        size = min(size, max((other.x - at.x).abs(), (other.y - at.y).abs()))
      }
    }

    Letter { section, at, size }
  })
}

// A patch is locks of one section that touch along a side.
fn patches(hair: Hair) -> List<List<Int>> {
  var found = List<List<Int>>(), is_taken = List.filled(lock_count, false)
  for first in 0..lock_count {
    var patch = List<Int>(), waiting: List<Int> = [first]
    while waiting.pop() is some(lock) {
      if is_taken[lock] or hair.locks[lock].section != hair.locks[first].section { continue }
      is_taken[lock] = true
      patch.push(lock)
      waiting.append(scalp.neighbors(lock))
    }

    if not patch.is_empty() { found.push(patch) }
  }

  found
}

// The patch's middle, if that's clear of the partings. Otherwise it's the nearest root that's
// clear, or the clearest. Roots are far enough apart that no letter gets too small.
fn position(patch: [Int], partings: [(Dot, Dot)]) -> Dot {
  middle = chart_layout.label_position(patch) else panic("a patch has a lock")
  if crowding(middle, partings) == 0.0 { return middle }
  points = patch.map(lock => chart_layout.roots[lock])
  points.min_by(at => (crowding(at, partings), (at - middle).length())) else middle
}

// How far a parting comes into the room that a letter needs.
fn crowding(at: Dot, partings: [(Dot, Dot)]) -> F64 {
  nearest = partings.map(((from, to)) => chart_layout.distance(at, from, to)).min() else return 0.0
  max(0.6 * full_size - nearest, 0.0)
}
