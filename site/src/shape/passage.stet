// Measures each lock's way from its root to the end of its bundle, as the bundle is drawn.
//
// The ledger measures a braid as if it were straight, and leaves out the way into and out of its
// strands. A drawn braid can take more than that, most of all if it's wide and sharply bent.
import ./bundle { Slice }
import ./path { Point }
import ./route { Route }

// A lock's way may be this much longer than the lock, and this much longer than it was charged.
const most_past_the_tip = 3.0
const most_past_the_charge = 10.0

// How a lock reaches the bundle, and the slice that it enters there.
pub data Entry { run: List<Point> = [], slice: Size = 0 }

// `exit` is where the lock's last strand ends.
pub data Passage { length: F64, exit: Point }

// A lock that was never gathered has none.
pub fn measure(entries: [Entry], slices: [Slice]) -> List<Passage?> {
  strand_lengths = slices.map(slice => slice.strands.map(strand => path.length(strand.points)))
  List.filled_by(entries.size, member => {
    entry = entries[member]
    var exit = try entry.run.last(), length = path.length(entry.run)
    for i in entry.slice..slices.size {
      if not slices[i].holds(member) { continue }
      strand = slices[i].strand_of(member)
      points = slices[i].strands[strand].points
      length += (points[0] - exit).length() + strand_lengths[i][strand]
      exit = points[points.size - 1]
    }

    Passage { length, exit }
  })
}

// Pulls a braid tighter if it would take too much of some lock, and measures the result.
//
// With no width at all, a lock would follow the spine, which it has paid for. A way's length is
// convex in the width, so the width that's found by proportion between the two is tight enough.
pub fn fit(route: Route, entries: [Entry], edit slices: List<Slice>) -> List<Passage?> {
  wide = measure(entries, slices)
  too_long = List
    .filled_by(entries.size, member => Size(member))
    .filter(member => { (wide[member]?.length else 0.0) > allowance(route, member) })

  if too_long.is_empty() { return wide }
  taut = measure(entries, slices.map(slice => slice.narrowed(0.0)))
  var width = 1.0
  for member in too_long {
    (some(most), some(least)) = (wide[member], taut[member]) else panic("this lock was gathered")
    width = min(width, (allowance(route, member) - least.length) / (most.length - least.length))
  }

  slices = slices.map(slice => slice.narrowed(width))
  measure(entries, slices)
}

fn allowance(route: Route, member: Size) -> F64 {
  (length, left) = (F64(route.lengths[member]) / 10.0, F64(route.left[member]) / 10.0)
  min(length + most_past_the_tip, length - left + most_past_the_charge)
}
