// Lays the scalp out flat, as if it were seen from above with her face toward the viewer.
import ../picture/camera { Dot, dot }
import ../rules/scalp { Place, lock_count }
import ../rules/style { Hair }
import ../shape/parting_lines

// The chart is a square of this size.
pub const size = 260.0

// A brush stroke takes the locks whose roots are this near it.
const brush_radius = 11.0

// The corners of the grid are drawn in, to make it the shape of a head.
fn flatten(place: Place) -> Dot {
  (x, y) = (place.across / 50.0, 1.0 - place.back / 50.0)
  dot(
    size / 2.0 + 106.0 * x * (1.0 - 0.45 * y * y).sqrt(),
    126.0 + 110.0 * y * (1.0 - 0.45 * x * x).sqrt(),
  )
}

pub const roots: List<Dot> = List.filled_by(lock_count, lock => flatten(scalp.root(lock)))

pub const cells: List<List<Dot>> = List.filled_by(lock_count, lock => scalp.cell(lock).map(flatten))

// The two ends of each short line that the partings are made of.
pub fn partings(hair: Hair) -> List<(Dot, Dot)> {
  parting_lines.of(hair).map(((from, to)) => (flatten(from), flatten(to)))
}

// The locks that a stroke passes over, and the one that it ends on.
pub fn brushed(from: Dot, to: Dot) -> List<Int> {
  last = lock_at(to)
  List
    .filled_by(lock_count, lock => Int(lock))
    .filter(lock => last == lock or distance(roots[lock], from, to) < brush_radius)
}

// The lock whose cell is at a point, or the nearest if the point is just off the scalp.
pub fn lock_at(at: Dot) -> Int? {
  if cells.find_where(corners => is_inside(at, corners)) is some(lock) { return lock }
  near =
    List.filled_by(lock_count, lock => Int(lock)).filter(lock => (roots[lock] - at).length() < 13.0)
  near.min_by(lock => (roots[lock] - at).length())
}

fn is_inside(at: Dot, corners: [Dot]) -> Bool {
  [0, 1, 2, 3].all(i => (corners[(i + 1) % 4] - corners[i]).cross(at - corners[i]) <= 0.0)
}

// A section's middle may be outside it, and then its letter goes on the nearest of its locks.
pub fn label_position(locks: [Int]) -> Dot? {
  if locks.is_empty() { return none }
  middle = flatten(scalp.middle(locks))
  if lock_at(middle) is some(lock) and locks.has(lock) { return middle }
  locks.map(lock => roots[lock]).min_by(root => (root - middle).length())
}

// The section that most of a stroke runs through.
pub fn crossed_section(hair: Hair, from: Dot, to: Dot) -> Size? {
  sections = brushed(from, to).map(lock => hair.locks[lock].section)
  sections.max_by(section => sections.count(other => other == section))
}

pub fn is_left_of(lock: Int, from: Dot, to: Dot) -> Bool {
  (to - from).cross(roots[lock] - from) < 0.0
}

// How far a point is from the nearest part of a line.
pub fn distance(at: Dot, from: Dot, to: Dot) -> F64 {
  stroke = to - from
  share = if from == to { 0.0 } else { (at - from).dot(stroke) / stroke.length_squared() }
  (at - from.mix(to, share.clamp(0.0, 1.0))).length()
}
