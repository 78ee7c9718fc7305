// Points in the salon's space, and lines through them.
//
// Distances are in centimeters from the middle of the skull. x points to her left, y up, and z the
// way that she faces.
import vectors

pub type Point = vectors.Vec3<F64>

pub fn point(x: F64, y: F64, z: F64) -> Point { vectors.vec3(x, y, z) }

pub const up = point(0.0, 1.0, 0.0)

// A step from 0 to 1 with no corners, as `x` goes from `from` to `to`.
pub fn ease(from: F64, to: F64, x: F64) -> F64 {
  share = ((x - from) / (to - from)).clamp(0.0, 1.0)
  share * share * (3.0 - 2.0 * share)
}

// The part of `direction` that's at right angles to the unit vector `axis`, as a unit vector.
pub fn across(axis: Point, direction: Point) -> Point {
  (direction - axis * direction.dot(axis)).normalize() else axis.unit_perpendicular() else up
}

// The line through `at(0.0)` to `at(1.0)`, in this many pieces.
pub fn trace<T>(pieces: Int, at: fn(F64) -> T) -> List<T> {
  List.filled_by(pieces + 1, i => at(F64(i) / F64(pieces)))
}

pub fn length(line: [Point]) -> F64 {
  var total = 0.0
  for i in 1..line.size { total += (line[i] - line[i - 1]).length() }
  total
}

// The part of a line that lies between two distances from its start.
pub fn slice(line: [Point], from: F64, to: F64) -> List<Point> {
  var part = List<Point>(), reached = 0.0
  for i in 1..line.size {
    gap = (line[i] - line[i - 1]).length()
    if gap == 0.0 { continue }
    start = reached
    reached += gap
    if reached < from { continue }
    if part.is_empty() { part.push(line[i - 1].mix(line[i], (from - start) / gap)) }
    if reached >= to {
      part.push(line[i - 1].mix(line[i], (to - start) / gap))
      break
    }

    part.push(line[i])
  }

  part
}

// Points along a line, each the same distance along it from the last.
pub fn evenly_spaced(line: [Point], spacing: F64) -> List<Point> {
  var spaced = line[..1].map(first => first), reached = 0.0
  for i in 1..line.size {
    gap = (line[i] - line[i - 1]).length()
    while F64(spaced.size) * spacing < reached + gap {
      spaced.push(line[i - 1].mix(line[i], (F64(spaced.size) * spacing - reached) / gap))
    }

    reached += gap
  }

  spaced
}
