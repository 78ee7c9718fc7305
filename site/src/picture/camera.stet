// Flattens the salon onto a picture. A Dot is in centimeters too, with y pointing down.
import vectors
import ../shape/path { Point, point }

pub type Dot = vectors.Vec2<F64>

pub fn dot(x: F64, y: F64) -> Dot { vectors.vec2(x, y) }

// `toward` points at the viewer, and `level` is the same with the tilt taken out.
pub data Camera { right: Point, down: Point, toward: Point, level: Point }

// With a `turn` of 90 degrees she faces the right of the picture. `tilt` looks down from above.
pub fn Camera.new(turn: F64, tilt: F64 = 0.0) -> Camera {
  (yaw, pitch) = (turn.to_radians(), tilt.to_radians())
  level = point(-yaw.sin(), 0.0, yaw.cos())
  Camera {
    right: point(yaw.cos(), 0.0, yaw.sin()),
    down: level * pitch.sin() - path.up * pitch.cos(),
    toward: level * pitch.cos() + path.up * pitch.sin(),
    level,
  }
}

pub fn Camera.project(self, at: Point) -> Dot { dot(at.dot(@right), at.dot(@down)) }

pub fn Camera.project_all(self, line: [Point]) -> List<Dot> { line.map(at => @project(at)) }

// From 1 for a surface that faces the viewer, to -1 for one that faces away.
pub fn Camera.facing(self, normal: Point) -> F64 { normal.dot(@toward) }

// The smallest convex outline around some dots, by Andrew's monotone chain.
pub fn hull(dots: [Dot]) -> List<Dot> {
  sorted = dots.sorted_by(it => it.x + it.y * 0.000_001)
  half_hull(sorted) + half_hull(sorted.reversed())
}

fn half_hull(dots: [Dot]) -> List<Dot> {
  var chain = List<Dot>()
  for next in dots {
    while chain.size >= 2 {
      (a, b) = (chain[chain.size - 2], chain[chain.size - 1])
      if (b - a).cross(next - a) > 0.0 { break }
      _ = chain.pop()
    }

    chain.push(next)
  }

  _ = chain.pop()
  chain
}
