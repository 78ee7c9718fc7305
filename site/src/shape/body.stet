// The mannequin as the hair meets it: a skull to grow from, and a few solids to fall around.
import ../rules/scalp { Place }
import ./path { Point, point }

// An ellipsoid. One that `reaches_down` goes on below its middle as a column.
pub data Solid { middle: Point, radii: Point, reaches_down: Bool = false }

pub const skull = Solid { middle: point(0.0, 0.0, 0.0), radii: point(7.6, 9.0, 9.2) }
pub const jaw = Solid { middle: point(0.0, -4.4, 2.0), radii: point(6.8, 8.0, 7.2) }

pub const neck = Solid {
  middle: point(0.0, -4.0, -1.2),
  radii: point(3.4, 4.0, 3.6),
  reaches_down: true,
}

pub const cape = Solid {
  middle: point(0.0, -30.0, -1.0),
  radii: point(16.5, 13.0, 9.6),
  reaches_down: true,
}

// How far a point is from the solid's middle along each axis, as a share of `radii`.
fn Solid.scaled(self, at: Point, radii: Point) -> Point {
  offset = at - @middle
  y = if @reaches_down { max(offset.y, 0.0) } else { offset.y }
  point(offset.x / radii.x, y / radii.y, offset.z / radii.z)
}

// The direction in which the solid's surface faces, near this point.
pub fn Solid.outward(self, at: Point) -> Point {
  (@scaled(at, @radii) / @radii).normalize() else path.up
}

pub fn Solid.holds(self, at: Point, margin: F64 = 0.0) -> Bool {
  @scaled(at, @radii + point(margin, margin, margin)).length_squared() < 1.0
}

fn Solid.push_out(self, at: Point, margin: F64) -> Point {
  radii = @radii + point(margin, margin, margin)
  scaled = @scaled(at, radii)
  squared = scaled.length_squared()
  if squared >= 1.0 or squared == 0.0 { return at }
  at + scaled * radii * (1.0 / squared.sqrt() - 1.0)
}

// Moves a point until it's about `margin` clear of the mannequin.
pub fn clear_of_body(at: Point, margin: F64) -> Point {
  var clear = at
  if clear.y > -16.0 { clear = jaw.push_out(skull.push_out(clear, margin), margin) }
  if clear.y < -5.0 { clear = cape.push_out(neck.push_out(clear, margin), margin) }
  clear
}

// The direction that leads away from the mannequin.
pub fn outward(at: Point) -> Point {
  point(at.x, max(at.y, at.y.clamp(-4.0, 0.0) * 0.5), at.z).normalize() else path.up
}

// The point that's `lift` above a place on the scalp.
//
// The scalp's columns are arcs around the line through the ears. Those at the sides are short, and
// start lower down, which makes the temples.
pub fn on_scalp(place: Place, lift: F64 = 0.0) -> Point {
  side = place.across / 50.0
  hairline = 36.0 - 38.0 * side.abs().powi(3)
  nape = 230.0 - 16.0 * side * side
  lean = (side * 73.0).to_radians()
  sweep = (hairline + (nape - hairline) * place.back / 100.0).to_radians()
  height = lean.cos() * sweep.sin() - 0.24 * side.powi(4)
  direction = point(lean.sin(), height, lean.cos() * sweep.cos()).normalize_or_zero()
  direction * (skull.radii + point(lift, lift, lift))
}
