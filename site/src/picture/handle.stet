// The ring that marks a step's spot on the head, and by which it's dragged.
import math { tau }
import ../rules/scalp { Spot }
import ../shape/body
import ../shape/path { Point }
import ./camera { Camera, Dot, dot }
import ./marks { Mark }

// In pixels.
pub const radius = 13.0

fn position(spot: Spot) -> Point { body.on_scalp(spot.place(), 0.5) }

// From 1 if the spot faces the viewer, to -1 if it's on the far side.
pub fn facing(spot: Spot, view: Camera) -> F64 { view.facing(body.skull.outward(position(spot))) }

// Where the ring is drawn. It isn't, on the far side of the head.
pub fn middle(spot: Spot, view: Camera) -> Dot? {
  if facing(spot, view) > -0.1 { view.project(position(spot)) } else { none }
}

// The turn and the tilt from which a spot is seen well.
pub fn viewpoint(spot: Spot) -> (F64, F64) {
  at = position(spot)
  ((-at.x).atan2(at.z).to_degrees(), (at.y * 4.0).clamp(0.0, 36.0))
}

// The spot on the near side of the scalp that's drawn closest to a point.
pub fn spot_near(target: Dot, view: Camera) -> Spot? {
  var spots = List<Spot>()
  for across in -50..=50 by 2 {
    for back in 0..=100 { spots.push(Spot { across, back }) }
  }

  spots
    .filter(spot => facing(spot, view) > 0.0)
    .min_by(spot => (view.project(position(spot)) - target).length())
}

// The ring is the same size on the screen at any `scale`.
pub fn marks(spot: Spot, view: Camera, scale: F64) -> List<Mark> {
  at = middle(spot, view) else return []
  ring =
    path.trace(24, share => at + dot((tau * share).cos(), (tau * share).sin()) * (radius / scale))
  [
    :line(ring, "#1f4a4c", 6.5 / scale),
    :line(ring, "#fff", 3.5 / scale),
    :disc(at, 4.0 / scale, "#1f4a4c"),
    :disc(at, 2.5 / scale, "#fff"),
  ]
}
