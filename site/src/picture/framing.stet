// Chooses how much of the salon a picture shows.
import ../shape/pose { Pose }
import ./camera { Dot, dot }

// The heights that a picture has to span, and how far it has to reach on each side of the head.
pub data Bounds { top: F64, bottom: F64, reach: F64 }

// `origin` is the pixel that the middle of the skull is drawn at, and `scale` is pixels to the
// centimeter.
pub data Framing { origin: Dot, scale: F64 }

const head_and_shoulders = Bounds { top: 13.0, bottom: -27.0, reach: 17.0 }

pub const close_up = Bounds { top: 16.0, bottom: -17.0, reach: 16.0 }

// These hold all of the hair from any side, so the picture doesn't zoom while the head turns.
pub fn Bounds.around(poses: [Pose]) -> Bounds {
  var bounds = head_and_shoulders
  for pose in poses {
    bundle = pose.slices.map(slice => slice.middle().at)
    ends = pose.locks.flat_map(lock => lock.end.points())
    for (points, room) in [(bundle, 5.0), (ends, 2.0)] {
      for at in points {
        bounds.top = max(bounds.top, at.y + room)
        bounds.bottom = min(bounds.bottom, at.y - room)
        bounds.reach = max(bounds.reach, at.x.hypot(at.z) + room)
      }
    }
  }

  bounds
}

// Moves part of the way to other bounds, and lands on them once they're near.
pub fn Bounds.toward(self, other: Bounds, share: F64) -> Bounds {
  gap = (other.top - @top).abs() + (other.bottom - @bottom).abs() + (other.reach - @reach).abs()
  if gap * (1.0 - share) < 0.05 { return other }
  Bounds {
    top: @top + (other.top - @top) * share,
    bottom: @bottom + (other.bottom - @bottom) * share,
    reach: @reach + (other.reach - @reach) * share,
  }
}

// Leaves `margin` pixels above and below.
pub fn Bounds.fit(self, width: F64, height: F64, margin: F64 = 0.0) -> Framing {
  scale = max(min(width / (2.0 * @reach), (height - 2.0 * margin) / (@top - @bottom)), 0.01)
  Framing { origin: dot(width / 2.0, height / 2.0 + scale * (@top + @bottom) / 2.0), scale }
}

// The point of the picture that's drawn at a pixel.
pub fn Framing.under(self, x: F64, y: F64) -> Dot { (dot(x, y) - @origin) / @scale }
