// Puts the mannequin and its hair together into one picture.
import ../rules/style { Hair, Style }
import ../shape/drape { Air }
import ../shape/pose { Pose }
import ../shape/route { Route }
import ./bundles
import ./camera { Camera }
import ./face
import ./layers { Piece, Stack }
import ./locks
import ./mannequin
import ./marks { Mark }
import ./ornaments
import ./palette { HairColors, Palette }
import ./roots

// The sides that she's shown from, and how far she's turned for each.
pub table Side | caption: Str | turn: F64 {
  front        | "Front"      | 0.0
  right        | "Her right"  | 90.0
  back         | "Back"       | 180.0
  left         | "Her left"   | 270.0
}

pub fn still_air(style: Style) -> Air {
  Air { gravity: F64(style.gravity) / 100.0, curl: F64(style.curl) / 100.0 }
}

// A joined section's hair is in the pose of the one that took it, so its own is empty.
pub fn poses(routes: [Route], air: Air) -> List<Pose> {
  routes.map(found => if route.joined_at(routes, found.section) is none {
    Pose(found, air)
  } else {
    Pose {}
  })
}

// `tints` has a color for each section, to be used in place of the hair's own. `floor` is the
// height that the stand reaches down to.
pub fn marks(
  hair: Hair,
  posed: [Pose],
  view: Camera,
  colors: Palette,
  tints: [HairColors] = [],
  floor: F64 = mannequin.foot,
) -> List<Mark> {
  shades = List.filled_by(posed.size, section => tints.get(section) else colors.hair)
  ears = face.ears(view, colors, are_near: true)
  var pieces: List<Piece> = [
    Piece { layer: :in_front, nearness: layers.nearness_of_ears, marks: ears },
  ]
  for section, pose in posed {
    for lock in pose.locks {
      pieces.append(locks.pieces(lock, view, shades[hair.locks[lock.number].section]))
    }

    for slice in pose.slices {
      pieces.append(bundles.pieces(slice, view, shades[slice.section]))
    }

    for held in pose.ornaments {
      pieces.push(ornaments.piece(held, view, colors, shades[section]))
    }
  }

  Stack { behind, between, in_front } = Stack.of(pieces)
  var drawn = behind
  drawn.append(mannequin.trunk(view, colors, floor))
  drawn.append(between)
  drawn.append(mannequin.head(view, colors))
  drawn.append(roots.marks(hair, view, shades, colors.parting))

  drawn.append(in_front)
  drawn
}
