// Hair is drawn as ribbons: a flat color, streaks of light and shade, and ink down the edges.
import ../shape/path { Point, point }
import ./camera { Camera, Dot, dot }
import ./marks { Color, Mark }
import ./palette { HairColors }

// One place along a ribbon. `to_edge` goes from its middle to its left edge, and `gloss` is from -1
// in the shade to 1 where it catches the light.
pub data Rib { middle: Dot, to_edge: Dot, gloss: F64 }

// A line along the ribbon, where `side` goes from -1 at its right edge to 1 at its left.
pub fn along(ribs: [Rib], side: F64) -> List<Dot> {
  ribs.map(rib => rib.middle + rib.to_edge * side)
}

pub fn filled(ribs: [Rib], color: Color) -> Mark {
  :ribbon(along(ribs, 1.0), along(ribs, -1.0), color)
}

pub fn edge(ribs: [Rib], side: F64, colors: HairColors, weight: F64 = 1.0) -> Mark {
  :line(along(ribs, side), colors.ink, colors.ink_width * weight)
}

pub fn lines(ribs: [Rib], sides: [F64], colors: HairColors, weight: F64) -> Mark {
  :lines(sides.map(side => along(ribs, side)), colors.ink, colors.ink_width * weight)
}

// A stripe of the ribbon, around the line at `side`.
pub fn narrowed(ribs: [Rib], side: F64, width: F64) -> List<Rib> {
  ribs.map(rib => Rib {
    ..rib,
    middle: rib.middle + rib.to_edge * side,
    to_edge: rib.to_edge * width,
  })
}

// A pointed streak for each stretch where the gloss has this `sign`.
pub fn streaks(ribs: [Rib], sign: F64, side: F64, width: F64, color: Color) -> List<Mark> {
  var drawn = List<Mark>(), left = List<Dot>(), right = List<Dot>()
  for i, rib in ribs {
    strength = max(rib.gloss * sign, 0.0)
    is_last = i == ribs.size - 1
    leads_in = not is_last and ribs[i + 1].gloss * sign > 0.0
    if strength == 0.0 and not leads_in and left.is_empty() { continue }
    left.push(rib.middle + rib.to_edge * (side + width * strength))
    right.push(rib.middle + rib.to_edge * (side - width * strength))
    if is_last or (strength == 0.0 and not leads_in) {
      drawn.push(:ribbon(replace(edit left, []), replace(edit right, []), color))
    }
  }

  drawn
}

// Hair shines where it slopes down toward the viewer, and is shaded where it curves under.
pub fn gloss(heading: Point, view: Camera) -> F64 {
  slope = heading.dot(view.level) * heading.y.sign() * -1.0
  if slope > 0.0 {
    path.ease(0.24, 0.04, (slope - 0.52).abs())
  } else {
    -path.ease(0.3, 0.75, -slope)
  }
}

// How well lit a surface is, from 0 to 1. The lamp is above the viewer's left shoulder.
pub fn light(normal: Point, view: Camera) -> F64 {
  0.5 + 0.5 * normal.dot(view.toward * 0.72 - view.right * 0.42 - view.down * 0.55)
}

// The unit direction across a line on the picture, or `previous` if the line points at the viewer.
pub fn sideways(heading: Point, view: Camera, previous: Dot = dot(1.0, 0.0)) -> Dot {
  flat = view.project(heading)
  if flat.length_squared() < 0.0001 { return previous }
  flat.perpendicular() / flat.length()
}
