// Draws what holds a bundle: its bands, its pins, and the knot of its tucked ends.
import math { pi }
import ../shape/path { Point }
import ../shape/pose { Ornament }
import ../shape/spine { Frame }
import ./camera { Camera, Dot }
import ./layers { Piece, layer_at }
import ./marks { Mark }
import ./palette { HairColors, Palette }

pub fn piece(held: Ornament, view: Camera, colors: Palette, hair: HairColors) -> Piece {
  match held {
    :band(frame, radius) => band(frame, radius, view, colors)
    :pin(frame, radius) => pin(frame, radius, view, colors)
    :knot(frame, radius) => knot(frame, radius, view, hair)
  }
}

fn band(frame: Frame, radius: F64, view: Camera, colors: Palette) -> Piece {
  arc = near_half(frame, frame.at, radius, view)
  thickness = 0.35 + 0.25 * radius
  Piece {
    layer: layer_at(frame.at, view),
    nearness: (frame.at + path.across(frame.heading, view.toward) * radius).dot(view.level) + 0.3,
    marks: [:line(arc, colors.ink, thickness + 0.2), :line(arc, colors.gold, thickness)],
  }
}

// A pin is a row of pearls across the bundle.
fn pin(frame: Frame, radius: F64, view: Camera, colors: Palette) -> Piece {
  top = frame.at + frame.normal * radius
  pearls = [(-0.75, 0.36), (0.75, 0.36), (0.0, 0.5)].flat_map(((offset, size)) => {
    middle = view.project(top + frame.right() * offset)
    [Mark.disc(middle, size + 0.09, colors.ink), Mark.disc(middle, size, colors.trim)]
  })

  Piece {
    layer: layer_at(top, view),
    nearness: top.dot(view.level) + 0.8 * view.facing(frame.normal),
    marks: pearls,
  }
}

// A knot is a ball, with the near half of each winding drawn across it.
fn knot(frame: Frame, radius: F64, view: Camera, colors: HairColors) -> Piece {
  middle = view.project(frame.at)
  windings = [-0.8, -0.5, -0.15, 0.2, 0.55, 0.82].map(height => {
    near_half(
      frame,
      frame.at + frame.heading * (height * radius),
      radius * (1.0 - height * height).sqrt(),
      view,
    )
  })

  Piece {
    layer: layer_at(frame.at, view),
    nearness: frame.at.dot(view.level),
    marks: [
      :disc(middle, radius + 1.2 * colors.ink_width, colors.ink),
      :disc(middle, radius, colors.tone(0.55)),
      :disc(middle - camera.dot(0.1, 0.12) * radius, 0.82 * radius, colors.tone(0.76)),
      :lines(windings, colors.ink, 0.7 * colors.ink_width),
    ],
  }
}

// The half of a circle around the bundle that faces the viewer.
fn near_half(frame: Frame, middle: Point, radius: F64, view: Camera) -> List<Dot> {
  near = path.across(frame.heading, view.toward)
  side = frame.heading.cross(near)
  path.trace(
    8,
    share => view.project(
      middle + (side * (pi * share).cos() + near * (pi * share).sin()) * radius
    ),
  )
}
