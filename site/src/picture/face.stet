// Draws the features of the face. Each is written once, for her left side, as seen from the front.
import math { pi, tau }
import ../shape/path { Point, point }
import ./camera { Camera, Dot }
import ./mannequin { on_face }
import ./marks { Color, Mark, Shaded }
import ./palette { Palette }

// A curve on the face, as the x and y of the points that shape it.
type Curve = [(F64, F64)]

const nose_tip = point(0.0, -5.1, 10.45)

// The convex parts that stand out from the face in a side view: the nose, and then each lip.
pub const profile: List<List<Point>> = [
  [point(0.0, -2.0, 8.6), point(0.0, -3.6, 9.3), point(0.0, -5.0, 8.0), point(0.0, -2.0, 8.0)],
  [
    point(0.0, -3.3, 9.1),
    point(0.0, -4.75, 10.3),
    nose_tip,
    point(0.0, -5.5, 10.25),
    point(0.9, -5.7, 8.8),
    point(-0.9, -5.7, 8.8),
    point(0.0, -6.0, 8.9),
    point(0.0, -4.5, 8.0),
  ],
  [point(0.0, -6.5, 8.9), point(0.0, -7.4, 9.4), point(0.0, -7.95, 9.05), point(0.0, -7.9, 8.0)],
  [point(0.0, -7.95, 9.0), point(0.0, -8.45, 9.2), point(0.0, -9.2, 8.4), point(0.0, -7.9, 8.0)],
]

// One side of the face, where `side` is 1 for her left and -1 for her right.
data Half { view: Camera, side: F64 }

fn Half.dots(self, curve: Curve, pout: F64 = 0.0) -> List<Dot> {
  curve.map(((x, y)) => {
    raised = on_face(x * @side, y) + point(0.0, 0.0, pout * max(0.0, 1.0 - x * x / 3.6))
    @view.project(raised)
  })
}

fn Half.patch(self, top: Curve, bottom: Curve, color: Color, pout: F64 = 0.0) -> Mark {
  :ribbon(@dots(top, pout: pout), @dots(bottom, pout: pout), color)
}

fn Half.oval(self, x: F64, y: F64, width: F64, height: F64, color: Color) -> Mark {
  top = path.trace(10, share => (x - width * (pi * share).cos(), y + height * (pi * share).sin()))
  @patch(top, top.map(((across, high)) => (across, 2.0 * y - high)), color)
}

// Whether the skin at this many degrees round from the nose can be seen.
fn Half.shows(self, degrees: F64) -> Bool {
  angle = degrees.to_radians()
  @view.level.dot(point(@side * angle.sin(), 0.0, angle.cos())) > 0.06
}

pub fn features(view: Camera, colors: Palette) -> List<Mark> {
  var drawn = List<Mark>()
  for side in [-1.0, 1.0] {
    half = Half { view, side }
    if half.shows(52.0) {
      for size in [1.0, 0.7] {
        drawn.push(half.oval(4.2, -5.2, 1.3 * size, 0.95 * size, colors.blush))
      }
    }

    if half.shows(34.0) { drawn.append(half.eye(colors)) }
    if half.shows(14.0) { drawn.append(half.lips(colors)) }
  }

  drawn + nose(view, colors)
}

fn Half.eye(self, colors: Palette) -> List<Mark> {
  lid: Curve = [(1.6, -2.6), (2.1, -1.75), (3.2, -1.45), (4.3, -1.75), (4.85, -2.25)]
  lashes: Curve = [
    (1.55, -2.6), (2.0, -1.55), (3.2, -1.12), (4.4, -1.45), (5.0, -1.8), (5.45, -1.55),
  ]
  lower: Curve = [(1.6, -2.6), (2.3, -2.9), (3.3, -3.05), (4.3, -2.8), (4.85, -2.25)]
  brow: Curve = [(1.45, 0.25), (2.6, 0.65), (4.0, 0.6), (5.0, -0.15)]
  [
    @patch(
      [(1.6, -2.2), (2.1, -1.0), (3.4, -0.6), (4.7, -1.1), (5.0, -1.9)],
      lid,
      colors.skin_shade,
    ),
    @patch(lid, lower, colors.eye_white),
    @oval(3.15, -2.2, 0.8, 0.82, colors.iris),
    @oval(3.15, -2.15, 0.38, 0.4, colors.ink),
    @patch(lashes, lid + [(5.45, -1.55)], colors.ink),
    @oval(3.15 - 0.3 * @side, -1.95, 0.17, 0.17, colors.eye_white),
    :line(@dots(lower[2..]), colors.ink, 0.06),
    @patch(brow, [(1.45, -0.02), (2.6, 0.28), (4.0, 0.3), (5.0, -0.15)], colors.brow),
  ]
}

// Each half starts just past the middle, so that no seam shows between them.
fn Half.lips(self, colors: Palette) -> List<Mark> {
  parting: Curve = [(-0.03, -7.98), (0.5, -7.88), (1.2, -7.95), (1.9, -7.7)]
  [
    @patch(
      [(-0.03, -7.45), (0.45, -7.2), (1.1, -7.5), (1.9, -7.7)],
      parting,
      colors.upper_lip,
      pout: 0.4,
    ),
    @patch(
      parting,
      [(-0.03, -8.8), (0.7, -8.8), (1.3, -8.4), (1.9, -7.7)],
      colors.lower_lip,
      pout: 0.4,
    ),
    :line(@dots(parting, pout: 0.4), colors.ink, 0.07),
  ]
}

fn nose(view: Camera, colors: Palette) -> List<Mark> {
  var drawn = List<Mark>()
  for side in [-1.0, 1.0] {
    if not (Half { view, side }).shows(25.0) { continue }
    nostril = [
      point(0.3 * side, -5.7, 9.6),
      point(0.65 * side, -5.5, 9.35),
      point(0.9 * side, -5.55, 9.0),
    ]
    drawn.push(:line(view.project_all(nostril), colors.ink, 0.09))
  }

  // The ridge shows against the far cheek, once she has turned a little.
  if view.level.z > 0.3 {
    ridge = [
      point(0.0, -2.4, 8.8), point(0.0, -3.7, 9.35), point(0.0, -5.1, 10.6), point(0.0, -5.7, 9.9),
    ]
    side = if view.level.x > 0.0 { -1.0 } else { 1.0 }
    flank = [ridge[0], point(0.4 * side, -3.8, 9.0), point(0.9 * side, -5.2, 9.3), ridge[3]]
    drawn.push(:ribbon(view.project_all(ridge), view.project_all(flank), colors.skin_shade))
    if view.level.x.abs() > 0.3 { drawn.push(:line(view.project_all(ridge), colors.ink, 0.08)) }
  }

  drawn
}

// An ear that's near the viewer goes over the scalp, and one that isn't goes behind the head.
pub fn ears(view: Camera, colors: Palette, are_near: Bool) -> List<Mark> {
  var drawn = List<Mark>()
  for side in [-1.0, 1.0] {
    middle = point(7.8 * side, -3.0, -0.4)
    if (view.level.dot(middle) > 1.5) != are_near { continue }
    rim = ear_curve(middle, side, 1.0, 1.0)
    drawn.push(:solid(Shaded {
      pieces: [view.project_all(rim)],
      light: colors.skin,
      shade: colors.skin_shade,
      ink: colors.ink,
      shadow: camera.dot(-0.3, -0.2),
    }))

    drawn.push(:line(view.project_all(ear_curve(middle, side, 0.55, 0.6)), colors.skin_shade, 0.3))
    stud = view.project(middle + point(0.0, -1.8, 0.45))
    drawn.append([:disc(stud, 0.42, colors.ink), :disc(stud, 0.34, colors.gold)])
  }

  drawn
}

fn ear_curve(middle: Point, side: F64, size: F64, turns: F64) -> List<Point> {
  path.trace(20, share => {
    angle = tau * share * turns - 0.6
    backward = angle.sin() * (1.0 + 0.2 * angle.cos()) + 0.25 * angle.cos()
    middle + (point(0.6 * side, 0.0, -1.1) * backward + path.up * (2.1 * angle.cos())) * size
  })
}
