// Draws the head, the neck and the cape, each from a stack of level rings.
import math { pi, tau }
import ../shape/body { cape, neck, skull }
import ../shape/path { Point, point }
import ./camera { Camera, Dot, dot, hull }
import ./face
import ./marks { Mark, Shaded }
import ./palette { Palette }

// An ellipse at the height `y`.
data Ring { y: F64, half_width: F64, front: F64, back: F64 }

fn ring(y: F64, half_width: F64, front: F64, back: F64) -> Ring {
  Ring { y, half_width, front, back }
}

// An angle of 0 is at the front.
fn Ring.at(self, angle: F64) -> Point {
  point(@half_width * angle.sin(), @y, (@front + @back + (@front - @back) * angle.cos()) / 2.0)
}

fn Ring.mix(self, other: Ring, share: F64) -> Ring {
  mix = point(@half_width, @front, @back)
    .mix(point(other.half_width, other.front, other.back), share)
  ring(@y + (other.y - @y) * share, mix.x, mix.y, mix.z)
}

// The top half of a solid.
fn dome(solid: body.Solid) -> List<Ring> {
  path.trace(12, share => {
    (height, girth) = ((share * pi / 2.0).cos(), (share * pi / 2.0).sin())
    (middle, radii) = (solid.middle, solid.radii)
    ring(
      middle.y + radii.y * height,
      radii.x * girth,
      middle.z + radii.z * girth,
      middle.z - radii.z * girth,
    )
  })
}

// Cuts each corner of the stack's profile.
fn rounded(rings: [Ring]) -> List<Ring> {
  var smooth: List<Ring> = [rings[0]]
  for i in 1..rings.size {
    smooth.push(rings[i - 1].mix(rings[i], 0.25))
    smooth.push(rings[i - 1].mix(rings[i], 0.75))
  }

  smooth + [rings[rings.size - 1]]
}

const head_rings: List<Ring> = dome(skull)[..12] + rounded([
  ring(0.0, 7.6, 9.2, -9.2),
  ring(-2.0, 7.45, 8.65, -9.0),
  ring(-4.2, 7.15, 8.95, -8.2),
  ring(-6.4, 6.6, 9.05, -6.4),
  ring(-8.4, 5.7, 8.75, -1.8),
  ring(-9.9, 4.45, 8.25, 0.2),
  ring(-11.1, 2.9, 8.35, 3.0),
  ring(-11.9, 1.3, 7.7, 5.2),
])

const neck_rings: List<Ring> = rounded([
  ring(-5.0, 3.6, 2.6, -5.6),
  ring(-11.0, 3.1, 2.4, -4.5),
  ring(-15.0, 3.2, 2.1, -4.8),
  ring(-17.0, 3.7, 2.5, -5.1),
])

const collar_rings: List<Ring> = [ring(-16.2, 3.75, 2.7, -5.2), ring(-17.7, 4.5, 3.4, -5.6)]

const hem =
  ring(-42.0, cape.radii.x + 0.6, cape.middle.z + cape.radii.z, cape.middle.z - cape.radii.z)

const cape_rings: List<Ring> = dome(cape) + [hem]

const stand_rings: List<Ring> = rounded(rounded([
  ring(-41.0, 2.2, 1.2, -3.2),
  ring(-48.0, 1.6, 0.6, -2.6),
  ring(-51.0, 2.6, 1.6, -3.6),
  ring(-52.0, 9.0, 8.0, -10.0),
  ring(-54.0, 9.4, 8.4, -10.4),
]))

// The lowest point of the mannequin, unless its stand is made taller.
pub const foot = -54.0

// The stand's pole is drawn out until its base is on the floor.
fn stand(floor: F64) -> List<Ring> {
  stand_rings.map(it => if it.y < -48.0 { Ring { ..it, y: it.y + (floor - foot) } } else { it })
}

fn Ring.points(self) -> List<Point> { List.filled_by(36, i => @at(tau * F64(i) / 36.0)) }

// The band between two rings is convex, so its outline is the hull of their points.
fn bands(rings: [Ring], view: Camera) -> List<List<Dot>> {
  flat = rings.map(it => view.project_all(it.points()))
  List.filled_by(flat.size - 1, i => hull(flat[i] + flat[i + 1]))
}

// The point of the face that's seen at `x` and `y` from the front.
pub fn on_face(x: F64, y: F64) -> Point {
  below = head_rings.find_where(it => it.y < y) else panic("a feature is above the chin")
  (upper, lower) = (head_rings[below - 1], head_rings[below])
  level = upper.mix(lower, (upper.y - y) / (upper.y - lower.y))
  level.at((x / level.half_width).asin())
}

pub fn trunk(view: Camera, colors: Palette, floor: F64) -> List<Mark> {
  (ink, shadow) = (colors.ink, dot(-3.0, -0.5))
  var drawn: List<Mark> = [
    :solid(Shaded {
      pieces: bands(stand(floor), view),
      light: colors.wood,
      shade: colors.wood,
      ink,
      shadow,
    }),
    :solid(Shaded {
      pieces: bands(cape_rings, view),
      light: colors.cape,
      shade: colors.cape_shade,
      ink,
      shadow,
    }),
  ]

  drawn.append(folds(view, colors))
  drawn.push(:solid(Shaded {
    pieces: bands(collar_rings, view),
    light: colors.trim,
    shade: colors.trim,
    ink,
    shadow,
  }))

  drawn.push(:solid(Shaded {
    pieces: bands(neck_rings[..neck_rings.size - 2] + [ring(-16.2, 3.4, 2.3, -4.9)], view),
    light: colors.skin_shade,
    shade: colors.skin_shade,
    ink,
    shadow,
  }))

  drawn
}

// The cape's folds show which way the shoulders have turned.
fn folds(view: Camera, colors: Palette) -> List<Mark> {
  var drawn = List<Mark>()
  for fold in 0..12 {
    angle = tau * (F64(fold) + 0.5) / 12.0
    if view.level.dot(cape.outward(hem.at(angle))) < 0.35 { continue }
    rings = cape_rings[(6 + fold % 2 * 3)..]
    left = rings.map(it => view.project(it.at(angle)))
    right = rings.map(it => view.project(it.at(angle + 0.004 * (rings[0].y - it.y))))
    drawn.push(:ribbon(left, right, colors.cape_shade))
  }

  drawn
}

pub fn head(view: Camera, colors: Palette) -> List<Mark> {
  pieces = bands(head_rings, view) + face.profile.map(part => hull(view.project_all(part)))
  skin = Shaded {
    pieces,
    light: colors.skin,
    shade: colors.skin_shade,
    ink: colors.ink,
    shadow: dot(-0.9, -0.35),
  }

  face.ears(view, colors, are_near: false)
    + [Mark.solid(skin)]
    + nape(view, colors)
    + face.features(view, colors)
}

// The neck is drawn before the head, but from behind it has to cover the jaw, down to the line
// under the chin.
fn nape(view: Camera, colors: Palette) -> List<Mark> {
  if view.level.z > 0.2 { return [] }
  under_skull = head_rings.filter(it => -8.0 < it.y < 0.0) + neck_rings[1..2]
  under_chin: List<Ring> = [neck_rings[3], neck_rings[3].mix(neck_rings[4], 0.5)]
  backs = [under_skull, neck_rings[..4].map(it => it), under_chin].map(rings => {
    hull(
      view.project_all(rings.flat_map(it => it.points().filter(at => at.z < neck.middle.z + 0.1)))
    )
  })

  [:polygons(backs, colors.skin_shade)]
}
