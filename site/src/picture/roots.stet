// Draws the scalp under the locks, and the partings between its sections.
import ../rules/scalp
import ../rules/style { Hair }
import ../shape/body
import ../shape/parting_lines
import ../shape/path { Point }
import ./camera { Camera, hull }
import ./marks { Color, Mark }
import ./palette { HairColors }

const cells: List<List<Point>> =
  List.filled_by(scalp.lock_count, lock => scalp.cell(lock).map(corner => body.on_scalp(corner)))

fn shows(at: Point, view: Camera) -> Bool { view.facing(body.skull.outward(at)) > 0.0 }

// `colors` has the colors of each section.
pub fn marks(hair: Hair, view: Camera, colors: [HairColors], parting: Color) -> List<Mark> {
  var drawn = List<Mark>()
  for section, shades in colors {
    seen = hair.locks_of(section).filter(lock => cells[lock].any(corner => shows(corner, view)))
    drawn.push(:polygons(seen.map(lock => hull(view.project_all(cells[lock]))), shades.tone(0.66)))
  }

  for (from, to) in parting_lines.of(hair) {
    line = [body.on_scalp(from), body.on_scalp(to)]
    if line.all(at => shows(at, view)) { drawn.push(:line(view.project_all(line), parting, 0.2)) }
  }

  drawn
}
