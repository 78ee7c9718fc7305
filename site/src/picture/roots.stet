// Draws the scalp under the locks, and the partings between its sections.
import ../rules/scalp { Place, columns, rows }
import ../rules/style { Hair }
import ../shape/body
import ../shape/path { Point }
import ./camera { Camera, hull }
import ./marks { Color, Mark }
import ./palette { HairColors }

// The corners of the patch of scalp that a lock grows from.
pub fn cell(lock: Int) -> List<Place> {
  (column, row) = (F64(lock % columns), F64(lock / columns))
  [(0.0, 0.0), (1.0, 0.0), (1.0, 1.0), (0.0, 1.0)].map(
    ((x, y)) => scalp.grid_place(column + x, row + y)
  )
}

// Each parting is made of short lines, which cut across the corners of the cells.
pub fn partings(hair: Hair) -> List<(Place, Place)> {
  var found = List<(Place, Place)>()
  for row in 0..=rows {
    for column in 0..=columns {
      ends = parted_edges(hair, column, row)
      if ends is [a, b] {
        found.push((a, b))
      } else {
        for end in ends { found.push((scalp.grid_place(F64(column), F64(row)), end)) }
      }
    }
  }

  found
}

// The middles of the edges that meet at a corner of the grid, and have a section on each side.
fn parted_edges(hair: Hair, column: Int, row: Int) -> List<Place> {
  around = [(column - 1, row - 1), (column, row - 1), (column, row), (column - 1, row)]
  var found = List<Place>()
  for i, (x, y) in around {
    (next_x, next_y) = around[(i + 1) % 4]
    if not (is_on_grid(x, y) and is_on_grid(next_x, next_y)) { continue }
    if hair.locks[y * columns + x].section == hair.locks[next_y * columns + next_x].section {
      continue
    }

    found.push(scalp.grid_place(F64(x + next_x + 1) / 2.0, F64(y + next_y + 1) / 2.0))
  }

  found
}

fn is_on_grid(column: Int, row: Int) -> Bool { 0 <= column < columns and 0 <= row < rows }

const cells: List<List<Point>> =
  List.filled_by(scalp.lock_count, lock => { cell(lock).map(corner => body.on_scalp(corner)) })

fn shows(at: Point, view: Camera) -> Bool { view.facing(body.skull.outward(at)) > 0.0 }

// `colors` has the colors of each section.
pub fn marks(hair: Hair, view: Camera, colors: [HairColors], parting: Color) -> List<Mark> {
  var drawn = List<Mark>()
  for section, shades in colors {
    seen = hair.locks_of(section).filter(lock => cells[lock].any(corner => shows(corner, view)))
    drawn.push(:polygons(seen.map(lock => hull(view.project_all(cells[lock]))), shades.tone(0.66)))
  }

  for (from, to) in partings(hair) {
    line = [body.on_scalp(from), body.on_scalp(to)]
    if line.all(at => shows(at, view)) { drawn.push(:line(view.project_all(line), parting, 0.2)) }
  }

  drawn
}
