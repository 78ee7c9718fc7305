// Where the partings between sections run on the scalp's grid, for the head and the chart to draw.
import ../rules/scalp { Place, columns, rows }
import ../rules/style { Hair }

// Each parting is made of short lines, which cut across the corners of the cells.
pub fn of(hair: Hair) -> List<(Place, Place)> {
  var found = List<(Place, Place)>()
  for row in 0..=rows {
    for column in 0..=columns {
      ends = parted_edges(hair, column, row)
      if ends is [a, b] {
        found.push((a, b))
      } else {
        for end in ends { found.push((scalp.grid_place(F64(column), F64(row)), end)) }
      }
    }
  }

  found
}

// The middles of the edges that meet at a corner of the grid, and have a section on each side.
fn parted_edges(hair: Hair, column: Int, row: Int) -> List<Place> {
  around = [(column - 1, row - 1), (column, row - 1), (column, row), (column - 1, row)]
  var found = List<Place>()
  for i, (x, y) in around {
    (next_x, next_y) = around[(i + 1) % 4]
    if not (is_on_grid(x, y) and is_on_grid(next_x, next_y)) { continue }
    if hair.locks[y * columns + x].section == hair.locks[next_y * columns + next_x].section {
      continue
    }

    found.push(scalp.grid_place(F64(x + next_x + 1) / 2.0, F64(y + next_y + 1) / 2.0))
  }

  found
}

fn is_on_grid(column: Int, row: Int) -> Bool { 0 <= column < columns and 0 <= row < rows }
