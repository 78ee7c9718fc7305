// Paints marks on a canvas.
import browser
import math { tau }
import ./camera { Dot }
import ./framing { Framing }
import ./marks { Mark, Shaded, outline_width }

pub type Pen = CanvasRenderingContext2D

pub fn paint(pen: Pen, picture: [Mark], framing: Framing) {
  pen.save()
  pen.translate(framing.origin.x, framing.origin.y)
  pen.scale(framing.scale, framing.scale)
  pen.line_cap = :round
  pen.line_join = :round
  for mark in picture { paint_mark(pen, mark) }
  pen.restore()
}

fn paint_mark(pen: Pen, mark: Mark) {
  pen.begin_path()
  match mark {
    :line(dots, color, width) => {
      curve(pen, dots)
      stroke(pen, color, width)
    }
    :lines(curves, color, width) => {
      for dots in curves {
        start = dots.first() else continue
        pen.move_to(start.x, start.y)
        curve(pen, dots)
      }

      stroke(pen, color, width)
    }
    :ribbon(left, right, color) => {
      curve(pen, left)
      curve(pen, right.reversed())
      fill(pen, color)
    }
    :polygons(pieces, color) => {
      trace_polygons(pen, pieces)
      fill(pen, color)
    }
    :disc(middle, radius, color) => {
      pen.arc(middle.x, middle.y, radius, 0, tau)
      fill(pen, color)
    }
    :solid(shaded) => paint_solid(pen, shaded)
  }
}

fn stroke(pen: Pen, color: Str, width: F64) {
  pen.stroke_style = color
  pen.line_width = width
  pen.stroke()
}

fn fill(pen: Pen, color: Str) {
  pen.fill_style = color
  pen.fill()
}

// The fill covers the inner half of every line, which leaves only the outline of the whole. The lit
// part is the same shape again, moved toward the light.
fn paint_solid(pen: Pen, solid: Shaded) {
  trace_polygons(pen, solid.pieces)
  stroke(pen, solid.ink, 2.0 * outline_width)
  fill(pen, solid.shade)
  if solid.light == solid.shade { return }
  pen.save()
  pen.clip()
  pen.translate(solid.shadow.x, solid.shadow.y)
  pen.begin_path()
  trace_polygons(pen, solid.pieces)
  fill(pen, solid.light)
  pen.restore()
}

fn trace_polygons(pen: Pen, pieces: [List<Dot>]) {
  for piece in pieces {
    first = piece.last() else continue
    pen.move_to(first.x, first.y)
    for corner in piece { pen.line_to(corner.x, corner.y) }
  }
}

// Adds a curve that starts and ends at the first and last dots, and is pulled toward the others.
fn curve(pen: Pen, dots: [Dot]) {
  first = dots.first() else return
  pen.line_to(first.x, first.y)
  if dots.size == 2 { pen.line_to(dots[1].x, dots[1].y) }
  for i in 2..dots.size {
    end = if i == dots.size - 1 { dots[i] } else { dots[i - 1].mix(dots[i], 0.5) }
    pen.quadratic_curve_to(dots[i - 1].x, dots[i - 1].y, end.x, end.y)
  }
}
