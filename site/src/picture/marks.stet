// A picture is a list of marks, from the back to the front. Only pen.stet knows about a canvas.
import ./camera { Dot }

pub type Color = Text

// A ribbon fills the space between two curves. A solid is the union of convex pieces, with a line
// around it and a shadow down its right side.
pub type Mark =
  | line(dots: List<Dot>, color: Color, width: F64)
  | lines(curves: List<List<Dot>>, color: Color, width: F64)
  | ribbon(left: List<Dot>, right: List<Dot>, color: Color)
  | polygons(pieces: List<List<Dot>>, color: Color)
  | disc(middle: Dot, radius: F64, color: Color)
  | solid(Shaded)

pub data Shaded { pieces: List<List<Dot>>, light: Color, shade: Color, ink: Color, shadow: Dot }

pub const outline_width = 0.13
