// Draws gathered hair: braids, coils and bubbles.
import ../shape/bundle { Slice, Strand }
import ./camera { Camera }
import ./layers { Piece, layer_at }
import ./marks { Color, Mark, outline_width }
import ./palette { HairColors }
import ./ribbon { Rib }

// Each strand has a round core, which is drawn a little further back than the strand. Neighboring
// slices cover the core's ends, so it shows only as the outline of a bundle that bends away.
pub fn pieces(slice: Slice, view: Camera, colors: HairColors) -> List<Piece> {
  middle = slice.middle().at
  (layer, nearness) = (layer_at(middle, view), middle.dot(view.level))
  cores = slice.strands.map(strand => view.project_all(strand.points))
  narrowest = slice.strands[0].half_widths.min() else 0.0
  girth = narrowest * (if slice.is_woven() { 2.0 + 0.7 * foreshortening(slice, view) } else { 2.0 })
  marks = in_painting_order(slice, view).flat_map(slot => {
    strand = slice.strands[slot]
    if slice.is_woven() {
      woven(slice, strand, view, colors)
    } else {
      smooth(slice, strand, view, colors)
    }
  })

  [
    Piece {
      layer,
      nearness: nearness - 1.9,
      marks: [:lines(cores, colors.ink, girth + 1.6 * outline_width)],
    },
    Piece { layer, nearness: nearness - 1.2, marks: [:lines(cores, colors.tone(0.5), girth)] },
    Piece { layer, nearness, marks },
  ]
}

// It's 0 for a slice that's seen face on, and 1 for one that's seen from its edge or its end.
fn foreshortening(slice: Slice, view: Camera) -> F64 {
  1.0 - view.facing(slice.middle().normal).abs()
}

// How far a strand stands toward the viewer. From behind, a braid's overs are unders.
fn height(slice: Slice, strand: Strand, view: Camera) -> Int {
  if view.facing(slice.middle().normal) < 0.0 { -strand.level } else { strand.level }
}

// The slots of a slice's strands, from the one that's covered to the one on top.
pub fn in_painting_order(slice: Slice, view: Camera) -> List<Int> {
  rightward = if view.facing(slice.middle().right()) < 0.0 { -1 } else { 1 }
  slots = List.filled_by(slice.strands.size, slot => Int(slot))
  slots.sorted_by(slot => (height(slice, slice.strands[slot], view), slot * rightward))
}

fn ribs(slice: Slice, strand: Strand, view: Camera, gloss: fn(F64) -> F64) -> List<Rib> {
  List.filled_by(strand.points.size, i => Rib {
    middle: view.project(strand.points[i]),
    to_edge: ribbon.sideways(slice.frames[i].heading, view) * strand.half_widths[i],
    gloss: gloss(F64(i) / F64(strand.points.size - 1)),
  })
}

// A strand is lit where it's on top, and shaded where it dives under.
fn woven(slice: Slice, strand: Strand, view: Camera, colors: HairColors) -> List<Mark> {
  shape = ribs(slice, strand, view, share => (4.0 * share * (1.0 - share)).sqrt())
  own = height(slice, strand, view)
  is_on_top = strand.is_crossing and slice.strands.all(other => height(slice, other, view) <= own)
  tone = if is_on_top { 0.86 } else if strand.is_crossing { 0.34 } else { 0.66 }
  var drawn = seamless(shape, colors.tone(0.58))
  drawn.append(ribbon.streaks(shape, 1.0, 0.0, 1.0, colors.tone(tone)))
  if is_on_top {
    drawn.append(ribbon.streaks(shape[1..6], 1.0, 0.1, 0.16, colors.shine))
  }

  drawn + inked(shape, if is_on_top { [-0.45, 0.5] } else { [] }, colors)
}

fn smooth(slice: Slice, strand: Strand, view: Camera, colors: HairColors) -> List<Mark> {
  shape = ribs(slice, strand, view, _ => 1.0)
  var drawn = seamless(shape, colors.tone(0.74))
  for side in [-0.8, 0.8] {
    drawn.append(seamless(ribbon.narrowed(shape, side, 0.2), colors.tone(0.55)))
  }

  drawn.append(seamless(ribbon.narrowed(shape, 0.25, 0.07), colors.shine))
  drawn + inked(shape, [-0.6, -0.3, 0.05, 0.6], colors)
}

// A ribbon's ends are painted again, so that no seam shows between one slice and the next.
fn seamless(shape: [Rib], color: Color) -> List<Mark> {
  ends = [shape[0], shape[shape.size - 1]].map(rib => {
    List.filled_by(2, i => rib.middle + rib.to_edge * (1.8 * F64(i) - 0.9))
  })

  [ribbon.filled(shape, color), :lines(ends, color, 0.08)]
}

// Ink down both edges, and finer lines of hair at these places between them.
fn inked(shape: [Rib], hairs: [F64], colors: HairColors) -> List<Mark> {
  [
    ribbon.lines(shape, hairs, colors, weight: 0.45),
    ribbon.lines(shape, [-1.0, 1.0], colors, weight: 1.15),
  ]
}
