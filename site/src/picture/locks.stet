// Draws single locks: their runs over the scalp, and their free ends.
import ../shape/body
import ../shape/drape { Tress, jitter }
import ../shape/path { Point }
import ../shape/pose { Lock }
import ./camera { Camera, dot }
import ./layers { Layer, Piece, layer_at, nearness_on_skull, nearness_when_loose }
import ./marks { Mark }
import ./palette { HairColors }
import ./ribbon { Rib }

pub fn pieces(lock: Lock, view: Camera, colors: HairColors) -> List<Piece> {
  brush = Brush { lock: lock.number, view, colors }
  ends = match lock.end {
    :loose(tress, margin) => brush.tress(tress, half_width: 1.1, margin: margin)
    :tail(tress) => brush.tress(tress, half_width: 0.75, margin: none)

    // These are out of sight, inside a knot or a strand.
    :tucked(_) | :spent(_) => []
  }

  brush.run(lock.run) + ends
}

type Brush { lock: Int, view: Camera, colors: read HairColors }

// A run lies flat on the scalp, and narrows as it nears its bundle.
fn Brush.run(self, line: [Point]) -> List<Piece> {
  if line.is_empty() { return [] }
  last = line.size - 1
  ribs = List.filled_by(line.size, i => {
    heading = (line[min(i + 1, last)] - line[max(i - 1, 0)]).normalize_or_zero()
    half_width = if i == 0 { 0.5 } else { 0.95 - 0.5 * (F64(i) / F64(last)).powi(3) }
    to_edge = @view.project(heading.cross(body.skull.outward(line[i])) * half_width)
    Rib { middle: @view.project(line[i]), to_edge, gloss: @scalp_gloss(line[i]) }
  })

  lift = 0.012 * path.length(line)
  light = ribbon.light(body.skull.outward(line[line.size / 3]), @view)
  parts(line.map(at => layer_at(at, @view))).filter_map(((from, to, layer)) => {
    if layer == :behind
        and line[from..to].all(at => body.skull.outward(at).dot(@view.toward) < -0.45) {
      return none
    }

    Piece { layer, nearness: nearness_on_skull(layer, lift), marks: @marks(ribs[from..to], light) }
  })
}

// Combed hair has a ring of light around the crown.
fn Brush.scalp_gloss(self, at: Point) -> F64 {
  height = -body.skull.outward(at).dot(@view.down) + 0.06 * jitter(@lock, 5)
  path.ease(0.2, 0.02, (height - 0.6).abs())
}

// A loose lock has the `margin` that it keeps from the body, which says what it lies on top of.
fn Brush.tress(self, tress: Tress, half_width: F64, margin: F64?) -> List<Piece> {
  points = tress.points
  ribs = @ribs(tress, half_width * (1.0 + 0.25 * jitter(@lock, 4)))
  light = ribbon.light(body.outward(points[points.size / 4]), @view)
  kinds = points.map(at => layer_at(at, @view))
  parts(kinds).map(((from, to, layer)) => {
    depth = points[from..to].sum(at => at.dot(@view.level)) / F64(to - from)
    nearness = if margin is some(lift) { nearness_when_loose(layer, depth, lift) } else { depth }
    Piece { layer, nearness, marks: @marks(spliced(ribs, kinds, from, to, layer), light) }
  })
}

// Where a lock changes layer, the nearer part narrows to a point, and the farther part runs on
// underneath it. A square end would show against the other hair.
fn spliced(ribs: [Rib], kinds: [Layer], from: Int, to: Int, layer: Layer) -> List<Rib> {
  overlap = 4
  start = if Int(kinds[from]) > Int(layer) { max(from - overlap, 0) } else { from }
  end = if Int(kinds[to - 1]) > Int(layer) { min(to + overlap, ribs.size) } else { to }
  List.filled_by(end - start, offset => {
    i = start + offset
    opening = if Int(kinds[from]) < Int(layer) { i - from } else { overlap }
    closing = if Int(kinds[to - 1]) < Int(layer) { to - 1 - i } else { overlap }
    width = F64(min(min(opening, closing), overlap)) / F64(overlap)
    Rib { ..ribs[i], to_edge: ribs[i].to_edge * width }
  })
}

// The ribbon's width follows the lock's heading and not its curl, so that ringlets don't tangle.
fn Brush.ribs(self, tress: Tress, half_width: F64) -> List<Rib> {
  points = tress.points
  last = points.size - 1
  var ribs = List<Rib>(), side = dot(1.0, 0.0)
  for i, at in points {
    side = ribbon.sideways(tress.headings[i], @view, previous: side)
    opening = if i == 0 { 0.35 } else { 1.0 }
    taper = min(F64(last - i) / min(F64(last) * 0.6, 9.0), 1.0).pow(0.7)
    heading = (points[min(i + 1, last)] - points[max(i - 1, 0)]).normalize_or_zero()
    gloss = if body.skull.holds(at, margin: 2.0) {
      @scalp_gloss(at)
    } else {
      ribbon.gloss(heading, @view)
    }

    ribs.push(Rib {
      middle: @view.project(at),
      to_edge: side * (half_width * opening * taper),
      gloss,
    })
  }

  ribs
}

fn Brush.marks(self, ribs: [Rib], light: F64) -> List<Mark> {
  tone = 0.24 + 0.68 * light + 0.1 * jitter(@lock, 6)
  side = jitter(@lock, 7)
  var drawn: List<Mark> = [ribbon.filled(ribs, @colors.tone(tone))]
  drawn.append(ribbon.streaks(ribs, -1.0, 0.0, 0.95, @colors.tone(tone - 0.17)))
  if light > 0.45 {
    drawn.append(ribbon.streaks(ribs, 1.0, 0.3 * side, 0.42, @colors.shine))
  }

  drawn.push(ribbon.edge(ribs, side.sign(), @colors))
  drawn.push(ribbon.edge(ribs, -side.sign(), @colors, weight: 0.5))
  drawn
}

// Cuts a line wherever its layer changes. The parts overlap a little, so that no seam shows.
fn parts(kinds: [Layer]) -> List<(Int, Int, Layer)> {
  var found = List<(Int, Int, Layer)>(), from = 0
  for i in 1..=kinds.size {
    if i < kinds.size and kinds[i] == kinds[from] { continue }
    found.push((max(from - 1, 0), min(i + 1, kinds.size), kinds[from]))
    from = i
  }

  found
}
