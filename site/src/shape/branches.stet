// Divides a route into branches. A Join ends each branch that it carries, and starts a new one.
import ./moves { Move }
import ./route { Route }

// Some hair that follows one spine. It's `count` of the route's members, from `first` on, and its
// moves number them from there. `section` is the one whose steps shaped it.
pub data Branch {
  section: Size,
  first: Size,
  count: Size,
  moves: List<Move> = [],
  ends_at_a_join: Bool = false,
}

pub fn Branch.radius(self) -> F64 { moves.bundle_radius(@count) }

// Each branch comes before the one that it's joined into. Loose hair has none. `first` is
// where the route's members start among those of the route that it's joined to.
pub fn branches(route: Route, first: Size = 0) -> List<Branch> {
  var found = List<Branch>()
  var current = Branch { section: route.section, first, count: route.locks.size }
  for move in route.moves {
    if not move.parts.is_empty() {
      for index, part in move.parts {
        leg = part.leg else continue
        if index == 0 {
          found.push(copy current)
        } else {
          found.append(branches(route.named[move.step][index - 1], first: first + part.first))
        }

        edit carried = found[found.size - 1]
        carried.ends_at_a_join = true
        carried.moves.push(Move { step: move.step, leg, stretch: part.stretch })
      }

      current = Branch { ..current, count: move.parts.sum(part => part.count), moves: [] }
    }

    current.moves.push(move)
  }

  if not current.moves.is_empty() { found.push(current) }
  found
}
