// Divides a route into branches. A Join ends each branch that it carries, and starts a new one.
import ./moves { Move }
import ./route { Route }

// Some hair that follows one spine. It's `count` of the route's members, from `first` on, and its
// moves number them from there. `section` is the one whose steps shaped it.
pub data Branch { section: Size, first: Size, count: Size, moves: List<Move> = [] }

pub fn Branch.radius(self) -> F64 { moves.bundle_radius(@count) }

// Each branch comes before the one that it's joined into. Loose hair has none.
pub fn branches(route: Route) -> List<Branch> {
  var found = List<Branch>()
  var current = Branch { section: route.section, first: 0, count: route.locks.size }
  for move in route.moves {
    if not move.parts.is_empty() {
      for part in move.parts {
        leg = part.leg else continue
        found.push(copy current)
        found[found.size - 1].moves.push(Move { step: move.step, leg, stretch: part.stretch })
      }

      current = Branch { ..current, count: move.parts.sum(part => part.count), moves: [] }
    }

    current.moves.push(move)
  }

  if not current.moves.is_empty() { found.push(current) }
  found
}
