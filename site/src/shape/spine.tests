import ../rules/scalp { Spot }
import ../rules/style { Chain, Hair, Section }

fn spot(across: scalp.Across, back: scalp.Back) -> Spot { Spot { across, back } }

// The section is the first few locks of each row.
fn routed(columns: Int, steps: Chain) -> Route {
  var hair = Hair(150)
  locks = hair.locks_of(0).filter(lock => lock % scalp.columns < columns)
  _ = hair.add_section(locks, Section { steps })
  route.route(hair, 1)
}

fn is_inside(at: Point) -> Bool {
  [body.skull, body.jaw, body.neck, body.cape].any(solid => solid.holds(at, margin: -0.5))
}

test "a slack loop on top of the head doesn't sink through it" {
  line = Spine(routed(16, [:gather(spot(0, 20)), :pin(spot(0, 45), 50)]), Air {})
  expect line.frames.count(frame => is_inside(frame.at)) == 0
}
