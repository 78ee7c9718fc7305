import ../helpers/styles { Columns, spot, strip }
import ../rules/style { Chain, Section }
import ../rules/weave { Pattern }
import ./route

fn first_branch(columns: Columns, steps: Chain) -> Branch {
  branches.branches(route.route(strip(columns, 150, Section { steps }), 1))[0]
}

fn is_inside(at: Point) -> Bool {
  [body.skull, body.jaw, body.neck, body.cape].any(solid => solid.holds(at, margin: -0.5))
}

test "a slack loop on top of the head doesn't sink through it" {
  line = Spine(first_branch(16, [:gather(spot(0, 20)), :pin(spot(0, 45), 50)]), Air {})
  expect line.frames.count(frame => is_inside(frame.at)) == 0
}

test "a loop between any two spots stays outside the mannequin, and ends at its pin" {
  set_time_limit(120s)
  spots = [spot(0, 0), spot(0, 30), spot(0, 100), spot(-45, 40), spot(45, 40), spot(20, 85)]
  air = Air { gravity: each(1.0, 0.8, 0.0) }
  columns = each(1, 16)
  for from in spots {
    for to in spots {
      for slack in [6, 18, 33, 50] {
        found = first_branch(columns, [:gather(from), :pin(to, slack)])
        line = Spine(found, air)
        expect line.frames.count(frame => is_inside(frame.at)) == 0
        (some(leg), some(:pin(distance))) =
          (found.moves[1].leg, found.moves[1].fastener) else panic("the hair reaches the pin")
        expect (line.frame(distance).at - leg.line[leg.line.size - 1]).length() < 1.0
      }
    }
  }
}

test "below the chin, a braid that hangs from anywhere never climbs" {
  set_time_limit(120s)
  columns = each(2, 16)
  for across in -50..=50 by 10 {
    for back in 0..=100 by 10 {
      found =
        first_branch(columns, [:gather(spot(across, back)), :braid(Pattern.classic.weave(), 40)])
      low = Spine(found, Air {}).frames.filter(frame => frame.at.y < -11.0)
      expect not low.is_empty() and low.all(frame => frame.heading.y < 0.2)
    }
  }
}

test "a braid of any length loops to its Join outside the mannequin, and ends at the band" {
  set_time_limit(120s)
  spots = [spot(0, 0), spot(0, 30), spot(0, 100), spot(-45, 40), spot(45, 40), spot(20, 85)]
  air = Air { gravity: each(1.0, 0.8, 0.0) }
  (columns, passes) = each((1, 12), (1, 80), (16, 12), (16, 32))
  for from in spots {
    for to in spots {
      found = first_branch(columns, [
        :gather(from),
        :braid(Pattern.classic.weave(), passes),
        :join(to, []),
      ])
      line = Spine(found, air)
      expect found.moves.size == passes + 2
      expect line.frames.count(frame => is_inside(frame.at)) == 0
      leg = found.moves[passes + 1].leg else panic("the braid is carried to the ring")
      end = found.moves.filter_map(move => move.stretch?.to).max() else panic("this has a braid")
      expect (line.frame(end).at - leg.line[leg.line.size - 1]).length() < 1.0
    }
  }
}
