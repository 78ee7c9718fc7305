import ../rules/scalp { Spot }
import ../rules/style { Hair, Section }
import ../rules/weave { Lay, Weave }
import ../shape/drape { Air }
import ../shape/pose { Pose }
import ../shape/route

// Reads a pass back from its marks alone: which side's outer strand moves in, and whether it's
// painted over or under each strand that it crosses.
fn read_pass(slice: Slice, view: Camera) -> Text {
  painted = pieces(slice, view, colors).flat_map(piece => piece.marks).filter_map(mark => {
    :ribbon(left, right, color) = mark else return none
    if color != colors.tone(0.58) { return none }
    (left[0].x + right[0].x, left[left.size - 1].x + right[right.size - 1].x)
  })

  from_left = List.filled_by(painted.size, i => Int(i)).sorted_by(i => painted[i].0)
  found = [("left", from_left), ("right", from_left.reversed())].map(((side, order)) => {
    (outer, others) = (order[0], order[1..])
    crossed =
      others.filter(i => (painted[i].0 < painted[outer].0) != (painted[i].1 < painted[outer].1))
    side + crossed.map(i => if outer > i { " over" } else { " under" }).join("")
  })

  found.first_where(words => words.contains(" ")) else "nothing"
}

const colors = HairColors(20, 50, 50, :painted)

// Two passes from the middle of a braid that hangs down her back.
fn passes(weave: Weave) -> List<Slice> {
  var hair = Hair(150)
  hair.set_section(0, Section { steps: [:gather(Spot { across: 0, back: 95 }), :braid(weave, 16)] })
  Pose(route.route(hair, 0), Air {}).slices.filter(slice => slice.is_woven())[12..14]
}

test "a braid is painted in its stated sequence" (weave: Weave) {
  view = Camera(each(165.0, 180.0, 195.0))
  read = passes(weave).map(slice => read_pass(slice, view))
  expect (if weave.right.is_empty() { read[0] } else { read.join(", ") }) == weave.sequence()
}

test "from behind, a braid's sides swap and its overs are unders" {
  weave = Weave { left: [:over], right: [:under, :under] }
  expect passes(weave).map(slice => read_pass(slice, Camera(0.0)))
    == ["right under", "left over over"]
}
