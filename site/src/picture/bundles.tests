import ../helpers/passes { read_pass }
import ../rules/scalp { Spot }
import ../rules/style { Hair, Section }
import ../rules/weave { Lay, Weave }
import ../shape/drape { Air }
import ../shape/pose { Pose }
import ../shape/route

// Where each strand of a hanging pass starts and ends, in the order that they're painted.
fn painted_strands(slice: Slice, view: Camera) -> List<(F64, F64)> {
  pieces(slice, view, colors).flat_map(piece => piece.marks).filter_map(mark => {
    :ribbon(left, right, color) = mark else return none
    if color != colors.tone(0.58) { return none }
    (left[0].x + right[0].x, left[left.size - 1].x + right[right.size - 1].x)
  })
}

const colors = HairColors(20, 50, 50, :painted)

// Two passes from the middle of a braid that hangs down her back.
fn passes(weave: Weave) -> List<Slice> {
  var hair = Hair(150)
  hair.set_section(0, Section { steps: [:gather(Spot { across: 0, back: 95 }), :braid(weave, 16)] })
  Pose(route.route(hair, 0), Air {}).slices.filter(slice => slice.is_woven())[12..14]
}

test "a braid is painted in its stated sequence" (weave: Weave) {
  view = Camera(each(165.0, 180.0, 195.0))
  read = passes(weave).map(slice => read_pass(painted_strands(slice, view)))
  expect (if weave.right.is_empty() { read[0] } else { read.join(", ") }) == weave.sequence()
}

test "from behind, a braid's sides swap and its overs are unders" {
  weave = Weave { left: [:over], right: [:under, :under] }
  expect passes(weave).map(slice => read_pass(painted_strands(slice, Camera(0.0))))
    == ["right under", "left over over"]
}
