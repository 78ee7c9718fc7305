import ../rules/weave { Pattern }

test "where two strands cross, the one with the higher level is in front" (
  weave: Weave,
  number: u8,
) {
  pass = Pass { weave, number, radius: 2.0 }
  for a in 0..weave.strands() {
    for b in a + 1..weave.strands() {
      gaps = path.trace(
        40,
        share => pass.offset(pass.course(b), share) - pass.offset(pass.course(a), share),
      )
      (first, second) = (weave.track(number, a), weave.track(number, b))
      crossing = gaps.first_where(gap => gap.x < 0.0)
      expect (crossing is not none) == (first.to > second.to)
      if crossing is some(gap) { expect (gap.z > 0.0) == (second.level > first.level) }
    }
  }
}

test "a strand uses more hair than the braid gains" {
  pass = Pass {
    weave: each(Pattern.classic, Pattern.fishtail, Pattern.rope).weave(),
    number: 4,
    radius: 2.0,
  }

  expect 1.1 < pass.strand_length(0, pass.pitch()) / pass.pitch() < 1.8
}
