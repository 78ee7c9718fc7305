import ../rules/scalp
import ../rules/style { Centimeters, Percent, Section }
import ../shape/route

test "any steps on any scattering of locks make a picture that has no broken marks" (
  chosen: List<u8>,
  length: Centimeters,
  section: Section,
  gravity: Percent,
  turn: u8,
) {
  set_time_limit(180s)

  // The other locks are short, which keeps the test quick.
  var hair = Hair(5)
  _ = hair.add_section(chosen.map(lock => Int(lock) % scalp.lock_count), section)
  hair.set_length(1, length)
  posed = poses(route.routes(hair), Air { gravity: F64(gravity) / 100.0, curl: 0.5 })
  picture = marks(hair, posed, Camera(F64(turn) * 45.0), Palette(:raven, :deep, :painted))
  for mark in picture {
    if mark is :ribbon(left, right, _) { expect (left + right).all(dot => dot.length() < 200.0) }
  }
}
