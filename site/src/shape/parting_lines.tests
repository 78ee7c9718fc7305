import ../rules/style { Section }

test "a parting runs between two sections, from the hairline to the nape, and nowhere else" {
  var hair = Hair(60)
  expect of(hair).is_empty()
  expect hair.add_section(hair.locks_of(0).filter(lock => lock % columns < 4), Section {})
  ends = of(hair).flat_map(((from, to)) => List.filled_by(2, end => [from, to][end]))
  expect ends.all(end => end.across == -25.0)
  expect (ends.map(end => end.back).min(), ends.map(end => end.back).max())
    == (some(0.0), some(100.0))
}
