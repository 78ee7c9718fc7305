import ./scalp { Spot }

fn sizes(hair: Hair) -> List<Int> {
  List.filled_by(hair.sections.size, section => Int(hair.locks_of(section).size))
}

test "a parting divides only its own section, and the smaller part is the new one" {
  var hair = Hair(60)
  halve(edit hair, 0, :sides)
  part(edit hair, 1, lock => lock >= 32)
  expect sizes(hair) == [96, 80, 16]
  expect part(edit hair, 2, lock => lock >= 32) fails Refusal.one_sided
}

test "there's no ninth section" {
  var hair = Hair(60)
  for lone in 0..7 { part(edit hair, 0, lock => lock == lone) }
  expect halve(edit hair, 0, :ends) fails Refusal.no_room
  expect mirror(edit hair, 1) fails Refusal.no_room
}

test "mirroring twice updates the first image" {
  var hair = Hair(60)
  expect mirror(edit hair, 0) fails Refusal.symmetrical
  part(edit hair, 0, lock => lock < 3)
  expect mirror(edit hair, 1) == 2 and hair.locks_of(2) == [13, 14, 15]
  hair.set_section(1, Section { steps: [:gather(Spot { across: -30, back: 10 })] })
  expect mirror(edit hair, 1) == 2 and sizes(hair) == [186, 3, 3]
  expect hair.sections[2].steps == [:gather(Spot { across: 30, back: 10 })]
}

test "mirroring onto a section that's already there neither cuts nor grows it" {
  var hair = Hair(60)
  part(edit hair, 0, lock => lock < 3)
  part(edit hair, 0, lock => lock == 15)
  hair.set_length(1, 10)
  hair.set_length(2, 90)
  expect mirror(edit hair, 1) == 2 and hair.locks_of(2) == [13, 14, 15]
  expect hair.locks[13..16].map(lock => Int(lock.length)) == [60, 60, 90]
}
