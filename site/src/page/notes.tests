import ../rules/scalp { Spot }
import ../rules/style { Section }

test "the notes give each step, and say where the hair ran out" {
  var hair = Hair(30)
  back = hair.locks_of(0)[96..].map(lock => lock)
  expect hair.add_section(back, Section {
    steps: [:gather(Spot { across: 0, back: 75 }), :tie(20), :coil(5)],
  })

  expect hair.add_section([], Section {})
  [front, tail] = blocks(hair, route.routes(hair)) else panic("an empty section has no notes")
  expect front.map(line => line.text) == ["A · Front", "96 locks of 30 cm", "Loose"]
  expect tail.map(line => line.text) == [
    "B · Back",
    "96 locks of 30 cm",
    "1. Gather, at the back (3–15 cm)",
    "2. Tie, 20 cm further down (ran out)",
    "3. Coil, 1¼ turns (not reached)",
    "This section could not finish step 2, Tie.",
    "    The hair is too short for it.",
    "Ends: 15–27 cm left free",
  ]
}
