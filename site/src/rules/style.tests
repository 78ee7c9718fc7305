import json

type Small = Int where 0 <= it < 10
type Edit = brush(List<u8>, Small) | add(List<u8>) | remove(Small)

fn numbers(locks: [u8]) -> List<Int> { locks.map(lock => Int(lock)) }

test "however the scalp is divided, the sections list each lock once" (edits: List<Edit>) {
  var hair = Hair(60)
  for change in edits {
    count = hair.sections.size
    match change {
      :brush(locks, section) => hair.brush(numbers(locks), section % count)
      :add(locks) => _ = hair.add_section(numbers(locks), Section {})
      :remove(section) => if count > 1 { hair.remove_section(section % count) }
    }
  }

  var listed = List<Int>()
  for section in 0..hair.sections.size { listed.append(hair.locks_of(section)) }
  expect listed.sorted() == List.filled_by(lock_count, lock => Int(lock))
}

test "a lock keeps its length when it moves to another section" {
  var hair = Hair(60)
  expect hair.add_section([0, 1], Section {})
  hair.set_length(1, 10)
  hair.brush([1], 0)
  hair.brush([2], 1)
  expect hair.locks[..3].map(lock => (Int(lock.section), Int(lock.length)))
    == [(1, 10), (0, 10), (1, 60)]
}

test "a removed section's locks join its neighbor, and the others keep their steps" {
  var hair = Hair(60)
  expect hair.add_section([0], Section { steps: [:tie(5)] })
  expect hair.add_section([1], Section { steps: [:coil(4)] })
  hair.remove_section(1)
  expect hair.locks_of(1) == [1] and hair.sections[1].steps == [:coil(4)]
  hair.remove_section(0)
  expect hair.locks_of(0).size == lock_count and hair.sections[0].steps == [:coil(4)]
}

test "saved hair is refused if a lock has no section" {
  saved = json.encode(Hair(60))
  expect json.try_decode<Hair>(saved) == Hair(60)
  expect json.try_decode<Hair>(saved.replace(`"section":0`, `"section":1`)) is none
}

test "a style that was saved before there were Joins still opens" {
  locks = List.filled(lock_count, Text(`{"section":0,"length":70}`)).join(",")
  steps = `[{"gather":{"across":0,"back":90}},{"pin":[{"across":5,"back":40},3]},{"coil":6}]`
  saved = `{"title":"Old","hair":{"locks":[`
    + locks
    + `],"sections":[{"steps":`
    + steps
    + `,"is_tucked":true}]}}`
  style = json.try_decode<Style>(saved) else panic("it's refused")
  expect style.hair.sections[0].steps.map(step => step.kind()) == [:gather, :pin, :coil]
}

test "a Braid that was saved before it had a tick box opens unticked" {
  section =
    json.try_decode<Section>(`{"steps":[{"braid":[{"left":["over"],"right":["over"]},17]}]}`)
  expect section?.steps is some([:braid(_, 17)])
}
