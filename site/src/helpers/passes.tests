// Reads a braid back from its picture, without asking the code that wove it.

// Which side's outer strand moves in, and whether it's painted over or under each strand that it
// crosses, such as "right under over". `ends` has how far across the braid each strand of the pass
// starts and ends, from the one that's covered to the one on top.
pub fn read_pass(ends: [(F64, F64)]) -> Text {
  if ends.is_empty() { return "hidden" }
  from_left = List.filled_by(ends.size, i => Int(i)).sorted_by(i => ends[i].0)
  found = [("left", from_left), ("right", from_left.reversed())].map(((side, order)) => {
    (outer, others) = (order[0], order[1..])
    crossed = others.filter(i => (ends[i].0 < ends[outer].0) != (ends[i].1 < ends[outer].1))
    side + crossed.map(i => if outer > i { " over" } else { " under" }).join("")
  })

  found.first_where(words => words.contains(" ")) else "nothing"
}
