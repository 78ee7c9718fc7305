// Ways to divide the scalp. They only move locks between sections, by the methods of Hair.
import ./scalp { Place }
import ./style { Hair, Section }

pub table Refusal | reason: Str {
  no_room         | "There are eight sections already. Remove one to make room."
  one_sided       | "That parting doesn't divide a section. Draw it right across one."
  symmetrical     | "This section is the same on both sides, so it's its own mirror image."
}

// Divides a section's locks by `is_on_one_side`. The smaller part becomes a new last section, with
// no steps.
pub fn part(edit hair: Hair, section: Size, is_on_one_side: fn(Int) -> Bool) {
  claim if fails { identical(hair, old hair) }
  claim every lock in 0..scalp.lock_count {
    hair.locks[lock] == (old hair.locks)[lock] or (old hair.locks)[lock].section == section
  }

  locks = hair.locks_of(section)
  one = locks.filter(lock => is_on_one_side(lock))
  other = locks.filter(lock => not one.has(lock))
  if one.is_empty() or other.is_empty() { fail Refusal.one_sided }
  if not hair.add_section(if one.size <= other.size { one } else { other }, Section {}) {
    fail Refusal.no_room
  }
}

pub table Halving | label: Str {
  sides           | "Part left from right"
  ends            | "Part front from back"
}

// Parts a section through its middle.
pub fn halve(edit hair: Hair, section: Size, way: Halving) {
  locks = hair.locks_of(section)
  if locks.is_empty() { fail Refusal.one_sided }
  Place { across, back } = scalp.middle(locks)

  // A row or a column that's exactly in the middle has to fall on one side, whatever the rounding.
  part(edit hair, section, lock => {
    if way == :sides {
      scalp.root(lock).across > across + 0.01
    } else {
      scalp.root(lock).back < back - 0.01
    }
  })
}

// Gives the other side of the head a mirror image of a section, and returns the section that has
// it. That's a new one, unless there's already one that lies wholly inside the image.
pub fn mirror(edit hair: Hair, section: Size) -> Size {
  image =
    hair.locks_of(section).map(scalp.opposite).filter(lock => hair.locks[lock].section != section)
  if image.is_empty() { fail Refusal.symmetrical }
  mirrored = hair.sections[section].mirrored()
  for other in 0..hair.sections.size {
    locks = hair.locks_of(other)
    if locks.is_empty() or not locks.all(lock => image.has(lock)) { continue }
    hair.brush(image, other)
    hair.set_section(other, mirrored)
    return other
  }

  if not hair.add_section(image, mirrored) { fail Refusal.no_room }
  hair.sections.size - 1
}
