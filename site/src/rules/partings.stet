// Ways to divide the scalp. They only move locks between sections, by the methods of Hair.
import ./scalp { Place }
import ./style { Hair, Section, have_same_lengths }

pub table Refusal | reason: Str {
  no_room         | "There are eight sections already. Remove one to make room."
  one_sided       | "That parting doesn't divide a section. Draw it right across one."
  symmetrical     | "This section is the same on both sides, so it's its own mirror image."
}

// Some of one section's locks have become a new last section with no steps, and that's all.
spec fn is_parted(after: Hair, before: Hair, section: Size) -> Bool {
  after.sections == before.sections + [Section {}] and every lock, was in before.locks {
    after.locks[lock] == was
      or (was.section == section and after.locks[lock].section == before.sections.size)
  }
}

// Divides a section's locks by `is_on_one_side`. The smaller part becomes a new last section, with
// no steps.
pub fn part(edit hair: Hair, section: Size, is_on_one_side: fn(Int) -> Bool) {
  claim have_same_lengths(hair, old hair)
  claim if fails { identical(hair, old hair) } else { is_parted(hair, old hair, section) }

  locks = hair.locks_of(section)
  one = locks.filter(lock => is_on_one_side(lock))
  other = locks.filter(lock => not one.has(lock))
  if one.is_empty() or other.is_empty() { fail Refusal.one_sided }
  if not hair.add_section(if one.size <= other.size { one } else { other }, Section {}) {
    fail Refusal.no_room
  }
}

pub table Halving | label: Str {
  sides           | "Part left from right"
  ends            | "Part front from back"
}

// Parts a section through its middle.
pub fn halve(edit hair: Hair, section: Size, way: Halving) {
  claim have_same_lengths(hair, old hair)
  claim if fails { identical(hair, old hair) } else { is_parted(hair, old hair, section) }

  locks = hair.locks_of(section)
  if locks.is_empty() { fail Refusal.one_sided }
  Place { across, back } = scalp.middle(locks)

  // A row or a column that's exactly in the middle has to fall on one side, whatever the rounding.
  part(edit hair, section, lock => {
    if way == :sides {
      scalp.root(lock).across > across + 0.01
    } else {
      scalp.root(lock).back < back - 0.01
    }
  })
}

// A section's image is the locks that are opposite its own, and aren't in it.
spec fn is_in_image(hair: Hair, section: Size, lock: Int) -> Bool {
  hair.locks[lock].section != section and hair.locks[scalp.opposite(lock)].section == section
}

// Gives the other side of the head a mirror image of a section, and returns the section that has
// it. That's a new one, unless there's already one that lies wholly inside the image.
pub fn mirror(edit hair: Hair, section: Size) -> Size {
  spec has_image = any lock in 0..scalp.lock_count { is_in_image(old hair, section, lock) }
  claim have_same_lengths(hair, old hair)
  claim if fails { identical(hair, old hair) }
  claim if old hair.sections.size < style.most_sections { succeeds == has_image }

  // The image's locks move, and no others do.
  claim if succeeds {
    every lock, before in old hair.locks {
      hair.locks[lock].section
        == if is_in_image(old hair, section, lock) { result } else { before.section }
    }
  }

  // The image gets the steps, and no lock outside it is given new ones.
  claim if succeeds {
    result != section and hair.sections[result] == (old hair.sections)[section].mirrored()
  }

  claim if succeeds {
    every lock, before in old hair.locks {
      is_in_image(old hair, section, lock) or before.section != result
    }
  }

  claim if succeeds {
    hair.sections.size == max(old hair.sections.size, result + 1)
      and every other, before in old hair.sections {
        other == result or hair.sections[other] == before
      }
  }

  image =
    hair.locks_of(section).map(scalp.opposite).filter(lock => hair.locks[lock].section != section)
  if image.is_empty() { fail Refusal.symmetrical }
  mirrored = hair.sections[section].mirrored()
  for other in 0..hair.sections.size {
    locks = hair.locks_of(other)
    if locks.is_empty() or not locks.all(lock => image.has(lock)) { continue }
    hair.brush(image, other)
    hair.set_section(other, mirrored)
    return other
  }

  if not hair.add_section(image, mirrored) { fail Refusal.no_room }
  hair.sections.size - 1
}
