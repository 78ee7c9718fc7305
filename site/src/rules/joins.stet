// Which sections a Join may name.
import ./style { Section, most_sections }

// One step of one section.
pub data Joint { section: Size, step: Size }

// Why a section can't be ticked.
pub type Obstacle = taken(by: Joint) | circle

pub fn are_sound(sections: [Section]) -> Bool {
  name_real_sections(sections) and name_each_once(sections) and not have_a_circle(sections)
}

pub fn name_real_sections(sections: [Section]) -> Bool {
  sections.all(
    section => section.steps.all(step => step.named().all(other => other < sections.size))
  )
}

pub fn name_each_once(sections: [Section]) -> Bool {
  claim result == every a, one in sections {
    every i, step in one.steps {
      every b, two in sections {
        every j, other in two.steps {
          (a == b and i == j) or step.named().all(name => not other.named().has(name))
        }
      }
    }
  }

  for section, one in sections {
    for step, its in one.steps {
      if its.named().any(name => rival(sections, Joint { section, step }, name) is not none) {
        return false
      }
    }
  }

  true
}

// Another Join than `joint` that names a section.
fn rival(sections: [Section], joint: Joint, name: Size) -> Joint? {
  for section, one in sections {
    for step, its in one.steps {
      other = Joint { section, step }
      if other != joint and its.named().has(name) { return other }
    }
  }

  none
}

// A section is joined to itself just if there's a group in which each section names one of the
// group. There are few enough groups to try them all, as numbers with a bit for each section.
pub fn have_a_circle(sections: [Section]) -> Bool {
  claim result == any group in 1..1 << most_sections { is_circle(sections, u8(group)) }

  for group in 1..1 << most_sections {
    if is_circle(sections, u8(group)) { return true }
  }

  false
}

fn is_circle(sections: [Section], group: u8) -> Bool {
  claim result == every member in 0..most_sections {
    if is_in(group, member) {
      member < sections.size and names_one_of(sections[member], group)
    }
  }

  for member in 0..most_sections {
    if not is_in(group, member) { continue }
    if member >= sections.size or not names_one_of(sections[member], group) { return false }
  }

  true
}

fn names_one_of(section: Section, group: u8) -> Bool {
  section.steps.any(step => step.named().any(other => is_in(group, other)))
}

fn is_in(group: u8, section: Size) -> Bool {
  section < most_sections and (group >> section) & 1 == 1
}

// The same group, as it was numbered before a section was removed.
spec fn before_removal(group: u8, removed: Size) -> u8 {
  require removed < most_sections
  claim not is_in(result, removed)
  claim every member in 0..most_sections - 1 {
    is_in(result, if member < removed { member } else { member + 1 }) == is_in(group, member)
  }

  low = (u8(1) << removed) - 1
  (group & low) | ((group & ~low) <<% 1)
}

proof fn named_it_before(section: Section, kept: Section, removed: Size, group: u8) {
  require removed < most_sections and not is_in(group, most_sections - 1)
  require kept == section.without(removed) and names_one_of(kept, group)
  claim names_one_of(section, before_removal(group, removed))

  spec earlier = before_removal(group, removed)
  prove every index, step in kept.steps {
    every name in step.named() {
      if is_in(group, name) { section.steps[index].named().any(was => is_in(earlier, was)) }
    }
  }
}

// Any circle that's left after a removal was there before it.
pub proof fn removal_makes_no_circle(before: [Section], after: [Section], removed: Size) {
  require removed < before.size <= most_sections and after.size == before.size - 1
  require not have_a_circle(before)
  require every index, kept in after {
    kept == before[if index < removed { index } else { index + 1 }].without(removed)
  }

  claim not have_a_circle(after)

  prove every group in 1..1 << most_sections { not is_circle(after, u8(group)) } by {
    if is_circle(after, u8(group)) {
      spec earlier = before_removal(u8(group), removed)
      prove every was in 0..most_sections {
        if is_in(earlier, was) { was < before.size and names_one_of(before[was], earlier) }
      } by {
        spec member = if was < removed { was } else { was - 1 }
        named_it_before(before[was], after[member], removed, u8(group))
      }

      prove is_circle(before, earlier)
    }
  }
}

// Why the Join at `joint` can't name `other` too, if it can't.
pub fn obstacle(sections: [Section], joint: Joint, other: Size) -> Obstacle? {
  if rival(sections, joint, other) is some(taker) { return :taken(taker) }
  var trial = sections.map(section => section)
  edit step = trial[joint.section].steps[joint.step]
  step = step.ticked(other, true)
  if have_a_circle(trial) { :circle } else { none }
}
