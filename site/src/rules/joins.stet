// Which sections a Join may name.
import ./style { Section, most_sections }

// One step of one section.
pub data Joint { section: Size, step: Size }

// Why a section can't be ticked.
pub type Obstacle = taken(by: Joint) | circle

pub fn are_sound(sections: [Section]) -> Bool {
  name_real_sections(sections) and name_each_once(sections) and not have_a_circle(sections)
}

pub fn name_real_sections(sections: [Section]) -> Bool {
  sections.all(
    section => section.steps.all(step => step.named().all(other => other < sections.size))
  )
}

pub fn name_each_once(sections: [Section]) -> Bool {
  claim result == every a, one in sections {
    every i, step in one.steps {
      every b, two in sections {
        every j, other in two.steps {
          (a == b and i == j) or step.named().all(name => not other.named().has(name))
        }
      }
    }
  }

  for section, one in sections {
    for step, its in one.steps {
      if its.named().any(name => rival(sections, Joint { section, step }, name) is not none) {
        return false
      }
    }
  }

  true
}

// Another Join than `joint` that names a section.
fn rival(sections: [Section], joint: Joint, name: Size) -> Joint? {
  for section, one in sections {
    for step, its in one.steps {
      other = Joint { section, step }
      if other != joint and its.named().has(name) { return other }
    }
  }

  none
}

// A section is joined to itself just if there's a group in which each section names one of the
// group. There are few enough groups to try them all, as numbers with a bit for each section.
pub fn have_a_circle(sections: [Section]) -> Bool {
  for group in 1..1 << most_sections {
    if is_circle(sections, u8(group)) { return true }
  }

  false
}

fn is_circle(sections: [Section], group: u8) -> Bool {
  for member in 0..most_sections {
    if not is_in(group, member) { continue }
    section = sections.get(member) else return false
    if not section.steps.any(step => step.named().any(other => is_in(group, other))) {
      return false
    }
  }

  true
}

fn is_in(group: u8, section: Size) -> Bool {
  section < most_sections and (group >> section) & 1 == 1
}

// Why the Join at `joint` can't name `other` too, if it can't.
pub fn obstacle(sections: [Section], joint: Joint, other: Size) -> Obstacle? {
  if rival(sections, joint, other) is some(taker) { return :taken(taker) }
  var trial = sections.map(section => section)
  edit step = trial[joint.section].steps[joint.step]
  step = step.ticked(other, true)
  if have_a_circle(trial) { :circle } else { none }
}
