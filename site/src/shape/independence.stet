// The proof that sections which no Join connects don't affect each other.
part of route

// A change to one section's steps can't reach the route of another that doesn't take its hair.
// `group` has the section, and every section that a Join in the group names.
pub proof fn depends_on_its_own_group(a: Hair, b: Hair, index: Size, group: [Size]) {
  require group.has(index) and agree_on(a, b, group)

  claim if route(a, index) returns one {
    if route(b, index) returns other { identical(one, other) }
  }

  if route(a, index) returns one {
    if route(b, index) returns other { same_route(one, other, a, b, group) }
  }
}

spec fn agree_on(a: Hair, b: Hair, group: [Size]) -> Bool {
  a.locks == b.locks and every index in group {
    index < a.sections.size
      and index < b.sections.size
      and a.sections[index] == b.sections[index]
      and every step in a.sections[index].steps {
        every name in step.named() { group.has(name) }
      }
  }
}

proof fn same_route(one: Route, other: Route, a: Hair, b: Hair, group: [Size]) {
  require is_route(one, a) and is_route(other, b) and one.section == other.section
  require group.has(one.section) and agree_on(a, b, group)
  claim identical(one, other)

  // Both name the same sections, whose routes are the same by induction.
  name_the_same(one, other, a, b, group)
  prove every step, others in one.named {
    every i, found in others { identical(found, other.named[step][i]) }
  } by {
    same_route(found, other.named[step][i], a, b, group)
  }

  prove identical(one.named, other.named)
}

proof fn name_the_same(one: Route, other: Route, a: Hair, b: Hair, group: [Size]) {
  require follows_its_named(one, a) and follows_its_named(other, b) and one.section == other.section
  require group.has(one.section) and agree_on(a, b, group)
  claim one.named.size == other.named.size and every step, others in one.named {
    others.size == other.named[step].size and every i, found in others {
      found.section == other.named[step][i].section and group.has(found.section)
    }
  }

  prove every step in a.sections[one.section].steps {
    taken(a, one.section, step) == taken(b, one.section, step)
  }

  prove every number, step in a.sections[one.section].steps {
    every i, found in one.named[number] { group.has(found.section) }
  } by {
    prove found.section == taken(a, one.section, step)[i]
    prove step.named().has(found.section)
  }
}
