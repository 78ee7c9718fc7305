import ../shape/route

test "every look has enough hair and room for all of its steps" {
  for look in all() {
    for found in route.routes(look.hair) {
      expect (look.title, found.stop) == (look.title, none)
      expect (look.title, found.unwoven.size) == (look.title, 0)
    }
  }
}

test "no look has a braid to the ends" {
  steps = all().flat_map(look => look.hair.sections.flat_map(section => section.steps))
  expect not steps.any(step => step is :braid_to_ends(_, _))
}

test "two looks show off a Join" {
  joined =
    all().filter(look => route.routes(look.hair).any(found => found.held() > found.locks.size))
  expect joined.map(look => look.title) == ["Confluence", "Tributary"]
}
