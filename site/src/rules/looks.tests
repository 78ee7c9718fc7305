import ../shape/route

test "every look has enough hair and room for all of its steps" {
  for look in all() {
    for found in route.routes(look.hair) {
      expect (look.title, found.stop) == (look.title, none)
      expect (look.title, found.unwoven.size) == (look.title, 0)
    }
  }
}
