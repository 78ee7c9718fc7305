test "she faces the right after a quarter turn" {
  nose = Camera(90.0).project(point(0.0, -5.0, 10.0))
  expect nose.x.is_near(10.0, 0.001) and nose.y.is_near(5.0, 0.001)
  expect Camera(180.0).facing(point(0.0, 0.0, 1.0)) < -0.99
}

test "a hull leaves out what's inside it" {
  corners = [dot(0.0, 0.0), dot(4.0, 0.0), dot(4.0, 4.0), dot(0.0, 4.0)]
  expect hull(corners + [dot(1.0, 2.0)]) == corners
}
