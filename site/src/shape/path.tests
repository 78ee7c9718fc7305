const corner = [
  point(0.0, 0.0, 0.0), point(4.0, 0.0, 0.0), point(4.0, 0.0, 0.0), point(4.0, 8.0, 0.0),
]

test "a slice follows the line round its corners" {
  expect length(corner) == 12.0
  expect slice(corner, 1.0, 6.0) == [point(1.0, 0.0, 0.0), corner[1], point(4.0, 2.0, 0.0)]
  expect length(slice(corner, 0.0, 99.0)) == 12.0
}
