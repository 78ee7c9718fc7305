test "a spot is in view from its viewpoint, and is found again under its ring" (spot: Spot) {
  (turn, tilt) = viewpoint(spot)
  view = Camera(turn, tilt: tilt)
  expect facing(spot, view) > 0.5
  found = spot_near(middle(spot, view) else panic("it's in view"), view)
    else panic("some spot is in view")
  expect (position(found) - position(spot)).length() < 0.5
}
