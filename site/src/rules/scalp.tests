test "opposite locks have mirrored roots" {
  lock = each(0..lock_count)
  expect root(opposite(lock)) == Place { across: -root(lock).across, back: root(lock).back }
}

test "a region is named for where its middle is" {
  expect region_name([0, 1]) == "Right front"
  expect region_name([7, 8]) == "Front"
  expect region_name([95]) == "Left side"
  expect region_name([176, 191]) == "Back"
  expect region_name([]) == "No hair"
}
