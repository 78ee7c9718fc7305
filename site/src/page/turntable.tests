fn run(edit table: Turntable, frames: Int, goal: Air = Air {}) {
  for _ in 0..frames { table.advance(0.02, goal, is_calm: false) }
}

test "the head takes the short way round, and then everything comes to rest" {
  var table = Turntable { turn: 700.0, last_turn: 700.0 }
  table.seek(90.0)
  run(edit table, 10)
  expect table.air.swirl > 0.5
  run(edit table, 400)
  expect table.turn == 810.0 and table.air == Air {}
}

test "floating hair keeps drifting" {
  var table = Turntable {}
  run(edit table, 200, goal: Air { gravity: 0.2 })
  expect table.air.gravity == 0.2 and table.air.time > 3.9
}

test "with less motion, nothing swings, coasts or drifts" {
  var table = Turntable {}
  table.drag(90.0, 500.0)
  table.release(300.0)
  table.advance(0.02, Air { gravity: 0.0 }, is_calm: true)
  expect (table.turn, table.tilt, table.air) == (65.0, 45.0, Air { gravity: 0.0 })
}
