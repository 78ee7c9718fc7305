import ../rules/scalp
import ../rules/style { Centimeters, Percent }

fn hanging(lock: Int, length: F64, air: Air) -> List<Point> {
  root = body.on_scalp(scalp.root(lock))
  grow(loose(root, lock, length, root.x.sign()), air).points
}

fn tip(lock: Int, air: Air) -> Point {
  hanging(lock, 60.0, air).last() else panic("a lock has a tip")
}

test "no air changes a lock's length" (
  lock: u8,
  length: Centimeters,
  gravity: Percent,
  curl: Percent,
  swirl: i8,
) {
  air = Air {
    gravity: F64(gravity) / 100.0,
    curl: F64(curl) / 100.0,
    swirl: F64(swirl) / 16.0,
    time: F64(lock),
  }

  expect path.length(hanging(lock % scalp.lock_count, F64(length), air)).is_near(F64(length), 0.001)
}

test "long hair hangs outside the head, and clear of the eyes" {
  for at in hanging(each(0..scalp.lock_count), 60.0, Air {})[1..] {
    expect not body.skull.holds(at, margin: -0.1) and not body.cape.holds(at, margin: -0.1)
    expect not (at.z > 5.0 and at.x.abs() < 4.5 and -9.0 < at.y < 0.0)
  }
}

test "curl and low gravity both raise the ends" {
  lock = each(3, 88, 180)
  straight = tip(lock, Air {}).y
  expect straight < -35.0
  expect tip(lock, Air { curl: 1.0 }).y > straight + 15.0
  expect tip(lock, Air { gravity: 0.0 }).y > straight + 15.0
}
