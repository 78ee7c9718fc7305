// Points all over the cell that's drawn for a lock, out to just inside its corners.
fn points_in(lock: Int) -> List<Dot> {
  corners = cells[lock]
  shares = [0.01, 0.2, 0.5, 0.8, 0.99]
  shares.flat_map(across => {
    (near, far) = (corners[0].mix(corners[1], across), corners[3].mix(corners[2], across))
    shares.map(back => near.mix(far, back))
  })
}

test "anywhere in a lock's cell, a tap finds that lock and the brush takes it" {
  lock = each(0..lock_count)
  for at in points_in(lock) {
    expect lock_at(at) == lock
    expect brushed(at, at).has(lock)
  }
}
