const compass: List<(Int, Int)> = [
  (1, 0),
  (1, 1),
  (0, 1),
  (-1, 1),
  (-1, 0),
  (-1, -1),
  (0, -1),
  (1, -1),
]

fn heading(eighths: Int, length: Int) -> Vector {
  (x, y) = compass[eighths % 8]
  Vector { x: x * length, y: y * length }
}

test "rays are ordered by how far they are around from the start" {
  for start in 0..8 {
    for a in 0..8 {
      for b in 0..8 {
        expect comes_before(heading(start, 2), heading(start + a, 3), heading(start + b, 1))
          == (a < b)
      }
    }
  }
}

test "a near blocker interrupts the far one behind it" {
  var blockers = List.filled_by(4, wall => Blocker {
    from: heading(2 * wall + 7, 9),
    to: heading(2 * wall + 9, 9),
    surface: wall,
  })

  blockers.push(Blocker { from: Vector { x: 1, y: 4 }, to: Vector { x: -1, y: 4 }, surface: 4 })
  expect sweep(blockers, heading(0, 1)).map(sector => sector.blocker.surface)
    == [0, 1, 4, 1, 2, 3, 0]
  expect sweep(blockers, heading(1, 1)).map(sector => sector.blocker.surface) == [1, 4, 1, 2, 3, 0]
}
