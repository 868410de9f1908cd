import ./geometry { max_coordinate }

const origin = Point { x: 0, y: 0 }

fn segment(x1: Int, y1: Int, x2: Int, y2: Int) -> Segment {
  Segment { from: Point { x: x1, y: y1 }, to: Point { x: x2, y: y2 } }
}

fn blocker(x1: Int, y1: Int, x2: Int, y2: Int, wall: Size = 0) -> Blocker {
  Blocker.of(segment(x1, y1, x2, y2), origin, wall) else panic("it's edge-on")
}

test "a wall that's seen edge-on blocks nothing" {
  expect Blocker.of(each(segment(1, 2, 3, 6), segment(4, 4, 4, 4)), origin, 0) is none
}

test "a wall covers the ray through its first end, and not the one through its last" {
  wall = each(blocker(2, 0, 0, 2), blocker(0, 2, 2, 0))
  expect wall.covers(Vector { x: 1, y: 0 }) and wall.covers(Vector { x: 1, y: 9 })
  expect not wall.covers(
    each(Vector { x: 0, y: 1 }, Vector { x: -1, y: 0 }, Vector { x: -1, y: -1 })
  )
}

test "the nearer wall hides the farther" {
  (near, far) = each(
    (blocker(2, -1, 2, 1), blocker(3, -5, 3, 5)),       // They're parallel.
    (blocker(2, -1, 3, 1), blocker(5, -9, 5, 9)),       // The near one's line splits the far one.
    (blocker(2, -9, 2, 9), blocker(3, -1, 9, 1)),       // The far one's line splits the near one.
    (blocker(4, 0, 1, 3), blocker(4, 0, 4, 3)),         // They share an end.
    (blocker(4, 0, 1, 3), blocker(4, -3, 4, 3)),        // They meet in a T.
    (blocker(4, 0, 4, 3, 1), blocker(4, -3, 4, 2, 2)),  // They overlap.
  )

  expect near.hides(far) and not far.hides(near)
}

test "a ray meets a wall at an exact point" {
  expect "{blocker(3, -5, 3, 5).hit(origin, Vector { x: 2, y: -1 })}" == "(3, -3/2)"
}

test "a ray meets a wall at an exact point even at the largest coordinates" {
  far = max_coordinate
  viewpoint = Point { x: -far, y: -far }
  wall = Blocker.of(segment(far, 1 - far, 3 - far, far), viewpoint, 0) else panic("it's edge-on")

  // This answer was worked out with Python's fractions.
  expect "{wall.hit(viewpoint, Vector { x: 2 * far, y: 2 * far - 7 })}"
    == "(21999999999973000000000000/7999999999978000000000021, -6000000000026999999999979/7999999999978000000000021)"
}
