fn line(x: Int, y: Int, run: Int, rise: Int) -> Line {
  Line { through: Point { x, y }, way: Vector { x: run, y: rise } }
}

test "two lines meet at a point between those of the grid" {
  corner = line(0, 0, 3, 1).meet(line(1, 5, 0, -2)) else panic("they aren't parallel")
  expect "{corner.exact()}" == "(1, 1/3)"
  expect line(0, 0, 1, 0).side_of(corner) == 1 and line(0, 1, 1, 0).side_of(corner) == -1
  expect line(0, 0, 3, 1).meet(line(1, 5, -6, -2)) is none
}

test "a corner is on both its lines, whichever is named first" (a: Line, b: Line) {
  corner = a.meet(b) else return
  expect a.side_of(corner) == 0 and b.side_of(corner) == 0
  expect b.meet(a.reversed()) is some(same) and same.is_at(corner)
}

test "corners are in order by height, and then from the left" (a: Point, b: Point) {
  expect Corner.at(a).is_before(Corner.at(b)) == ((a.y, a.x) < (b.y, b.x))
}
