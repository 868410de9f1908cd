import ./geometry { Vector }

test "a corner between points of the grid is rounded outward" {
  expect Bounds.around(Corner { x: -7, y: 6, scale: 3 })
    == Bounds { left: -3, bottom: 2, right: -2, top: 2 }
}

test "a rectangle is on one side of a line just if all of its corners are" (
  xs: [i8; 4],
  ys: [i8; 4],
) {
  (a, b) = (Point { x: xs[0], y: ys[0] }, Point { x: xs[1], y: ys[1] })
  line = Line { through: Point { x: xs[2], y: ys[2] }, way: Vector { x: xs[3], y: ys[3] } }
  sides = [a, b, Point { ..a, y: b.y }, Point { ..b, y: a.y }].map(
    point => line.side_of(Corner.at(point))
  )
  expect Bounds.around(Corner.at(a)).join(Bounds.around(Corner.at(b))).side_of(line)
    == if sides.all(side => side == sides[0]) { sides[0] } else { 0 }
}
