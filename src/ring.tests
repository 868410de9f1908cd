import ./geometry { Point, Segment }

fn polygon(corners: [(Int, Int)]) -> List<Stroke> {
  points = corners.map(((x, y)) => Point { x, y })
  List.filled_by(points.size, at => {
    Stroke.along(Segment { from: points[at], to: points[(at + 1) % points.size] })
  })
}

fn walks(rim: [Stroke]) -> List<Text> {
  rings_of(rim).map(ring => ring.corners().map(corner => "{corner.exact()}").join(" "))
}

test "a ring starts at its lowest corner, and has only the corners where it turns" {
  rim = polygon([(4, 4), (0, 4), (0, 0), (2, 0), (4, 0)])
  expect walks(rim) == ["(0, 0) (4, 0) (4, 4) (0, 4)"] and walks(rim.reversed()) == walks(rim)
}

test "two pieces that touch at two corners stay apart" {
  left = polygon([(0, 0), (2, 0), (1, 2), (2, 4), (0, 4)])
  right = polygon([(2, 0), (4, 0), (4, 4), (2, 4), (3, 2)])
  expect walks(right + left)
    == ["(0, 0) (2, 0) (1, 2) (2, 4) (0, 4)", "(2, 0) (4, 0) (4, 4) (2, 4) (3, 2)"]
}

test "holes that touch the outline and each other are rings of their own" {
  rim = polygon([(0, 0), (9, 0), (9, 9), (0, 9)])
    + polygon([(0, 0), (1, 3), (3, 3)])
    + polygon([(3, 3), (5, 6), (6, 5)])
  expect walks(rim)
    == ["(0, 0) (9, 0) (9, 9) (0, 9)", "(0, 0) (1, 3) (3, 3)", "(3, 3) (5, 6) (6, 5)"]

  [outline, first, second] = rings_of(rim) else panic("there are three")
  expect outline.is_counterclockwise() and not first.is_counterclockwise()
  expect outline.surrounds(first) and outline.surrounds(second)
  expect not first.surrounds(second)
    and not second.surrounds(first)
    and not first.surrounds(outline)
}
