fn segment(x1: Coordinate, y1: Coordinate, x2: Coordinate, y2: Coordinate) -> Segment {
  Segment { from: Point { x: x1, y: y1 }, to: Point { x: x2, y: y2 } }
}

test "a segment has its ends and what's between them, and nothing else on its line" {
  diagonal = segment(0, 0, 4, 2)
  expect diagonal.has(each(diagonal.from, Point { x: 2, y: 1 }, diagonal.to))
  expect not diagonal.has(each(Point { x: -2, y: -1 }, Point { x: 6, y: 3 }, Point { x: 1, y: 1 }))
}

test "a segment of no length has only its own point" {
  expect segment(1, 1, 1, 1).has(Point { x: 1, y: 1 })
  expect not segment(1, 1, 1, 1).has(Point { x: 2, y: 1 })
}

test "segments cross only if they pass through each other" {
  floor = segment(0, 0, 4, 0)
  expect floor.crosses(segment(1, -1, 2, 1))

  corner = segment(4, 0, 4, 3)
  tee = segment(2, 0, 2, 3)
  overlap = segment(2, 0, 6, 0)
  past_the_end = segment(5, -1, 5, 1)
  other = each(corner, tee, overlap, past_the_end, floor)
  expect not floor.crosses(other) and not other.crosses(floor)
}

test "a miss that floats couldn't see is still a miss" {
  far = max_coordinate
  long = segment(-far, -far, far, far - 1)
  expect long.side_of(Point { x: far - 1, y: far - 2 }) == -1
}
