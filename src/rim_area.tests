import ./corner { Line }
import ./geometry { Point, Vector }

fn line(x: Int, y: Int, run: Int, rise: Int) -> Line {
  Line { through: Point { x, y }, way: Vector { x: run, y: rise } }
}

// Returns the rim of the polygon whose sides are on these lines.
fn polygon(lines: [Line]) -> List<Stroke> {
  corners = List.filled_by(lines.size, at => {
    lines[at].meet(lines[(at + 1) % lines.size]) else panic("neighbors aren't parallel")
  })

  List.filled_by(lines.size, at => Stroke {
    line: lines[at],
    from: corners[(at - 1).floor_mod(lines.size)],
    to: corners[at],
  })
}

fn rectangle(left: Int, bottom: Int, right: Int, top: Int) -> List<Stroke> {
  polygon([line(0, bottom, 1, 0), line(right, 0, 0, 1), line(0, top, -1, 0), line(left, 0, 0, -1)])
}

test "a hole's area is left out" {
  hole = rectangle(2, 3, 4, 6).map(stroke => stroke.reversed())
  expect area_within(rectangle(-1, 0, 9, 10) + hole) == 94.0
}

test "a rim that encloses nothing has an area of just 0" {
  rim = polygon([line(1, 1, 3, 1), line(2, 0, 0, 1), line(0, 5, -1, -7)])
  expect area_within([]).bits() == 0
  expect area_within(rim + rim.map(stroke => stroke.reversed())).bits() == 0
}

test "a speck that's far from (0, 0) keeps all its digits" {
  (far, n) = (999_999_999_999, 999_999_999_989)
  speck = polygon([line(far, far, 1, 0), line(far + 1, far, -1, 1), line(far, far, -n, -1)])
  expect area_within(speck) == 1.0 / F64(2 * (n + 1))
}

test "an area that's halfway between two floats goes to the even one" {
  // The holes have areas of 1/3 and 2/3, so the area is odd, and just over 2^53.
  (width, height) = (each(1 << 27, (1 << 27) + 2), (1 << 26) + 1)
  holes = polygon([line(1, 1, 1, 0), line(2, 1, 0, 1), line(1, 1, -3, -2)])
    + polygon([line(5, 1, 1, 0), line(6, 1, 0, 1), line(5, 1, -3, -4)])
  rim = rectangle(0, 0, width, height) + holes.map(stroke => stroke.reversed())
  expect area_within(rim) == F64(width * height - 1)
}
