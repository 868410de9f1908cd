// Rectangles around things, which rule out in a few exact steps what can't meet them.

import ./corner { Corner, Line }
import ./geometry { Coordinate, Point, cross, max_coordinate }

// A rectangle on the grid, counting its sides. It may have no width or height.
pub data Bounds { left: Coordinate, bottom: Coordinate, right: Coordinate, top: Coordinate }

pub fn Bounds.at(point: Point) -> Bounds {
  Bounds { left: point.x, bottom: point.y, right: point.x, top: point.y }
}

// Rounds outward to the grid.
pub fn Bounds.around(corner: Corner) -> Bounds {
  Corner { x, y, scale } = corner
  Bounds {
    left: coordinate(x.floor_div(scale)),
    bottom: coordinate(y.floor_div(scale)),
    right: coordinate(-(-x).floor_div(scale)),
    top: coordinate(-(-y).floor_div(scale)),
  }
}

// Two lines can meet beyond the grid, but no floor is there for a rectangle to hold.
fn coordinate(n: i128) -> Coordinate { Int(n.clamp(-max_coordinate, max_coordinate)) }

// Returns the smallest rectangle that holds both.
pub fn Bounds.join(self, other: Bounds) -> Bounds {
  Bounds {
    left: min(@left, other.left),
    bottom: min(@bottom, other.bottom),
    right: max(@right, other.right),
    top: max(@top, other.top),
  }
}

// How far one would have to move, across and then up, to touch the other.
pub fn Bounds.distance(self, other: Bounds) -> Int {
  across = max(@left - other.right, other.left - @right)
  up = max(@bottom - other.top, other.bottom - @top)
  max(across, 0) + max(up, 0)
}

// Whether this touches both the other rectangle and the line, as it must to touch a stroke there.
pub fn Bounds.meets_along(self, other: Bounds, line: Line) -> Bool {
  @meets(other) and @side_of(line) == 0
}

pub fn Bounds.meets(self, other: Bounds) -> Bool { @distance(other) == 0 }

// This is 1 if all of the rectangle is to the left of the line, -1 if it's all to the right, and 0
// if they so much as touch.
pub fn Bounds.side_of(self, line: Line) -> Int {
  (left_x, right_x) = if line.way.y > 0 { (@left, @right) } else { (@right, @left) }
  (left_y, right_y) = if line.way.x > 0 { (@top, @bottom) } else { (@bottom, @top) }
  if cross(line.way, line.through.toward(Point { x: right_x, y: right_y })) > 0 { return 1 }
  if cross(line.way, line.through.toward(Point { x: left_x, y: left_y })) < 0 { -1 } else { 0 }
}
