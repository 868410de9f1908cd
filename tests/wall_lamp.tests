import visibility { Cone, Plan, Point, View, WallName }
import ./helpers { at, cone, lit, square, walk, wall }

fn by_partition(viewpoint: Point, within: Cone? = none) -> View {
  Plan.new(square(10), [wall("partition", 4, 0, 4, 6)]).view_from(viewpoint, within)
}

const partition = WallName { index: 0, label: "partition" }

test "a lamp on a wall lights the side that it faces, and not the wall" {
  west = by_partition(at(4, 3), cone(0, 1, 0, -1))
  expect walk(west) == "(4, 3) shadow (4, 10) top (0, 10) left (0, 0) bottom (4, 0) shadow"
  expect west.area() == 40.0 and lit(west) == ["partition:"]
  expect west.contains(at(4, 1)) and west.contains(at(4, 8)) and not west.contains(at(5, 3))

  east = by_partition(at(4, 3), cone(0, -1, 0, 1))
  expect east.area() == 60.0 and not east.contains(at(3, 3))
}

test "from a wall's free end, a cone may be wider than half a turn" {
  view = by_partition(at(4, 6), cone(0, -1, -1, 0))
  expect walk(view)
    == "(4, 6) shadow (4, 0) bottom (10, 0) right (10, 10) top (0, 10) left (0, 6) shadow"
  expect view.area() == 76.0
  expect view.contains(at(3, 6)) and not view.contains(at(3, 3))
}

test "a wall that leads off in a direction looked in refuses the viewpoint" {
  expect by_partition(each(at(4, 3), at(4, 6))) fails :viewpoint_on_wall(partition)
  expect by_partition(at(4, 3), cone(1, 1, -1, 1)) fails :viewpoint_on_wall(partition)
  expect by_partition(at(4, 6), cone(-1, 0, 1, 0)) fails :viewpoint_on_wall(partition)
}

fn from_corner(within: Cone? = none) -> View {
  walls = [wall("a", 5, 5, 10, 5), wall("b", 5, 5, 5, 10)]
  Plan.new(square(10), walls).view_from(at(5, 5), within)
}

test "a lamp on a corner of two walls lights its inside or its outside" {
  (inside, outside) = (from_corner(cone(1, 0, 0, 1)), from_corner(cone(0, 1, 1, 0)))
  expect inside.area() == 25.0 and outside.area() == 75.0
  expect lit(each(inside, outside)) == ["a:", "b:"]
}

test "the first wall that's at fault is named, however little the cone passes it" {
  barely_past = cone(1, 0, -1, 1_000_000_000_000)
  expect from_corner(barely_past) fails :viewpoint_on_wall(WallName { index: 1, label: "b" })
  expect from_corner() fails :viewpoint_on_wall(WallName { index: 0, label: "a" })
}

test "a wall of no length never refuses a viewpoint" {
  view = Plan.new(square(10), [wall("dot", 5, 5, 5, 5)]).view_from(at(5, 5))
  expect walk(view) == "(10, 0) right (10, 10) top (0, 10) left (0, 0) bottom"
  expect view.area() == 100.0
}
