import visibility { Cone, Plan, Point, Room, View, WallName }
import ./helpers { at, cone, lit, square, walk, wall }

fn by_partition(viewpoint: Point, within: Cone? = none) -> View {
  Plan.new(square(10), [wall("partition", 4, 0, 4, 6)]).view_from(viewpoint, within)
}

const partition = WallName { index: 0, label: "partition" }

test "a lamp on a wall lights the side that it faces, and not the wall" {
  west = by_partition(at(4, 3), cone(0, 1, 0, -1))
  expect walk(west) == "(4, 3) shadow (4, 10) top (0, 10) left (0, 0) bottom (4, 0) shadow"
  expect west.area() == 40.0 and lit(west) == ["partition:"]
  expect west.contains(at(4, 1)) and west.contains(at(4, 8)) and not west.contains(at(5, 3))

  east = by_partition(at(4, 3), cone(0, -1, 0, 1))
  expect east.area() == 60.0 and not east.contains(at(3, 3))
}

test "from a wall's free end, a cone may be wider than half a turn" {
  view = by_partition(at(4, 6), cone(0, -1, -1, 0))
  expect walk(view)
    == "(4, 6) shadow (4, 0) bottom (10, 0) right (10, 10) top (0, 10) left (0, 6) shadow"
  expect view.area() == 76.0
  expect view.contains(at(3, 6)) and not view.contains(at(3, 3))
}

test "a wall that leads off in a direction looked in refuses the viewpoint" {
  expect by_partition(each(at(4, 3), at(4, 6))) fails :viewpoint_on_wall(partition)
  expect by_partition(at(4, 3), cone(1, 1, -1, 1)) fails :viewpoint_on_wall(partition)
  expect by_partition(at(4, 6), cone(-1, 0, 1, 0)) fails :viewpoint_on_wall(partition)
}

fn from_corner(within: Cone? = none) -> View {
  walls = [wall("a", 5, 5, 10, 5), wall("b", 5, 5, 5, 10)]
  Plan.new(square(10), walls).view_from(at(5, 5), within)
}

test "a lamp on a corner of two walls lights its inside or its outside" {
  (inside, outside) = (from_corner(cone(1, 0, 0, 1)), from_corner(cone(0, 1, 1, 0)))
  expect inside.area() == 25.0 and outside.area() == 75.0
  expect lit(each(inside, outside)) == ["a:", "b:"]
}

test "the first wall that's at fault is named, however little the cone passes it" {
  barely_past = cone(1, 0, -1, 1_000_000_000_000)
  expect from_corner(barely_past) fails :viewpoint_on_wall(WallName { index: 1, label: "b" })
  expect from_corner() fails :viewpoint_on_wall(WallName { index: 0, label: "a" })
}

test "a wall of no length never refuses a viewpoint" {
  view = Plan.new(square(10), [wall("dot", 5, 5, 5, 5)]).view_from(at(5, 5))
  expect walk(view) == "(10, 0) right (10, 10) top (0, 10) left (0, 0) bottom"
  expect view.area() == 100.0
}

test "a camera in a corner of the room sees along both sides" {
  view = by_partition(at(0, 0), cone(1, 0, 0, 1))
  expect walk(view) == "(0, 0) shadow (4, 0) partition (4, 6) shadow (20/3, 10) top (0, 10) shadow"
  expect lit(view) == ["partition: (4, 0)-(4, 6)"]
  expect view.area() == 136.0 / 3.0
  expect view.contains(at(4, 0)) and not view.contains(at(5, 0))
}

test "each corner and each side of an oblong room has a view of all of it" {
  (viewpoint, within) = each(
    (at(0, 0), cone(1, 0, 0, 1)),
    (at(9000, 0), cone(0, 1, -1, 0)),
    (at(9000, 6000), cone(-1, 0, 0, -1)),
    (at(0, 6000), cone(0, -1, 1, 0)),
    (at(1, 0), cone(1, 0, -1, 0)),
    (at(9000, 1), cone(0, 1, 0, -1)),
    (at(1, 6000), cone(-1, 0, 1, 0)),
    (at(0, 1), cone(0, -1, 0, 1)),
  )

  plan = Plan.new(Room { left: 0, bottom: 0, right: 9000, top: 6000 }, [])
  expect plan.view_from(viewpoint, within).area() == 54e6
  rest = Cone { from: within.to, to: within.from }
  expect plan.view_from(viewpoint, rest) fails :viewpoint_not_inside_room
}

test "a viewpoint on the room's edge is refused if it looks out, and one outside always is" {
  expect by_partition(at(0, 5)) fails :viewpoint_not_inside_room
  expect by_partition(at(0, 5), cone(0, 1, 0, -1)) fails :viewpoint_not_inside_room
  expect by_partition(at(0, 0), cone(1, 0, -1, 1)) fails :viewpoint_not_inside_room
  expect by_partition(at(-1, 5), cone(1, -1, 1, 1)) fails :viewpoint_not_inside_room
}

test "a cone with no `Vector` inside it still has to face into the room" {
  far = 2_000_000_000_000
  expect by_partition(at(0, 5), cone(0, 1, -1, far)) fails :viewpoint_not_inside_room
  expect by_partition(at(0, 5), cone(1, far, 0, 1)).contains(at(0, 10))
}

test "where a wall meets a side, the cone has to face away from both" {
  view = by_partition(at(4, 0), cone(1, 0, 0, 1))
  expect walk(view) == "(4, 0) shadow (10, 0) right (10, 10) top (4, 10) shadow"
  expect view.area() == 60.0
  expect by_partition(at(4, 0), cone(1, 0, -1, 0)) fails :viewpoint_on_wall(partition)
}

test "a degenerate cone is reported first, then the room, then a wall" {
  expect by_partition(at(4, 0), cone(0, -1, 0, -2)) fails :degenerate_cone
  expect by_partition(at(4, 0)) fails :viewpoint_not_inside_room
}
