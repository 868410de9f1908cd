import visibility { Cone, Plan, View, Wall }
import ./helpers { at, cone, lit, square, walk, wall }

fn look(within: Cone, walls: List<Wall> = []) -> View {
  Plan.new(square(10), walls).view_from(at(5, 5), within)
}

test "a cone's outline starts at the viewpoint, and its sides are shadow edges" {
  expect walk(look(cone(2, 1, 0, 7)))
    == "(5, 5) shadow (10, 15/2) right (10, 10) top (5, 10) shadow"
}

test "a cone can be half a turn wide" {
  expect walk(look(cone(0, 1, 0, -1)))
    == "(5, 5) shadow (5, 10) top (0, 10) left (0, 0) bottom (5, 0) shadow"
}

test "a cone that's nearly a full turn leaves a gap in a wall" {
  view = look(cone(4, 1, 4, -1), [wall("screen", 9, 0, 9, 10)])
  expect lit(view) == ["screen: (9, 0)-(9, 4) (9, 6)-(9, 10)"]
}

test "a wall that only touches a side of the cone isn't lit" {
  view = look(cone(1, 1, -1, 1), [wall("before", 7, 5, 7, 7), wall("after", 3, 7, 3, 5)])
  expect walk(view) == "(5, 5) shadow (10, 10) top (0, 10) shadow"
  expect lit(view) == ["before:", "after:"]
}

test "the narrowest cone still sees something" {
  far = 2_000_000_000_000
  sliver = look(cone(far - 1, far - 2, far, far - 1))
  expect walk(sliver)
    == "(5, 5) shadow (10, 19999999999985/1999999999999) right (10, 3999999999999/400000000000) shadow"
}

test "a cone needs two different directions" {
  degenerate = each(cone(1, 2, 2, 4), cone(0, 0, 1, 0), cone(1, 0, 0, 0), cone(0, 0, 0, 0))
  expect look(degenerate) fails :degenerate_cone
}
