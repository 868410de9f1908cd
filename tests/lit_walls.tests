import visibility { Plan, Wall }
import ./helpers { at, lit, square, wall }

fn lit_from_center(walls: List<Wall>) -> List<Text> {
  lit(Plan.new(square(10), walls).view_from(at(5, 5)))
}

test "every wall is listed, whether it's lit fully, in part or not at all" {
  walls: List<Wall> = [
    wall("hidden", 5, 9, 6, 9),
    wall("screen", 4, 7, 6, 7),
    wall("edge-on", 5, 1, 5, 3),
    wall("shelf", 1, 8, 4, 8),
  ]

  expect lit_from_center(walls)
    == ["hidden:", "screen: (4, 7)-(6, 7)", "edge-on:", "shelf: (1, 8)-(7/2, 8)"]
}

test "pieces follow the wall's own direction, even across the start of the sweep" {
  post = wall("post", 7, 4, 7, 6)
  expect lit_from_center([wall("up", 9, 0, 9, 10), post])[0] == "up: (9, 0)-(9, 3) (9, 7)-(9, 10)"
  expect lit_from_center([wall("down", 9, 10, 9, 0), post])[0]
    == "down: (9, 10)-(9, 7) (9, 3)-(9, 0)"
}

test "a wall that's touched from behind is still lit in one piece" {
  expect lit_from_center([wall("front", 2, 7, 8, 7), wall("back", 6, 7, 6, 9)])
    == ["front: (2, 7)-(8, 7)", "back:"]
}

test "walls that have the same label are kept apart" {
  expect lit_from_center([wall("fence", 2, 7, 5, 7), wall("fence", 5, 7, 8, 7)])
    == ["fence: (2, 7)-(5, 7)", "fence: (5, 7)-(8, 7)"]
}
