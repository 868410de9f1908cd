import visibility { Plan, Room, Wall, WallName }
import ./helpers { square, tall_room, wall, wide_room }

fn refusal(room: Room, walls: List<Wall>) -> Text {
  _ = Plan.new(room, walls) catch e { return "{e}" }
  "accepted"
}

test "walls may touch each other and the room" {
  walls: List<Wall> = [
    wall("across", 0, 5, 10, 5),
    wall("tee", 5, 5, 5, 8),
    wall("corner", 5, 8, 7, 8),
    wall("overlap", 2, 5, 6, 5),
    wall("along the side", 0, 0, 0, 10),
    wall("point", 3, 5, 3, 5),
  ]

  expect Plan.new(square(10), walls).walls == walls
}

test "a room needs an area" {
  flat = Room { left: 0, bottom: 3, right: 5, top: 3 }
  inside_out = Room { left: 5, bottom: 0, right: 0, top: 5 }
  expect Plan.new(each(flat, inside_out, square(0)), []) fails :empty_room
  expect refusal(flat, []) == "the room has no area: it needs left < right and bottom < top"
}

test "a wall can't reach past any side of the room" {
  (x, y) = each((-1, 5), (11, 5), (5, -1), (5, 11))
  stray = each(wall("stray", 5, 5, x, y), wall("stray", x, y, 5, 5))
  expect refusal(square(10), [wall("fine", 1, 1, 2, 1), stray])
    == "wall 1 (stray) reaches outside the room"
}

test "each side of an oblong room is a limit of its own" {
  room = each(wide_room, tall_room)
  Room { left, bottom, right, top } = room
  expect refusal(room, [wall("diagonal", left, bottom, right, top)]) == "accepted"

  (x, y) = each((left - 1, top), (right + 1, bottom), (right, bottom - 1), (left, top + 1))
  expect refusal(room, [wall("stray", left, bottom, x, y)])
    == "wall 0 (stray) reaches outside the room"
}

test "walls that cross are both named" {
  walls: List<Wall> = [wall("a", 1, 1, 9, 9), wall("b", 0, 9, 0, 8), wall("c", 1, 9, 9, 1)]
  expect Plan.new(square(10), walls) fails :walls_cross(
    WallName { index: 0, label: "a" },
    WallName { index: 2, label: "c" },
  )

  expect refusal(square(10), walls) == "wall 0 (a) crosses wall 2 (c)"
}
