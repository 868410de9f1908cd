import visibility { Plan, ViewError, Wall, WallName }
import ./helpers { at, cone, square, tall_room, walk, wall, wide_room }

fn seen_from_center(walls: List<Wall>) -> Text {
  walk(Plan.new(square(10), walls).view_from(at(5, 5)))
}

const whole_room = "(10, 0) right (10, 10) top (0, 10) left (0, 0) bottom"

test "all of an empty room is visible" { expect seen_from_center([]) == whole_room }

test "a wall casts a shadow with exact corners" {
  expect seen_from_center([wall("screen", 4, 8, 7, 8)])
    == "(10, 0) right (10, 10) top (25/3, 10) shadow (7, 8) screen (4, 8) shadow (10/3, 10) top "
      + "(0, 10) left (0, 0) bottom"
}

test "a piece isn't cut in two where the sweep starts" {
  expect seen_from_center([wall("screen", 7, 4, 7, 6)])
    == "(7, 4) screen (7, 6) shadow (10, 15/2) right (10, 10) top (0, 10) left (0, 0) bottom "
      + "(10, 0) right (10, 5/2) shadow"
}

test "no light leaks between walls that share an end" {
  diamond: List<Wall> = [
    wall("ne", 7, 5, 5, 7),
    wall("nw", 3, 5, 5, 7),
    wall("sw", 3, 5, 5, 3),
    wall("se", 7, 5, 5, 3),
  ]

  expect seen_from_center(diamond) == "(7, 5) ne (5, 7) nw (3, 5) sw (5, 3) se"
}

test "a wall that's seen edge-on hides nothing" {
  edge_on = each(
    wall("a", 6, 5, 9, 5),
    wall("b", 6, 6, 10, 10),
    wall("c", 5, 0, 5, 4),
    wall("d", 2, 3, 2, 3),
  )
  expect seen_from_center([edge_on]) == whole_room
}

test "a gap that's only one ray wide lets no light through" {
  expect seen_from_center([wall("near", 6, 7, 5, 7), wall("far", 5, 9, 3, 9)])
    == "(10, 0) right (10, 10) top (15/2, 10) shadow (6, 7) near (5, 7) shadow (5, 9) far (3, 9) "
      + "shadow (5/2, 10) top (0, 10) left (0, 0) bottom"
}

test "where walls overlap, the earlier one is named, and a side of the room comes last" {
  expect seen_from_center([wall("poster", 4, 10, 6, 10), wall("panel", 2, 10, 8, 10)])
    == "(10, 0) right (10, 10) top (8, 10) panel (6, 10) poster (4, 10) panel (2, 10) top (0, 10) "
      + "left (0, 0) bottom"
}

test "with no cone, the viewpoint has to be inside the room" {
  outside = each(at(11, 5), at(5, -1), at(0, 5), at(10, 5), at(5, 0), at(5, 10))
  expect Plan.new(square(10), []).view_from(outside) fails :viewpoint_not_inside_room
}

test "an oblong room can be viewed from just inside each corner, but not all around from a side" {
  (room, outline) = each(
    (wide_room, "(9, 2) right (9, 6) top (-3, 6) left (-3, 2) bottom"),
    (tall_room, "(6, -3) right (6, 9) top (2, 9) left (2, -3) bottom"),
  )

  (side_x, x) = each((room.left, room.left + 1), (room.right, room.right - 1))
  (side_y, y) = each((room.bottom, room.bottom + 1), (room.top, room.top - 1))
  plan = Plan.new(room, [])
  expect walk(plan.view_from(at(x, y))) == outline
  expect plan.view_from(each(at(side_x, y), at(x, side_y))) fails :viewpoint_not_inside_room
}

test "with no cone, the viewpoint can't be on a wall" {
  plan = Plan.new(square(10), [wall("far", 1, 9, 2, 9), wall("divider", 2, 2, 6, 6)])
  expect plan.view_from(each(at(2, 2), at(3, 3), at(6, 6))) fails :viewpoint_on_wall(WallName {
    index: 1,
    label: "divider",
  })
}

test "a refused view says why" {
  expect "{ViewError.viewpoint_on_wall(WallName { index: 1, label: "door" })}"
    == "the viewpoint is on wall 1 (door), where it needs a cone that faces away from that wall"
  expect "{ViewError.viewpoint_not_inside_room}"
    == "the viewpoint is outside the room, or on a side, where it needs a cone that faces away "
      + "from that side"
  expect "{ViewError.degenerate_cone}".contains("two different directions")
}

test "a corner that's just inside the room is still inside it as a float" {
  far = 1_000_000_000_000
  eye = at(10_251_976_792, 10_251_976_791)
  view = Plan.new(square(far), []).view_from(eye, cone(989_748_023_207, 989_748_023_208, -1, 0))
  corner = view.outline[0].to
  expect "{corner.x}" == "989748023207999999999999/989748023208"
  expect corner.x.to_float() == 1e12
}
