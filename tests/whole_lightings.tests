// Small floors on which several parts of a lighting are checked together, since they have to agree
// on which lamp and which surface is which.
import visibility { Room }
import /bench/layouts { Layout }
import ./helpers { at, cone, wall }
import ./lit_scenes { along, areas, labels, lamp, left_off, optional, outlines }

const m = 1_000_000_000_000

test "lamps and surfaces keep their numbers among 200 walls, after a lamp goes off" {
  dividers = List.filled_by(199, nth => wall("divider", 2 * nth + 2, 0, 2 * nth + 2, 10))
  scene = Layout {
    room: Room { left: 0, bottom: 0, right: 400, top: 10 },
    walls: dividers + [wall("skirting", 400, 0, 0, 0)],
    lamps: [optional(lamp("L", 201, 5)), optional(lamp("L", 201, 6)), lamp("L", 399, 5)],
  }

  lighting = scene.lighting()
  expect left_off(scene) == [1] and areas(scene) == [40.0, 3960.0, 20.0, 0.0, 20.0]
  for (face, y) in [(lighting.walls[199].right, 0), (lighting.sides[2].stretches, 10)] {
    expect along(face) == "(400, {y}) L (398, {y}) dark (202, {y}) L (200, {y}) dark (0, {y})"
    expect face.flat_map(stretch => stretch.lamps) == [scene.name(2), scene.name(0)]
  }

  expect along(lighting.sides[0].stretches) == "(0, 0) dark (400, 0)"
  expect lighting.sides[1].stretches.map(stretch => stretch.lamps) == [[scene.name(2)]]
  expect lighting.dark_patches.map(patch => patch.area) == [2000.0, 1960.0]
}

test "two half turns replace a full one that's listed after them, and not one before them" {
  (west, east) = (lamp("W", 5, 5, cone(0, 1, 0, -1)), lamp("E", 5, 5, cone(0, -1, 0, 1)))
  last = Layout { lamps: [west, east, lamp("F", 2, 2)].map(optional) }
  expect left_off(last) == [2]
  expect areas(last) == [100.0, 0.0, 50.0, 50.0, 0.0]
  expect labels(last.lighting().lamps_at(at(5, 9))) == "WE"

  first = Layout { lamps: [lamp("F", 2, 2), west, east].map(optional) }
  expect left_off(first) == [1, 2]
  expect areas(first) == [100.0, 0.0, 100.0, 0.0, 0.0]
}

test "a lamp on a wall of no length lights all of its three-quarter turn" {
  scene = Layout { walls: [wall("dot", 5, 5, 5, 5)], lamps: [lamp("A", 5, 5, cone(1, 1, 1, -1))] }
  lighting = scene.lighting()
  expect lighting.lit_area == 75.0 and lighting.dark_patches[0].area == 25.0
  expect outlines(scene) == ["[(10, 0), (10, 10), (5, 5)]"]
  expect lighting.sides.map(face => along(face.stretches))
    == ["(0, 0) A (10, 0)", "(10, 0) dark (10, 10)", "(10, 10) A (0, 10)", "(0, 10) A (0, 0)"]
  expect labels(lighting.lamps_at(at(8, 8))) == "A" and lighting.lamps_at(at(8, 5)).is_empty()
}

test "a view and a lighting round the same area to the same float" {
  scene = Layout { walls: [wall("screen", 4, 8, 7, 8)], lamps: [lamp("A", 5, 5, cone(1, 1, 0, 1))] }

  expect scene.views()[0].area() == 43.0 / 6.0
  expect areas(scene) == [43.0 / 6.0, 557.0 / 6.0, 43.0 / 6.0]
  expect outlines(scene)
    == ["[(0, 0), (10, 0), (10, 10), (5, 5), (5, 8), (7, 8), (25/3, 10), (0, 10)]"]
  expect scene.lighting().dark_patches.map(patch => (patch.holes.size, patch.area))
    == [(0, 557.0 / 6.0)]
}

test "a sliver of light in the largest room has an exact area, stretch and patch" {
  scene = Layout {
    room: Room { left: -m, bottom: -m, right: m, top: m },
    lamps: [lamp("A", 0, 0, cone(1, 0, m, 1))],
  }

  lighting = scene.lighting()
  expect scene.views()[0].area() == 5e11 and areas(scene) == [5e11, 3.9999999999995e24, 5e11]
  expect along(lighting.sides[1].stretches)
    == "({m}, {-m}) dark ({m}, 0) A ({m}, 1) dark ({m}, {m})"
  expect outlines(scene)
    == ["[({-m}, {-m}), ({m}, {-m}), ({m}, 0), (0, 0), ({m}, 1), ({m}, {m}), ({-m}, {m})]"]
}

test "each face of a wall that runs downward has the lamps on its own side" {
  scene = Layout {
    room: Room { left: -10, bottom: -10, right: 0, top: 0 },
    walls: [wall("diagonal", -2, -2, -8, -8)],
    lamps: [lamp("A", -8, -2), optional(lamp("B", -7, -3)), lamp("C", -2, -8, cone(-1, 1, -1, 0))],
  }

  lighting = scene.lighting()
  expect left_off(scene) == [1] and areas(scene) == [63.0, 37.0, 54.0, 0.0, 9.0]
  expect along(lighting.walls[0].left) == "(-2, -2) dark (-5, -5) C (-8, -8)"
  expect along(lighting.walls[0].right) == "(-2, -2) A (-8, -8)"
  expect lighting.lamps_at(at(-5, -5)) == [scene.name(0), scene.name(2)]
  expect outlines(scene)
    == ["[(-8, -10), (0, -10), (0, -2), (-2, -2), (-5, -5), (-2, -8), (-8, -8)]"]
  expect lighting.dark_patches[0].area == 37.0
}

test "a refusal gives the lamp's own index, though an earlier lamp would be off" {
  scene = Layout {
    walls: [wall("partition", 4, 0, 4, 6)],
    lamps: [
      lamp("A", 2, 2),
      optional(lamp("B", 2, 2)),
      optional(lamp("C", 4, 3)),
      lamp("D", 11, 5),
    ],
  }

  message = ("{scene.lighting().lit_area} is lit") catch refusal { "{refusal}" }
  expect message
    == "lamp 2 (C): the viewpoint is on wall 0 (partition), where it needs a cone that faces away "
      + "from that wall"
}
