import visibility { LampError, LampName }
import /bench/layouts { Layout }
import ./helpers { at, cone, wall }
import ./lit_scenes {
  along, areas, back_to_back, hairline, labels, lamp, left_off, optional, outlines, screen,
}

test "optional lamps that each light some floor alone are on" {
  scene = Layout { ..screen(), lamps: screen().lamps.map(optional) }
  expect left_off(scene).is_empty() and areas(scene) == [98.0, 2.0, 10.0, 10.0]
  expect outlines(scene) == ["[(4, 6), (6, 6), (5, 8)]"]
}

test "an optional lamp that adds nothing is off, and the others keep their indexes" {
  var scene = screen()
  scene.lamps = [lamp("A", 2, 2), optional(lamp("B", 5, 2)), lamp("C", 8, 2)]
  lighting = scene.lighting()
  expect lighting.left_off == [scene.name(1)]
  expect areas(scene) == [98.0, 2.0, 10.0, 0.0, 10.0]
  expect lighting.lit_alone.map(alone => alone.lamp) == [0, 1, 2].map(index => scene.name(index))
  expect outlines(scene) == ["[(4, 6), (6, 6), (5, 8)]"]

  both = [LampName { index: 0, label: "A" }, LampName { index: 2, label: "C" }]
  expect lighting.lamps_at(at(5, 3)) == both
  expect lighting.walls[0].right.map(stretch => stretch.lamps) == [both]

  scene.lamps[1].is_optional = false
  expect left_off(scene).is_empty() and areas(scene) == [98.0, 2.0, 4.0, 0.0, 4.0]
}

test "a lamp that's off divides no stretch, and doesn't light its own position" {
  scene = Layout { lamps: [optional(lamp("A", 5, 5, cone(1, 0, 0, 1))), lamp("B", 2, 2)] }
  lighting = scene.lighting()
  expect left_off(scene) == [0] and areas(scene) == [100.0, 0.0, 0.0, 100.0]
  expect lighting.sides.map(face => along(face.stretches))
    == ["(0, 0) B (10, 0)", "(10, 0) B (10, 10)", "(10, 10) B (0, 10)", "(0, 10) B (0, 0)"]
  expect labels(lighting.lamps_at(at(5, 5))) == "B"
}

test "a lamp that isn't optional is on, though it adds nothing" {
  scene = Layout { lamps: [lamp("A", 5, 5, cone(1, 0, 0, 1)), optional(lamp("B", 2, 2))] }
  expect left_off(scene).is_empty() and areas(scene) == [100.0, 0.0, 0.0, 75.0]
  expect along(scene.lighting().sides[1].stretches) == "(10, 0) B (10, 5) AB (10, 10)"
}

test "the lamps that are off are listed in order" {
  scene = Layout {
    walls: [wall("partition", 4, 0, 4, 10)],
    lamps: [optional(lamp("A", 1, 5)), lamp("B", 2, 5), lamp("C", 6, 5), optional(lamp("D", 8, 5))],
  }

  lighting = scene.lighting()
  expect lighting.left_off == [scene.name(0), scene.name(3)]
  expect areas(scene) == [100.0, 0.0, 0.0, 40.0, 60.0, 0.0] and outlines(scene).is_empty()
  expect along(lighting.walls[0].left) == "(4, 0) B (4, 10)"
  expect along(lighting.walls[0].right) == "(4, 0) C (4, 10)"
}

test "an optional lamp is on for a hairline gap, and off where the others just meet" {
  var gap = hairline(true), closed = hairline(false)
  gap.lamps.push(optional(lamp("C", 0, 0, cone(1, 0, 0, 1))))
  expect left_off(gap).is_empty() and outlines(gap).is_empty()
  expect gap.lighting().lit_alone[2].area == 1e12 / (2e12 + 2.0)

  closed.lamps.push(gap.lamps[2])
  expect left_off(closed) == [2] and outlines(closed).is_empty()
  expect closed.lighting().sides[1].stretches.map(stretch => labels(stretch.lamps)) == ["A", "B"]
}

test "an optional lamp whose view is refused fails the call" {
  scene = Layout { lamps: [lamp("A", 5, 5), optional(lamp("B", 11, 5))] }
  expect scene.lighting() fails LampError {
    lamp: LampName { index: 1, label: "B" },
    reason: :viewpoint_not_inside_room,
  }
}

test "none is off if an optional lamp is the only one, or there are no lamps" {
  only = Layout { lamps: [optional(lamp("A", 5, 5))] }
  expect left_off(only).is_empty() and areas(only) == [100.0, 0.0, 100.0]
  unlit = Layout { lamps: [] }
  expect left_off(unlit).is_empty() and areas(unlit) == [0.0, 100.0]
}

test "of optional lamps that could each stand in for the others, the first stays on" {
  scene = Layout { lamps: [lamp("A", 5, 5), lamp("B", 5, 5), lamp("C", 2, 2)].map(optional) }
  expect left_off(scene) == [1, 2] and areas(scene) == [100.0, 0.0, 100.0, 0.0, 0.0]
}

test "an optional lamp is on for dark floor that touches none of its own edges" {
  // Four cones go around the square from (4, 4) to (6, 6), and light everything else.
  scene = Layout {
    lamps: [
      lamp("A", 6, 4, cone(1, 0, 0, 1)),
      lamp("B", 6, 6, cone(0, 1, -1, 0)),
      lamp("C", 4, 6, cone(-1, 0, 0, -1)),
      lamp("D", 4, 4, cone(0, -1, 1, 0)),
      optional(lamp("E", 1, 2)),
    ],
  }

  expect left_off(scene).is_empty() and areas(scene) == [100.0, 0.0, 0.0, 0.0, 0.0, 0.0, 4.0]

  // It's still on after other lamps with just the same edges have gone off.
  doubled = Layout { lamps: scene.lamps + scene.lamps[..4].map(optional) }
  expect left_off(doubled) == [5, 6, 7, 8] and doubled.lighting().lit_alone[4].area == 4.0
}

test "an optional lamp stays on for a face that the others see edge-on" {
  // A and B hang on the partition, and light all of the floor but neither of its faces.
  var scene = back_to_back()
  scene.lamps += [lamp("C", 1, 3), lamp("D", 2, 3)].map(optional)
  expect left_off(scene) == [3] and scene.lighting().lit_alone[2].area == 0.0
  expect along(scene.lighting().walls[0].left) == "(4, 0) C (4, 6)"
}

test "an optional lamp stays on for a side of the room that the others see edge-on" {
  scene = Layout { lamps: [optional(lamp("A", 5, 5)), lamp("B", 5, 0, cone(1, 0, -1, 0))] }
  expect left_off(scene).is_empty() and areas(scene) == [100.0, 0.0, 0.0, 0.0]
  expect along(scene.lighting().sides[0].stretches) == "(0, 0) A (10, 0)"
}

test "an optional lamp is off if others share the lighting of a side that one sees edge-on" {
  scene = Layout {
    lamps: [
      optional(lamp("A", 5, 5)),
      lamp("B", 5, 0, cone(1, 0, -1, 0)),
      lamp("C", 5, 1, cone(-1, 0, 0, -1)),
      lamp("D", 5, 1, cone(0, -1, 1, 0)),
    ],
  }

  expect left_off(scene) == [0]
  expect along(scene.lighting().sides[0].stretches) == "(0, 0) C (5, 0) D (10, 0)"
}

test "an optional lamp stays on for the sides that a corner lamp sees edge-on" {
  scene = Layout { lamps: [lamp("A", 0, 0, cone(1, 0, 0, 1)), optional(lamp("B", 5, 5))] }
  expect left_off(scene).is_empty() and areas(scene) == [100.0, 0.0, 0.0, 0.0]
  sides = scene.lighting().sides
  expect along(sides[0].stretches) == "(0, 0) B (10, 0)"
  expect along(sides[3].stretches) == "(0, 10) B (0, 0)"
}

test "of three optional lamps in an empty room, the first stays on" {
  scene = Layout { lamps: [2, 5, 8].map(n => optional(lamp("lamp", n, n))) }
  expect left_off(scene) == [1, 2] and areas(scene) == [100.0, 0.0, 100.0, 0.0, 0.0]
}
