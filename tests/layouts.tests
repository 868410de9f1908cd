// Small floors of the kinds that the programs in bench/ light in full size, and light from far
// away.
import visibility { Lighting, Room }
import /bench/layouts { Layout, corridor, huts, round_car_park, square_hall }
import ./helpers { at, cone, wall }
import ./lit_scenes { along, lamp, optional }

const m = 1_000_000_000_000
const long_room = Room { left: 0, bottom: 0, right: m, top: 10 }

fn off(lighting: Lighting) -> List<Int> { lighting.left_off.map(name => name.index) }

fn alone(lighting: Lighting) -> List<F64> { lighting.lit_alone.map(entry => entry.area) }

fn outlines(lighting: Lighting) -> List<Text> {
  lighting.dark_patches.map(patch => "{patch.outline}")
}

test "two of sixteen optional lamps light a hall with one pillar, wherever it is" {
  shift = each(0, m - 12000)
  layout = square_hall(1).moved(point => at(point.x + shift, point.y + shift))
  lighting = layout.all_optional().lighting()
  expect off(lighting) == [0, 1, 3, 4, 5, 6, 7, 9, 10, 11, 12, 13, 14, 15]
  expect alone(lighting)[2] == 4720000.0 and alone(lighting)[8] == 4720000.0
  (low, high) = (shift + 6000, shift + 6400)
  expect outlines(lighting)
    == ["[({low}, {low}), ({high}, {low}), ({high}, {high}), ({low}, {high})]"]
  expect lighting.dark_area == 160000.0
}

test "four lamps around a round pillar leave just the pillar dark" {
  lighting = round_car_park(1).lighting()
  expect lighting.dark_patches.map(patch => patch.outline.size) == [32]
  expect outlines(lighting)[0].starts_with("[(6000, 5700), (6059, 5706), ")
  expect lighting.dark_area == 280700.0 and alone(lighting) == [0.0, 0.0, 0.0, 0.0]
}

test "one optional lamp lights a short corridor" {
  lighting = corridor(3).all_optional().lighting()
  expect off(lighting) == [5, 8] and lighting.dark_patches.is_empty()
  expect alone(lighting)[..3] == [6400000.0, 6400000.0, 16320000.0]
}

test "a far lamp lights what twenty near ones face away from" {
  lamps = List.filled_by(20, i => lamp("near", 10 + i, 5, cone(0, -1, 0, 1)))
  var scene = Layout { room: long_room, lamps: lamps + [lamp("far", m - 1, 5)] }
  fixed = scene.lighting()
  expect fixed.dark_patches.is_empty() and alone(fixed) == List.filled(20, 0.0) + [100.0]

  scene.lamps = scene.lamps.map(optional)
  marked = scene.lighting()
  expect off(marked) == List.filled_by(20, i => i) and alone(marked)[20] == 1e13
}

test "a far lamp lights a thin strip through a slit" {
  lighting = Layout {
    room: long_room,
    walls: [wall("low", 10, 0, 10, 4), wall("high", 10, 5, 10, 10)],
    lamps: [lamp("A", m - 1, 5)],
  }.lighting()

  y = "3999999999946/999999999989"
  expect along(lighting.sides[3].stretches) == "(0, 10) dark (0, 5) A (0, {y}) dark (0, 0)"
  expect outlines(lighting)
    == ["[(0, 0), (10, 0), (10, 4), (0, {y})]", "[(0, 5), (10, 5), (10, 10), (0, 10)]"]
}

test "an optional lamp stays on for the sides that a corner lamp sees edge-on" {
  lamps = [lamp("A", 0, 0, cone(1, 0, 0, 1)), optional(lamp("B", 5, 5))]
  lighting = Layout { lamps }.lighting()
  expect off(lighting).is_empty() and alone(lighting) == [0.0, 0.0]
  expect along(lighting.sides[0].stretches) == "(0, 0) B (10, 0)"
  expect along(lighting.sides[3].stretches) == "(0, 10) B (0, 0)"
}

test "of three optional lamps in an empty room, the first stays on" {
  lighting = Layout { lamps: [2, 5, 8].map(n => optional(lamp("lamp", n, n))) }.lighting()
  expect off(lighting) == [1, 2] and alone(lighting) == [100.0, 0.0, 0.0]
}

test "each closed hut is a hole in the one patch" {
  lighting = huts(2).lighting()
  expect alone(lighting) == List.filled(4, 7000000.0)
  expect outlines(lighting) == ["[(0, 0), (9000, 0), (9000, 9000), (0, 9000)]"]
  expect lighting.dark_patches[0].holes.size == 4 and lighting.dark_patches[0].area == 53000000.0
}
