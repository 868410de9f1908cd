// A lighting tries the nearest lamps first, and still mustn't miss light that comes from far away.
import visibility { Room }
import /bench/layouts { Layout }
import ./helpers { cone, wall }
import ./lit_scenes { along, areas, lamp, left_off, outlines }

const m = 1_000_000_000_000
const long_room = Room { left: 0, bottom: 0, right: m, top: 10 }

test "a far lamp lights what twenty near ones face away from" {
  near = List.filled_by(20, i => lamp("near", 10 + i, 5, cone(0, -1, 0, 1)))
  fixed = Layout { room: long_room, lamps: near + [lamp("far", m - 1, 5)] }
  expect outlines(fixed).is_empty() and areas(fixed)[2..] == List.filled(20, 0.0) + [100.0]

  marked = fixed.all_optional()
  expect left_off(marked) == List.filled_by(20, i => i)
  expect marked.lighting().lit_alone[20].area == 1e13
}

test "a far lamp lights a thin strip through a slit" {
  scene = Layout {
    room: long_room,
    walls: [wall("low", 10, 0, 10, 4), wall("high", 10, 5, 10, 10)],
    lamps: [lamp("A", m - 1, 5)],
  }

  y = "3999999999946/999999999989"
  expect along(scene.lighting().sides[3].stretches) == "(0, 10) dark (0, 5) A (0, {y}) dark (0, 0)"
  expect outlines(scene)
    == ["[(0, 0), (10, 0), (10, 4), (0, {y})]", "[(0, 5), (10, 5), (10, 10), (0, 10)]"]
}
