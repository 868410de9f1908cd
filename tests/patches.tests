import visibility { ExactPoint, Lamp }
import /bench/layouts { Layout }
import ./helpers { cone, square }
import ./lit_scenes { back_to_back, booth, flat, hairline, lamp, overlaps, quarters, screen }

fn ring(corners: [ExactPoint]) -> Text { corners.map(corner => "{corner}").join(" ") }

// Writes each patch as its outline and then its holes, beside its area.
fn patches(scene: Layout) -> List<(Text, F64)> {
  scene.lighting().dark_patches.map(patch => {
    (ring(patch.outline) + patch.holes.map(hole => " less {ring(hole)}").join(""), patch.area)
  })
}

test "where two shadows overlap, there's a patch" {
  expect patches(screen()) == [("(4, 6) (6, 6) (5, 8)", 2.0)]
}

test "there's no patch where lamps' light just meets, or along a wall that's lit on both faces" {
  expect patches(each(back_to_back(), overlaps(), hairline(false))).is_empty()
}

test "with no lamps the room is one patch, whatever walls it has" {
  expect patches(Layout { ..each(back_to_back(), booth()), lamps: [] })
    == [("(0, 0) (10, 0) (10, 10) (0, 10)", 100.0)]
}

test "pieces that touch only at a point are separate patches" {
  var scene = quarters()
  expected: List<(Text, F64)> = [
    ("(5, 0) (10, 0) (10, 5) (5, 5)", 25.0),
    ("(0, 5) (5, 5) (5, 10) (0, 10)", 25.0),
  ]
  expect patches(scene) == expected
  scene.lamps.push(Lamp { ..scene.lamps[0], label: "C" })
  expect patches(scene) == expected
}

test "a hole may touch the outline" {
  expect patches(booth()) == [("(0, 0) (10, 0) (10, 10) (0, 10) less (5, 0) (3, 3) (7, 3)", 94.0)]
}

test "light that touches the outline at two points divides the patch" {
  var scene = Layout { lamps: [lamp("A", 5, 5)] }
  scene.add_ring([(5, 0), (7, 5), (5, 10), (3, 5)])
  expect patches(scene) == [
    ("(0, 0) (5, 0) (3, 5) (5, 10) (0, 10)", 40.0),
    ("(5, 0) (10, 0) (10, 10) (5, 10) (7, 5)", 40.0),
  ]
}

test "a flat with three lamps has three patches, with exact corners" {
  expect patches(flat()) == [
    ("(4000, 4000) (6000, 4000) (5500, 6000) (4000, 6000)", 3500000.0),
    ("(6800, 4000) (9000, 4000) (9000, 5625) (198400/29, 124000/29)", 59662500.0 / 29.0),
    ("(62000/9, 124000/27) (9000, 6000) (7100, 6000)", 36100000.0 / 27.0),
  ]
}

test "a patch isn't lost for being thin" {
  m = 1_000_000_000_000
  outline = "(0, 0) ({m}, {m - 1}) ({m}, {i128(m) * m}/{m + 1})"
  expect patches(hairline(true)) == [(outline, 1e12 / (2e12 + 2.0))]
}

test "patches that start at one corner are in order of their second corners" {
  // The patch that's farther counterclockwise has the lower second corner.
  scene = Layout {
    lamps: [
      lamp("A", 2, 0, cone(1, 0, 1, 1)),
      lamp("B", 2, 0, cone(0, 1, -1, 2)),
      lamp("C", 2, 0, cone(-1, 1, -1, 0)),
    ],
  }

  expect patches(scene)
    == [("(2, 0) (0, 4) (0, 2)", 2.0), ("(2, 0) (10, 8) (10, 10) (2, 10)", 48.0)]
}

test "a hole can hold a patch that has a hole, even if all of them start at one corner" {
  var scene = Layout {
    room: square(30),
    lamps: [lamp("A", 26, 5), lamp("B", 5, 26), lamp("C", 9, 9)],
  }

  scene.add_ring([(0, 0), (28, 4), (4, 28)])
  scene.add_ring([(0, 0), (20, 8), (8, 20)])
  scene.add_ring([(0, 0), (12, 9), (9, 12)])
  expect patches(scene) == [
    ("(0, 0) (30, 0) (30, 30) (0, 30) less (0, 0) (4, 28) (28, 4)", 516.0),
    ("(0, 0) (20, 8) (8, 20) less (0, 0) (9, 12) (12, 9)", 136.5),
  ]
}
