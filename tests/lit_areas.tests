import visibility { LampArea, LampName, Lighting }
import /bench/layouts { Layout }
import ./helpers { cone, wall }
import ./lit_scenes { areas, back_to_back, booth, flat, hairline, lamp, overlaps, quarters, screen }

test "only the floor that's in both lamps' shadows is dark" {
  expect areas(screen()) == [98.0, 2.0, 10.0, 10.0]
}

test "lamps whose light just meets leave no dark area" {
  expect areas(back_to_back()) == [100.0, 0.0, 40.0, 60.0]
  expect hairline(false).lighting().dark_area == 0.0
}

test "with no lamps, the whole floor is dark" {
  expect areas(Layout { ..back_to_back(), lamps: [] }) == [0.0, 100.0]
}

test "two lamps that are just alike light nothing alone" {
  var scene = quarters()
  expect areas(scene) == [50.0, 50.0, 25.0, 25.0]
  scene.lamps.push(lamp("C", 5, 5, cone(1, 0, 0, 1)))
  expect areas(scene) == [50.0, 50.0, 0.0, 25.0, 0.0]
  expect scene.lighting().lit_alone[1]
    == LampArea { lamp: LampName { index: 1, label: "B" }, area: 25.0 }
}

test "a lamp in a ring of walls lights just its inside" {
  expect areas(booth()) == [6.0, 94.0, 6.0]
}

test "walls that overlap divide the floor as one wall would" {
  expect areas(overlaps()) == [100.0, 0.0, 46.0, 46.0]
}

test "one of the flat's lamps adds no lit floor" {
  dark = 5398287500.0 / 783.0
  lit = (54e6 * 783.0 - 5398287500.0) / 783.0
  expect areas(flat()) == [lit, dark, 0.0, 157839725000.0 / 13311.0, 552512500.0 / 783.0]
}

test "a hairline gap in the largest room has just its own area" {
  expect hairline(true).lighting().dark_area == 1e12 / (2e12 + 2.0)
}

test "a lamp that sees a wall edge-on lights the floor on both sides of it" {
  scene = Layout {
    walls: [wall("screen", 4, 5, 6, 5)],
    lamps: [lamp("A", 5, 0, cone(1, 0, -1, 0)), lamp("B", 1, 5)],
  }

  expect areas(scene) == [100.0, 0.0, 0.0, 15.0]
}
