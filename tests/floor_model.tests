// Compares the floor's areas with a slow overlay of the views' outlines.
import random
import visibility { ExactPoint, Room }
import ./cells { Cell, area_of, cells_of }
import ./helpers { at }
import ./lit_scenes { LitScene, random_lit_scene }

fn check_against_model(scene: LitScene) {
  lighting = scene.lighting()
  Room { left, bottom, right, top } = scene.room
  room = [at(left, bottom), at(right, bottom), at(right, top), at(left, top)]
  outlines = scene.views().map(view => view.outline.map(edge => edge.from))
  cells = cells_of(outlines + [room.map(corner => ExactPoint.from_point(corner))])

  count = scene.lamps.size
  expect lighting.dark_area == area_of(cells.filter(cell => lamps_in(cell, count).is_empty()))
  expect lighting.lit_area == area_of(cells.filter(cell => not lamps_in(cell, count).is_empty()))
  expect lighting.lit_alone.size == count
  for index, alone in lighting.lit_alone {
    expect alone.lamp == scene.name(index)
    expect alone.area == area_of(cells.filter(cell => lamps_in(cell, count) == [index]))
  }
}

// The lamps' outlines come first among the polygons.
fn lamps_in(cell: Cell, count: Size) -> List<Size> { cell.within.filter(index => index < count) }

test "the floor is lit as the model says" (seed: u32) {
  set_time_limit(120s)
  var rng = random.new(seed)
  check_against_model(random_lit_scene(edit rng))
}

test "so it is where far corners miss lining up by one unit" (seed: u32) {
  set_time_limit(120s)
  var rng = random.new(seed)
  check_against_model(random_lit_scene(edit rng, :nudged))
}

test "so it is where edges are too close for floats to tell apart" (seed: u32) {
  set_time_limit(120s)
  var rng = random.new(seed)
  check_against_model(random_lit_scene(edit rng, :sheared))
}
