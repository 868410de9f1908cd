// The rules in NOTES.md for several lamps, each tried on its own terms and without the model.
import random
import visibility { ExactPoint, Lighting, Patch, Point, Stretch }
import /bench/layouts { Layout }
import ./cells { Spot, spot, turn }
import ./helpers { grid }
import ./lit_scenes { any_scene, faces, marked, random_lamp, random_lit_scene }
import ./scenes { Scene, meet_inside_both }

// Lists the ends of a face's dark stretches, each pair with the lower one first.
fn dark_parts(face: [Stretch]) -> List<(Spot, Spot)> {
  face.filter(stretch => stretch.lamps.is_empty()).map(stretch => {
    (from, to) = (spot(stretch.from), spot(stretch.to))
    if from.is_lower(to) { (from, to) } else { (to, from) }
  })
}

test "adding a lamp never darkens a face or raises the dark area" (seed: u32) {
  var rng = random.new(seed)
  var scene = any_scene(edit rng)
  before = scene.lighting()
  scene.lamps.push(random_lamp(scene, edit rng))
  after = scene.lighting()
  check_nothing_darkens(before, after)
  for index, alone in before.lit_alone { expect after.lit_alone[index].area <= alone.area }
}

test "adding a lamp anywhere among optional ones never darkens anything" (seed: u32) {
  var rng = random.new(seed)
  scene = marked(any_scene(edit rng), edit rng)
  lighting = scene.lighting()
  for index in 0..scene.lamps.size {
    var fewer = copy scene
    _ = fewer.lamps.remove(index)
    check_nothing_darkens(fewer.lighting(), lighting)
  }
}

fn check_nothing_darkens(before: Lighting, after: Lighting) {
  expect after.dark_area <= before.dark_area and after.lit_area >= before.lit_area
  earlier = faces(before).map(dark_parts)
  for nth, face in faces(after) {
    for (from, to) in dark_parts(face) {
      expect earlier[nth].any(((low, high)) => not from.is_lower(low) and not high.is_lower(to))
    }
  }
}

test "adding a wall never lowers the dark area" (seed: u32) {
  var rng = random.new(seed)
  var scene = any_scene(edit rng)
  for _ in 0..3 {
    seen = scene.lamps.map(lamp => {
      Scene { room: scene.room, walls: [], viewpoint: lamp.viewpoint, cone: lamp.cone }
    })

    added = seen.first()?.random_wall(edit rng) else return
    if seen.any(view => view.is_split_by(added)) { continue }
    if scene.walls.any(other => meet_inside_both(added, other)) { continue }
    before = scene.lighting()
    scene.walls.insert(rng.below(scene.walls.size + 1), added)
    after = scene.lighting()
    expect after.dark_area >= before.dark_area and after.lit_area <= before.lit_area
  }
}

test "reordering the lamps changes no patch, and neither the lit nor the dark area" (seed: u32) {
  var rng = random.new(seed)
  scene = any_scene(edit rng)
  var order = List.filled_by(scene.lamps.size, index => index)
  rng.shuffle(edit order)
  before = scene.lighting()
  after = Layout { ..scene, lamps: order.map(index => scene.lamps[index]) }.lighting()
  expect after.dark_patches == before.dark_patches
  expect after.lit_area == before.lit_area and after.dark_area == before.dark_area
  expect after.lit_alone.map(alone => alone.area)
    == order.map(index => before.lit_alone[index].area)
}

test "a lamp can be spared if it lights nothing alone" (seed: u32) {
  var rng = random.new(seed)
  scene = any_scene(edit rng)
  all = scene.lighting()
  for index, alone in all.lit_alone {
    var fewer = copy scene
    _ = fewer.lamps.remove(index)
    expect (fewer.lighting().dark_patches == all.dark_patches) == (alone.area == 0.0)
  }
}

// Returns none for a point that's on the ring.
fn is_within(ring: [ExactPoint], point: Point) -> Bool? {
  here = spot(ExactPoint.from_point(point))
  var is_inside = false
  for nth, corner in ring {
    (a, b) = (spot(corner), spot(ring[(nth + 1) % ring.size]))
    (low, high) = if a.is_lower(b) { (a, b) } else { (b, a) }
    if here.is_lower(low) or high.is_lower(here) { continue }
    side = turn(low, high, here)
    if side == 0 { return none }
    if side > 0 and here != high { is_inside = not is_inside }
  }

  is_inside
}

fn count_holding(patches: [Patch], point: Point) -> Int? {
  var count = 0
  for patch in patches {
    if try is_within(patch.outline, point) { count += 1 }
    for hole in patch.holes {
      if try is_within(hole, point) { count -= 1 }
    }
  }

  count
}

test "a point that's on no patch's rim is in a patch just if no lamp lights it" (seed: u32) {
  var rng = random.new(seed)
  scene = random_lit_scene(edit rng)
  lighting = scene.lighting()
  for point in grid(scene.room) {
    count = count_holding(lighting.dark_patches, point) else continue
    expect count == if lighting.lamps_at(point).is_empty() { 1 } else { 0 }
  }
}
