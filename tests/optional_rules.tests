// Checks optional lamps against plans that are lit with no lamp marked, which floor_model.tests and
// stretches.tests compare with slow models.
import random { Rng }
import visibility { Lamp, LampName, Lighting, Stretch }
import /bench/layouts { Layout }
import ./helpers { cone, grid, square }
import ./lit_scenes { any_scene, faces, lamp, marked, random_lamp, random_lit_scene }

// There are a few more lamps than usual, so that several often cover for one another.
fn crowded(take scene: Layout, edit rng: Rng) -> Layout {
  for _ in 0..rng.below(4) { scene.lamps.push(random_lamp(scene, edit rng)) }
  marked(scene, edit rng)
}

fn all_names(scene: Layout) -> List<LampName> {
  List.filled_by(scene.lamps.size, index => scene.name(index))
}

fn lamps_on(scene: Layout, lighting: Lighting) -> List<LampName> {
  all_names(scene).filter(name => not lighting.left_off.has(name))
}

// Lights the plan with just these lamps, and none of them marked.
fn lit_by(scene: Layout, names: [LampName]) -> Lighting {
  lamps = names.map(name => Lamp { ..scene.lamps[name.index], is_optional: false })
  Layout { ..scene, lamps }.lighting()
}

// Whether the lamp at this position is the only one to light some floor, or some stretch.
fn adds_light(lighting: Lighting, position: Size) -> Bool {
  alone = lighting.lit_alone[position]
  alone.area > 0.0
    or faces(lighting).any(face => face.any(stretch => stretch.lamps == [alone.lamp]))
}

test "the lamps that are off are those that one would take out by hand, last first" (seed: u32) {
  var rng = random.new(seed)
  check_by_hand(crowded(any_scene(edit rng), edit rng))
}

// The cones mostly face away from the middle, and often share a side. So a lamp that looks all
// around may light an island there that touches none of its own edges, or come to as others go off.
test "the same lamps are off as by hand where one lamp alone lights an island" (seed: u32) {
  set_time_limit(120s)
  var rng = random.new(seed)
  var scene = Layout { room: square(20), lamps: [] }
  for (x, y) in [(1, 0), (0, 1), (-1, 0), (0, -1), (1, 1), (-1, -1)] {
    for _ in 0..rng.between(1, 3) {
      (out, aside) = (rng.between(-1, 2), rng.between(-3, 3))
      scene.lamps.push(
        lamp("cone", 10 + out * x - aside * y, 10 + out * y + aside * x, cone(y, -x, -y, x))
      )
    }
  }

  for _ in 0..rng.between(1, 3) {
    scene.lamps.push(lamp("flood", rng.between(1, 19), rng.between(1, 19)))
  }

  rng.shuffle(edit scene.lamps)
  check_by_hand(marked(scene, edit rng))
}

fn check_by_hand(scene: Layout) {
  var kept = all_names(scene)
  for index, given in reverse scene.lamps {
    if given.is_optional and not adds_light(lit_by(scene, kept), index) { _ = kept.remove(index) }
  }

  expect scene.lighting().left_off == all_names(scene).filter(name => not kept.has(name))
}

test "no optional lamp that's on could be spared, and none that's off is missed" (seed: u32) {
  var rng = random.new(seed)
  scene = crowded(any_scene(edit rng), edit rng)
  lighting = scene.lighting()
  on = lamps_on(scene, lighting)
  for name in on {
    if scene.lamps[name.index].is_optional { expect adds_light(lighting, name.index) }
  }

  for name in lighting.left_off {
    expect scene.lamps[name.index].is_optional
    expect not adds_light(lit_by(scene, on + [name]), on.size)
  }

  expect lighting.dark_patches == lit_by(scene, all_names(scene)).dark_patches
}

test "the floor and the faces are as the lamps that are on would light them" (seed: u32) {
  var rng = random.new(seed)
  scene = crowded(any_scene(edit rng), edit rng)
  lighting = scene.lighting()
  on = lamps_on(scene, lighting)
  plain = lit_by(scene, on)
  expect lighting.lit_area == plain.lit_area and lighting.dark_area == plain.dark_area
  expect lighting.dark_patches == plain.dark_patches
  expect lighting.lit_alone.map(alone => alone.lamp) == all_names(scene)
  expect lighting.left_off.all(name => lighting.lit_alone[name.index].area == 0.0)
  expect on.map(name => lighting.lit_alone[name.index].area)
    == plain.lit_alone.map(alone => alone.area)
  expect faces(lighting) == faces(plain).map(face => {
    face.map(stretch => Stretch { ..stretch, lamps: stretch.lamps.map(name => on[name.index]) })
  })
}

test "a point's lamps are among those that are on, and leaving lamps off darkens none" (seed: u32) {
  var rng = random.new(seed)
  scene = crowded(random_lit_scene(edit rng), edit rng)
  (lighting, views) = (scene.lighting(), scene.views())
  on = lamps_on(scene, lighting)
  for point in grid(scene.room, 1) {
    found = lighting.lamps_at(point)
    expect found == on.filter(name => views[name.index].contains(point))
    expect found.is_empty() != views.any(view => view.contains(point))
  }
}

test "reordering optional lamps changes no patch, and neither area" (seed: u32) {
  var rng = random.new(seed)
  var scene = crowded(any_scene(edit rng), edit rng)
  before = scene.lighting()
  rng.shuffle(edit scene.lamps)
  after = scene.lighting()
  expect after.dark_patches == before.dark_patches
  expect after.lit_area == before.lit_area and after.dark_area == before.dark_area
}
