// The rules in NOTES.md, each tried on its own terms and without the model.
import random { Rng }
import visibility { Cone, ExactPoint, Plan, Point, Room, Vector, View, Wall }
import ./helpers { at, grid, name, square, walk }
import ./scenes { Scene, is_on_wall, mounted, random_cone, random_scene, unmounted_scene }

// Spreads a scene out, so that the grid has points between its walls' ends.
fn stretched(scene: Scene, factor: Int, shift: (Int, Int) = (0, 0)) -> Scene {
  low = moved(at(scene.room.left, scene.room.bottom), factor, shift)
  high = moved(at(scene.room.right, scene.room.top), factor, shift)
  Scene {
    ..scene,
    room: Room { left: low.x, bottom: low.y, right: high.x, top: high.y },
    walls: scene.walls.map(wall => Wall {
      ..wall,
      from: moved(wall.from, factor, shift),
      to: moved(wall.to, factor, shift),
    }),
    viewpoint: moved(scene.viewpoint, factor, shift),
  }
}

fn moved(point: Point, factor: Int, shift: (Int, Int)) -> Point {
  at(point.x * factor + shift.0, point.y * factor + shift.1)
}

// One corner is chosen in each eighth of the turn, so the ring surrounds the viewpoint.
fn ring_scene(edit rng: Rng) -> Scene {
  var corners = List<Point>()
  for eighth in 0..8 {
    var x = 1 + rng.below(6), y = rng.below(x)
    if eighth % 2 == 1 { (x, y) = (y + 1, x) }
    for _ in 0..eighth / 2 { (x, y) = (-y, x) }
    corners.push(at(7 + x, 7 + y))
  }

  var scene = Scene { room: square(14), walls: [], viewpoint: at(7, 7), cone: none }
  for index, corner in corners {
    next = corners[(index + 1) % 8]
    (from, to) = if rng.chance(0.5) { (corner, next) } else { (next, corner) }
    scene.walls.push(Wall { label: "ring", from, to })
  }

  rng.shuffle(edit scene.walls)
  scene
}

test "no light leaks out of a closed ring of walls" (seed: u32) {
  var rng = random.new(seed)
  var scene = ring_scene(edit rng)
  expect scene.view().outline.map(edge => name(edge.kind)) == List.filled(8, Text("ring"))

  for _ in 0..20 { scene.add_if_allowed(scene.random_wall(edit rng)) }
  view = scene.view()
  expect not view.outline.any(edge => edge.kind is :room(_))
  for point in grid(scene.room) {
    if point.x is 0 | 14 or point.y is 0 | 14 { expect not view.contains(point) }
  }
}

test "a wall that's seen edge-on changes nothing" (seed: u32) {
  var rng = random.new(seed)
  var scene = random_scene(edit rng)
  before = scene.view()
  eye = scene.viewpoint
  for _ in 0..10 {
    from = scene.random_wall(edit rng).from
    in_line = grid(scene.room).filter(to => {
      (from.x - eye.x) * (to.y - eye.y) == (from.y - eye.y) * (to.x - eye.x)
    })

    scene.add_if_allowed(Wall { label: "edge-on", from, to: in_line[rng.below(in_line.size)] })
  }

  after = scene.view()
  expect after.outline == before.outline
  expect after.walls[before.walls.size..].all(wall => wall.pieces.is_empty())
}

test "adding a wall never makes more visible" (seed: u32) {
  var rng = random.new(seed)
  var scene = random_scene(edit rng)
  for _ in 0..3 {
    before = stretched(scene, 3).view()
    scene.add_if_allowed(scene.random_wall(edit rng))
    spread = stretched(scene, 3)
    after = spread.view()
    expect grid(spread.room).all(point => before.contains(point) or not after.contains(point))
    expect after.area() <= before.area()
  }
}

test "the outline is closed, and no edge is empty or continues the one before it" (seed: u32) {
  var rng = random.new(seed)
  outline = random_scene(edit rng).view().outline
  for index, edge in outline {
    next = outline[(index + 1) % outline.size]
    expect edge.from != edge.to and edge.to == next.from
    expect edge.kind != next.kind or (edge.kind is :shadow and index == outline.size - 1)
  }
}

test "a cone and the rest of the turn share the full view between them" (seed: u32) {
  var rng = random.new(seed)
  var scene = stretched(unmounted_scene(edit rng), 2)
  scene.walls = scene.walls.filter(wall => not Scene { ..scene, cone: none }.is_split_by(wall))
  cone = random_cone(edit rng)
  full = Scene { ..scene, cone: none }.view()
  inside = Scene { ..scene, cone }.view()
  outside = Scene { ..scene, cone: Cone { from: cone.to, to: cone.from } }.view()
  expect (inside.area() + outside.area() - full.area()).abs() < 1e-9
  for point in grid(scene.room) {
    expect full.contains(point) == (inside.contains(point) or outside.contains(point))
  }
}

test "two narrower cones share a wider one's view between them" (seed: u32) {
  var rng = random.new(seed)
  scene = stretched(mounted(unmounted_scene(edit rng), edit rng), 2)
  Cone { from, to } = scene.cone else return
  rays = grid(scene.room).map(point => scene.viewpoint.toward(point))
  cut = rng.choice(rays.filter(ray => scene.looks_in(ray))) else return
  wide = scene.view()
  first = Scene { ..scene, cone: Cone { from, to: cut } }.view()
  second = Scene { ..scene, cone: Cone { from: cut, to } }.view()
  expect (first.area() + second.area() - wide.area()).abs() < 1e-9
  for point in grid(scene.room, 1) {
    expect wide.contains(point) == (first.contains(point) or second.contains(point))
  }
}

test "a lamp on a closed ring of walls never lights both its inside and its outside" (seed: u32) {
  var rng = random.new(seed)
  ring = stretched(ring_scene(edit rng), 2)
  (from_center, scene) = (ring.view(), mounted(ring, edit rng))
  view = scene.view()
  lit = grid(scene.room).filter(point => {
    view.contains(point) and not scene.walls.any(wall => is_on_wall(point, wall))
  })

  // The center sees all of the ring's inside, and nothing else.
  expect lit.all(point => from_center.contains(point) == from_center.contains(lit[0]))
  for index, wall in scene.walls {
    if is_on_wall(scene.viewpoint, wall) { expect view.walls[index].pieces.is_empty() }
  }
}

test "a scene that fills the range of coordinates has the same view, stretched" (seed: u32) {
  var rng = random.new(seed)
  scene = random_scene(edit rng)
  Room { left, bottom, right, top } = scene.room
  far = 1_000_000_000_000
  factor = 2 * far / max(right - left, top - bottom)
  (shift_x, shift_y) = (-far - left * factor, far - top * factor)
  var huge = stretched(scene, factor, (shift_x, shift_y))
  huge.cone = scene.cone.map(cone => Cone { from: lengthened(cone.from), to: lengthened(cone.to) })

  (small, large) = (scene.view().outline, huge.view().outline)
  expect large.map(edge => edge.kind) == small.map(edge => edge.kind)
  for index, edge in small {
    corner = large[index].from
    for (was, now, shift) in [(edge.from.x, corner.x, shift_x), (edge.from.y, corner.y, shift_y)] {
      expect now.numerator * was.denominator
        == (was.numerator * factor + shift * was.denominator) * now.denominator
    }
  }
}

fn lengthened(vector: Vector) -> Vector {
  factor = 1_999_999_999_983 / max(3, max(vector.x.abs(), vector.y.abs()))
  Vector { x: vector.x * factor, y: vector.y * factor }
}
