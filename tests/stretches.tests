import random
import visibility { ExactPoint, Fraction, Piece, Point, Room, Side, Stretch }
import /bench/layouts { Layout }
import ./helpers { at, compare_products, wall }
import ./lit_scenes {
  Scale, along, back_to_back, booth, flat, hairline, labels, lamp, overlaps, random_lamp,
  random_lit_scene, screen, tiled_scene,
}

test "a screen is lit on one face, and its two shadows divide the far side" {
  lighting = screen().lighting()
  expect along(lighting.walls[0].left) == "(4, 6) dark (6, 6)"
  expect along(lighting.walls[0].right) == "(4, 6) AB (6, 6)"
  expect lighting.sides.map(face => face.side) == [:bottom, :right, :top, :left]
  expect along(lighting.sides[2].stretches) == "(10, 10) B (6, 10) AB (4, 10) A (0, 10)"
}

test "a wall that's seen edge-on is dark on both faces" {
  faces = back_to_back().lighting().walls[0]
  expect along(faces.left) == "(4, 0) dark (4, 6)" and along(faces.right) == "(4, 0) dark (4, 6)"
}

test "a lamp inside a ring of walls lights their inner faces" {
  walls = booth().lighting().walls
  expect walls.map(faces => along(faces.left))
    == ["(5, 0) A (7, 3)", "(7, 3) A (3, 3)", "(3, 3) A (5, 0)"]
  expect walls.map(faces => along(faces.right))
    == ["(5, 0) dark (7, 3)", "(7, 3) dark (3, 3)", "(3, 3) dark (5, 0)"]
}

test "a side under a wall is dark there, and so is a wall under an earlier one" {
  lighting = overlaps().lighting()
  expect along(lighting.sides[0].stretches) == "(0, 0) A (2, 0) dark (6, 0) A (10, 0)"
  expect lighting.walls.map(faces => along(faces.left))
    == ["(2, 0) A (6, 0)", "(2, 5) B (6, 5)", "(8, 5) A (6, 5) dark (4, 5)"]
  expect lighting.walls.map(faces => along(faces.right))
    == ["(2, 0) dark (6, 0)", "(2, 5) A (6, 5)", "(8, 5) B (6, 5) dark (4, 5)"]
}

test "a stretch can end between points of the grid" {
  expect along(flat().lighting().walls[2].right)
    == "(4000, 4000) B (80000/17, 4000) BC (6000, 4000)"
}

test "a hairline gap between two lamps is a stretch, and there's none where they just meet" {
  right_side = hairline(true).lighting().sides[1].stretches
  expect right_side.map(stretch => labels(stretch.lamps)) == ["A", "", "B"]
  closed = hairline(false).lighting().sides[1].stretches
  expect closed.map(stretch => labels(stretch.lamps)) == ["A", "B"]
}

test "a wall of no length has no stretches" {
  faces = Layout { walls: [wall("dot", 3, 3, 3, 3)], lamps: [lamp("A", 5, 5)] }.lighting().walls
  expect faces.map(dot => (dot.label, dot.left.size, dot.right.size)) == [("dot", 0, 0)]
}

// Reads one lamp's pieces back from a face, by joining the stretches that name it.
fn pieces_lit_by(face: [Stretch], index: Size) -> List<Piece> {
  var pieces = List<Piece>()
  for stretch in face.filter(stretch => stretch.lamps.any(name => name.index == index)) {
    if pieces.last()?.to == stretch.from {
      pieces[pieces.size - 1].to = stretch.to
    } else {
      pieces.push(Piece { from: stretch.from, to: stretch.to })
    }
  }

  pieces
}

fn compare(a: Fraction, b: Fraction) -> Int {
  compare_products(a.numerator, b.denominator, b.numerator, a.denominator)
}

fn check_division(scene: Layout, face: [Stretch], start: Point, end: Point) {
  var reached = ExactPoint.from_point(start)
  for nth, stretch in face {
    expect stretch.from == reached and face.get(nth + 1)?.lamps != stretch.lamps
    expect compare(stretch.to.x, reached.x) == (end.x - start.x).sign()
    expect compare(stretch.to.y, reached.y) == (end.y - start.y).sign()
    expect stretch.lamps == Set.of(stretch.lamps.map(name => name.index))
      .keys()
      .sorted()
      .map(index => scene.name(index))
    reached = stretch.to
  }

  expect reached == ExactPoint.from_point(end) and face.is_empty() == (start == end)
}

test "stretches divide each face, and hold just the pieces of each lamp's view" (seed: u32) {
  var rng = random.new(seed)
  check_against_views(random_lit_scene(edit rng, each(Scale.all)))
}

// A lighting leaves out the walls that are beyond a lamp's reach, and a view never does.
test "stretches match the views among hundreds of walls, however far each lamp sees" (seed: u32) {
  set_time_limit(120s)
  var rng = random.new(seed)
  var scene = tiled_scene(edit rng, if rng.chance(0.2) { 24 } else { 10 })
  kept = rng.float()
  scene.walls.retain(_ => rng.chance(0.3 + kept))

  // Some walls are listed twice, and then only the earlier one is lit.
  scene.walls += rng.sample(scene.walls, 40)
  rng.shuffle(edit scene.walls)
  scene.lamps = rng.sample(scene.lamps, 3)
  scene.lamps.push(random_lamp(scene, edit rng))
  check_against_views(scene)
}

fn check_against_views(scene: Layout) {
  (lighting, views) = (scene.lighting(), scene.views())
  expect lighting.walls.map(faces => faces.label) == scene.walls.map(given => given.label)
  for number, faces in lighting.walls {
    (from, to) = (scene.walls[number].from, scene.walls[number].to)
    check_division(scene, faces.left, from, to)
    check_division(scene, faces.right, from, to)
    for index, view in views {
      eye = view.viewpoint
      is_left = i128(to.x - from.x) * (eye.y - from.y) > i128(to.y - from.y) * (eye.x - from.x)
      (front, back) = if is_left { (faces.left, faces.right) } else { (faces.right, faces.left) }
      expect pieces_lit_by(front, index) == view.walls[number].pieces
      expect pieces_lit_by(back, index).is_empty()
    }
  }

  Room { left, bottom, right, top } = scene.room
  corners = [at(left, bottom), at(right, bottom), at(right, top), at(left, top)]
  for nth, face in lighting.sides {
    check_division(scene, face.stretches, corners[nth], corners[(nth + 1) % 4])
    for index, view in views {
      edges = view.outline.filter(edge => edge.kind == :room(Side.all[nth]))
      found = pieces_lit_by(face.stretches, index)
      expect found.size == edges.size
      expect edges.all(edge => found.has(Piece { from: edge.from, to: edge.to }))
    }
  }
}
