// Compares the floor's areas and patches with a slow overlay of the views' outlines.
import random
import visibility { ExactPoint, Patch, Room }
import /bench/layouts { Layout }
import ./cells { Cell, are_joined, area_of, bend, cells_of, spot, turn, whole }
import ./helpers { at }
import ./lit_scenes { random_lit_scene, tiled_scene }

fn check_against_model(scene: Layout) {
  lighting = scene.lighting()
  Room { left, bottom, right, top } = scene.room
  room = [at(left, bottom), at(right, bottom), at(right, top), at(left, top)]
  outlines = scene.views().map(view => view.outline.map(edge => edge.from))
  rings = lighting.dark_patches.flat_map(patch => [patch.outline] + patch.holes)
  cells = cells_of(outlines + rings + [room.map(corner => ExactPoint.from_point(corner))])

  count = scene.lamps.size
  expect lighting.dark_area == area_of(cells.filter(cell => lamps_in(cell, count).is_empty()))
  expect lighting.lit_area == area_of(cells.filter(cell => not lamps_in(cell, count).is_empty()))
  expect lighting.lit_alone.size == count
  for index, alone in lighting.lit_alone {
    expect alone.lamp == scene.name(index)
    expect alone.area == area_of(cells.filter(cell => lamps_in(cell, count) == [index]))
  }

  check_patches(lighting.dark_patches, cells, count)
  expect are_in_order(lighting.dark_patches.map(patch => patch.outline))
  for patch in lighting.dark_patches {
    expect are_in_order(patch.holes)
    check_ring(patch.outline, 1)
    for hole in patch.holes { check_ring(hole, -1) }
  }
}

// Each patch has to be all of one connected piece of the dark cells, and each piece a patch.
fn check_patches(patches: [Patch], cells: [Cell], lamp_count: Size) {
  var pieces = connected(cells.filter(cell => lamps_in(cell, lamp_count).is_empty()))
  var outline = lamp_count
  for patch in patches {
    holes = List.filled_by(patch.holes.size, nth => outline + 1 + nth)
    for cell in cells {
      expect holes.count(hole => cell.within.has(hole))
        <= if cell.within.has(outline) { 1 } else { 0 }
    }

    inside = cells.filter(
      cell => cell.within.has(outline) and not holes.any(hole => cell.within.has(hole))
    )
    expect pieces.has(inside) and patch.area == area_of(inside)
    pieces.retain(piece => piece != inside)
    outline += 1 + holes.size
  }

  expect pieces.is_empty()
}

fn connected(cells: [Cell]) -> List<List<Cell>> {
  var piece_of = List.filled_by(cells.size, nth => nth)
  for later, cell in cells {
    for earlier in 0..later {
      (kept, merged) = (piece_of[earlier], piece_of[later])
      if kept != merged and are_joined(cells[earlier], cell) {
        piece_of = piece_of.map(piece => if piece == merged { kept } else { piece })
      }
    }
  }

  var pieces = Map<Int, List<Cell>>()
  for nth, cell in cells { pieces.get_or_insert(piece_of[nth], []).push(cell) }
  pieces.values()
}

fn are_in_order(rings: [List<ExactPoint>]) -> Bool {
  for nth in 1..rings.size {
    (a, b) = (rings[nth - 1], rings[nth])
    deciding = if a[0] == b[0] { 1 } else { 0 }
    if not spot(a[deciding]).is_lower(spot(b[deciding])) { return false }
  }

  true
}

// The winding is 1 for a ring that has to run counterclockwise, and -1 for clockwise.
fn check_ring(ring: [ExactPoint], winding: Int) {
  corners = ring.map(spot)
  expect corners.size >= 3 and corners[1..].all(corner => corners[0].is_lower(corner))
  var twice_area = whole(0)
  for nth, from in corners {
    onward = corners[nth + 1..] + corners[..nth]
    (to, others) = (onward[0], onward[1..])
    twice_area = twice_area.plus(bend(corners[0], from, to))
    expect turn(from, to, others[0]) != 0
    for step, other in others {
      expect other != from and other != to
      expect from.is_lower(other) != other.is_lower(to) or turn(from, to, other) != 0
      next = others.get(step + 1) else break
      expect turn(from, to, other) * turn(from, to, next) >= 0
        or turn(other, next, from) * turn(other, next, to) >= 0
    }
  }

  expect twice_area.above.sign() == winding
}

// The lamps' outlines come first among the polygons.
fn lamps_in(cell: Cell, count: Size) -> List<Size> { cell.within.filter(index => index < count) }

test "the floor is lit as the model says" (seed: u32) {
  set_time_limit(120s)
  var rng = random.new(seed)
  check_against_model(random_lit_scene(edit rng))
}

test "the floor is the model's where far corners miss lining up by one unit" (seed: u32) {
  set_time_limit(120s)
  var rng = random.new(seed)
  check_against_model(random_lit_scene(edit rng, :nudged))
}

test "the floor is the model's where edges are too close for floats to tell apart" (seed: u32) {
  set_time_limit(120s)
  var rng = random.new(seed)
  check_against_model(random_lit_scene(edit rng, :sheared))
}

test "the floor is the model's among small rooms, whose patches have holes" (seed: u32) {
  set_time_limit(120s)
  var rng = random.new(seed)
  check_against_model(tiled_scene(edit rng))
}
