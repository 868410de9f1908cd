// Random scenes on grids so small that walls often touch, overlap and line up with the viewpoint.
import random { Rng }
import visibility { Cone, Plan, Point, Room, Vector, View, Wall }
import ./helpers { at, cone }

pub data Scene { room: Room, walls: List<Wall>, viewpoint: Point, cone: Cone? }

pub fn Scene.view(self) -> View { Plan.new(@room, @walls).view_from(@viewpoint, @cone) }

// The room is usually oblong, and its four bounds differ, so that none can stand in for another.
pub fn random_scene(edit rng: Rng) -> Scene {
  (left, bottom) = (rng.below(41) - 20, rng.below(41) - 20)
  (width, height) = (2 + rng.below(11), 2 + rng.below(11))
  var scene = Scene {
    room: Room { left, bottom, right: left + width, top: bottom + height },
    walls: [],
    viewpoint: at(left + 1 + rng.below(width - 1), bottom + 1 + rng.below(height - 1)),
    cone: if rng.chance(0.5) { random_cone(edit rng) } else { none },
  }

  for _ in 0..rng.below(30) { scene.add_if_allowed(scene.random_wall(edit rng)) }
  scene
}

// Adds the wall, unless it would cross another or split the view. The package isn't asked, or a
// wall that it wrongly refused would never be tried.
pub fn Scene.add_if_allowed(edit self, added: Wall) {
  if @is_split_by(added) or @walls.any(other => meet_inside_both(added, other)) { return }
  @walls.push(added)
}

// Whether the wall leads off from the viewpoint in a direction that's looked in.
pub fn Scene.is_split_by(self, wall: Wall) -> Bool {
  is_on_wall(@viewpoint, wall)
    and [wall.from, wall.to].any(tip => tip != @viewpoint and @looks_in(@viewpoint.toward(tip)))
}

// Whether the ray is strictly inside the cone, going by the order of their angles from +x.
pub fn Scene.looks_in(self, ray: Vector) -> Bool {
  Cone { from, to } = @cone else return true
  (is_after, is_before) = (has_smaller_angle(from, ray), has_smaller_angle(ray, to))
  if has_smaller_angle(from, to) { is_after and is_before } else { is_after or is_before }
}

fn has_smaller_angle(a: Vector, b: Vector) -> Bool {
  (is_a_low, is_b_low) = ((a.y, a.x) < (0, 0), (b.y, b.x) < (0, 0))
  if is_a_low == is_b_low { i128(a.x) * b.y > i128(a.y) * b.x } else { is_b_low }
}

pub fn is_on_wall(point: Point, wall: Wall) -> Bool {
  Wall { from, to, .. } = wall
  i128(point.x - from.x) * (to.y - from.y) == i128(point.y - from.y) * (to.x - from.x)
    and min(from.x, to.x) <= point.x <= max(from.x, to.x)
    and min(from.y, to.y) <= point.y <= max(from.y, to.y)
}

// Solves for where the two lines meet, as a fraction of the way along each wall.
pub fn meet_inside_both(a: Wall, b: Wall) -> Bool {
  (ax, ay) = (i128(a.to.x - a.from.x), i128(a.to.y - a.from.y))
  (bx, by) = (b.to.x - b.from.x, b.to.y - b.from.y)
  (gap_x, gap_y) = (i128(b.from.x - a.from.x), i128(b.from.y - a.from.y))
  whole = ax * by - ay * bx
  along_a = (gap_x * by - gap_y * bx) * whole.sign()
  along_b = (gap_x * ay - gap_y * ax) * whole.sign()
  0 < along_a < whole.abs() and 0 < along_b < whole.abs()
}

pub fn Scene.random_wall(self, edit rng: Rng) -> Wall {
  Room { left, bottom, right, top } = @room
  from = at(left + rng.below(right - left + 1), bottom + rng.below(top - bottom + 1))
  reach = if rng.chance(0.7) { 2 } else { max(right - left, top - bottom) }
  to = at(near(edit rng, from.x, reach, left, right), near(edit rng, from.y, reach, bottom, top))
  Wall { label: "w{@walls.size}", from, to }
}

fn near(edit rng: Rng, center: Int, reach: Int, smallest: Int, largest: Int) -> Int {
  low = max(center - reach, smallest)
  low + rng.below(min(center + reach, largest) - low + 1)
}

pub fn random_cone(edit rng: Rng) -> Cone {
  loop {
    [x1, y1, x2, y2] = [rng.below(7) - 3, rng.below(7) - 3, rng.below(7) - 3, rng.below(7) - 3]
    if x1 * y2 != y1 * x2 or x1 * x2 + y1 * y2 < 0 { return cone(x1, y1, x2, y2) }
  }
}
