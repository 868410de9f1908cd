// Random scenes on grids so small that walls often touch, overlap and line up with the viewpoint.
import random { Rng }
import visibility { Cone, Plan, Point, Room, Vector, View, ViewError, Wall, WallName }
import ./helpers { at, cone, wall }

pub data Scene { room: Room, walls: List<Wall>, viewpoint: Point, cone: Cone? }

pub fn Scene.view(self) -> View { Plan.new(@room, @walls).view_from(@viewpoint, @cone) }

pub fn random_scene(edit rng: Rng) -> Scene {
  sometimes_mounted(unmounted_scene(edit rng), edit rng)
}

// The room is usually oblong, and its four bounds differ, so that none can stand in for another.
pub fn unmounted_scene(edit rng: Rng) -> Scene {
  (left, bottom) = (rng.below(41) - 20, rng.below(41) - 20)
  (width, height) = (2 + rng.below(11), 2 + rng.below(11))
  var scene = Scene {
    room: Room { left, bottom, right: left + width, top: bottom + height },
    walls: [],
    viewpoint: at(left + 1 + rng.below(width - 1), bottom + 1 + rng.below(height - 1)),
    cone: if rng.chance(0.5) { random_cone(edit rng) } else { none },
  }

  for _ in 0..rng.below(30) { scene.add_if_allowed(scene.random_wall(edit rng)) }
  scene
}

pub fn sometimes_mounted(scene: Scene, edit rng: Rng) -> Scene {
  if rng.below(3) == 0 { mounted(scene, edit rng) } else { scene }
}

// Moves the viewpoint onto a wall or a side, with a cone that's allowed there.
pub fn mounted(scene: Scene, edit rng: Rng) -> Scene {
  loop {
    moved = scene.on_a_surface(edit rng)
    if moved.refusal() is none { return moved }
  }
}

// Moves the viewpoint onto a wall or a side, often at an end, and aims it whether that's allowed or
// not.
pub fn Scene.on_a_surface(self, edit rng: Rng) -> Scene {
  surfaces = @walls_and_sides()
  Wall { from, to, .. } = surfaces[rng.below(surfaces.size)]
  steps = max((to.x - from.x).gcd(to.y - from.y), 1)
  step = if rng.chance(0.4) { steps * rng.below(2) } else { rng.below(steps + 1) }
  viewpoint = at(from.x + (to.x - from.x) / steps * step, from.y + (to.y - from.y) / steps * step)
  tips =
    surfaces.filter(other => is_on_wall(viewpoint, other)).flat_map(held => [held.from, held.to])
  aim = Cone {
    from: cone_side(edit rng, viewpoint, tips),
    to: cone_side(edit rng, viewpoint, tips),
  }

  Scene { ..self, viewpoint, cone: if rng.chance(0.9) { aim } else { none } }
}

// Usually points at one of the tips, or misses it by one unit.
fn cone_side(edit rng: Rng, viewpoint: Point, tips: [Point]) -> Vector {
  if rng.chance(0.3) { return random_cone(edit rng).from }
  tip = tips[rng.below(tips.size)]
  (miss, far) = (rng.below(2), 1_000_000_000_000)
  viewpoint.toward(
    at(near(edit rng, tip.x, miss, -far, far), near(edit rng, tip.y, miss, -far, far))
  )
}

pub fn Scene.walls_and_sides(self) -> List<Wall> {
  Room { left, bottom, right, top } = @room
  @walls + [
    wall("bottom", left, bottom, right, bottom),
    wall("right", right, bottom, right, top),
    wall("top", left, top, right, top),
    wall("left", left, bottom, left, top),
  ]
}

// Says why the view has to be refused, without asking the package.
pub fn Scene.refusal(self) -> ViewError? {
  if @cone is some(Cone { from, to }) {
    is_empty = [from, to].any(side => (side.x, side.y) == (0, 0))
    if is_empty or not (has_smaller_angle(from, to) or has_smaller_angle(to, from)) {
      return :degenerate_cone
    }
  }

  if not @looks_into_room() { return :viewpoint_not_inside_room }
  index = try @walls.find_where(other => @is_split_by(other))
  :viewpoint_on_wall(WallName { index, label: @walls[index].label })
}

// A view that no side splits looks wholly into the room or wholly out, so one direction decides.
fn Scene.looks_into_room(self) -> Bool {
  if @walls_and_sides().last_items(4).any(side => @is_split_by(side)) { return false }
  aim = @cone else cone(1, 0, 0, 1)
  (from, to) = (aim.from, aim.to)
  is_narrow = i128(from.x) * to.y > i128(from.y) * to.x
  (dx, dy) = if is_narrow { (from.x + to.x, from.y + to.y) } else { (-from.y, from.x) }

  // This is half a unit from the viewpoint, in doubled coordinates.
  (x, y) = (2 * @viewpoint.x + dx.sign(), 2 * @viewpoint.y + dy.sign())
  2 * @room.left < x < 2 * @room.right and 2 * @room.bottom < y < 2 * @room.top
}

// Adds the wall, unless it would cross another or split the view. The package isn't asked, or a
// wall that it wrongly refused would never be tried.
pub fn Scene.add_if_allowed(edit self, added: Wall) {
  if @is_split_by(added) or @walls.any(other => meet_inside_both(added, other)) { return }
  @walls.push(added)
}

// Whether the wall leads off from the viewpoint in a direction that's looked in.
pub fn Scene.is_split_by(self, held: Wall) -> Bool {
  is_on_wall(@viewpoint, held)
    and [held.from, held.to].any(tip => @looks_in(@viewpoint.toward(tip)))
}

// Whether the ray is strictly inside the cone, going by the order of their angles from +x.
pub fn Scene.looks_in(self, ray: Vector) -> Bool {
  if (ray.x, ray.y) == (0, 0) { return false }
  Cone { from, to } = @cone else return true
  (is_after, is_before) = (has_smaller_angle(from, ray), has_smaller_angle(ray, to))
  if has_smaller_angle(from, to) { is_after and is_before } else { is_after or is_before }
}

fn has_smaller_angle(a: Vector, b: Vector) -> Bool {
  (is_a_low, is_b_low) = ((a.y, a.x) < (0, 0), (b.y, b.x) < (0, 0))
  if is_a_low == is_b_low { i128(a.x) * b.y > i128(a.y) * b.x } else { is_b_low }
}

pub fn is_on_wall(point: Point, wall: Wall) -> Bool {
  Wall { from, to, .. } = wall
  i128(point.x - from.x) * (to.y - from.y) == i128(point.y - from.y) * (to.x - from.x)
    and min(from.x, to.x) <= point.x <= max(from.x, to.x)
    and min(from.y, to.y) <= point.y <= max(from.y, to.y)
}

// Solves for where the two lines meet, as a fraction of the way along each wall.
pub fn meet_inside_both(a: Wall, b: Wall) -> Bool {
  (ax, ay) = (i128(a.to.x - a.from.x), i128(a.to.y - a.from.y))
  (bx, by) = (b.to.x - b.from.x, b.to.y - b.from.y)
  (gap_x, gap_y) = (i128(b.from.x - a.from.x), i128(b.from.y - a.from.y))
  whole = ax * by - ay * bx
  along_a = (gap_x * by - gap_y * bx) * whole.sign()
  along_b = (gap_x * ay - gap_y * ax) * whole.sign()
  0 < along_a < whole.abs() and 0 < along_b < whole.abs()
}

pub fn Scene.random_wall(self, edit rng: Rng) -> Wall {
  Room { left, bottom, right, top } = @room
  from = at(left + rng.below(right - left + 1), bottom + rng.below(top - bottom + 1))
  spread = if rng.chance(0.7) { 2 } else { max(right - left, top - bottom) }
  to = at(near(edit rng, from.x, spread, left, right), near(edit rng, from.y, spread, bottom, top))
  Wall { label: "w{@walls.size}", from, to }
}

fn near(edit rng: Rng, center: Int, spread: Int, smallest: Int, largest: Int) -> Int {
  low = max(center - spread, smallest)
  low + rng.below(min(center + spread, largest) - low + 1)
}

pub fn random_cone(edit rng: Rng) -> Cone {
  loop {
    [x1, y1, x2, y2] = [rng.below(7) - 3, rng.below(7) - 3, rng.below(7) - 3, rng.below(7) - 3]
    if x1 * y2 != y1 * x2 or x1 * x2 + y1 * y2 < 0 { return cone(x1, y1, x2, y2) }
  }
}
