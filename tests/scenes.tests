// Random scenes on grids so small that walls often touch, overlap and line up with the viewpoint.
import random { Rng }
import visibility { Cone, Plan, Point, Room, View, Wall }
import ./helpers { at, cone }

pub data Scene { room: Room, walls: List<Wall>, viewpoint: Point, cone: Cone? }

pub fn Scene.view(self) -> View { Plan.new(@room, @walls).view_from(@viewpoint, @cone) }

// The room is usually oblong, and its four bounds differ, so that none can stand in for another.
pub fn random_scene(edit rng: Rng) -> Scene {
  (left, bottom) = (rng.below(41) - 20, rng.below(41) - 20)
  (width, height) = (2 + rng.below(11), 2 + rng.below(11))
  var scene = Scene {
    room: Room { left, bottom, right: left + width, top: bottom + height },
    walls: [],
    viewpoint: at(left + 1 + rng.below(width - 1), bottom + 1 + rng.below(height - 1)),
    cone: if rng.chance(0.5) { random_cone(edit rng) } else { none },
  }

  for _ in 0..rng.below(30) { scene.add_if_allowed(scene.random_wall(edit rng)) }
  scene
}

// Adds the wall, unless it would cross another or touch the viewpoint.
pub fn Scene.add_if_allowed(edit self, added: Wall) {
  walls = @walls + [added]
  plan = Plan.new(@room, walls) catch :walls_cross(_, _) { return }
  _ = plan.view_from(@viewpoint) catch :viewpoint_on_wall(_) { return }
  @walls = walls
}

pub fn Scene.random_wall(self, edit rng: Rng) -> Wall {
  Room { left, bottom, right, top } = @room
  from = at(left + rng.below(right - left + 1), bottom + rng.below(top - bottom + 1))
  reach = if rng.chance(0.7) { 2 } else { max(right - left, top - bottom) }
  to = at(near(edit rng, from.x, reach, left, right), near(edit rng, from.y, reach, bottom, top))
  Wall { label: "w{@walls.size}", from, to }
}

fn near(edit rng: Rng, center: Int, reach: Int, smallest: Int, largest: Int) -> Int {
  low = max(center - reach, smallest)
  low + rng.below(min(center + reach, largest) - low + 1)
}

pub fn random_cone(edit rng: Rng) -> Cone {
  loop {
    [x1, y1, x2, y2] = [rng.below(7) - 3, rng.below(7) - 3, rng.below(7) - 3, rng.below(7) - 3]
    if x1 * y2 != y1 * x2 or x1 * x2 + y1 * y2 < 0 { return cone(x1, y1, x2, y2) }
  }
}
