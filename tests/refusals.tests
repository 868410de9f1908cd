import random
import visibility { ViewError, Wall, WallName }
import ./near_misses { nudged_scene, points_near_corners, sheared_scene }
import ./scenes { Scene, meet_inside_both, random_scene }

// Whether the package refuses the wall if it has to, for the right reason, and otherwise accepts
// it.
fn is_judged_rightly(scene: Scene, added: Wall) -> Bool {
  name = WallName { index: scene.walls.size, label: added.label }
  does_cross = scene.walls.any(other => meet_inside_both(added, other))
  does_split = scene.is_split_by(added)
  _ = Scene { ..scene, walls: scene.walls + [added] }.view() catch e {
    return match e {
      :walls_cross(first, second) =>
        second == name and meet_inside_both(added, scene.walls[first.index])
      :viewpoint_on_wall(wall) => wall == name and does_split and not does_cross
      else => false
    }
  }

  not does_cross and not does_split
}

test "a wall is refused just when it crosses another or leads off into the view" (seed: u32) {
  var rng = random.new(seed)
  scene = random_scene(edit rng)
  for _ in 0..10 { expect is_judged_rightly(scene, scene.random_wall(edit rng)) }
}

test "a wall that ends one unit from a far corner is judged exactly" (seed: u32) {
  var rng = random.new(seed)
  scene = sheared_scene(edit rng)
  for _ in 0..10 {
    [from, to] = rng.sample(points_near_corners(scene), 2) else return
    expect is_judged_rightly(scene, Wall { label: "added", from, to })
  }
}

fn refusal_by_package(scene: Scene) -> ViewError? {
  _ = scene.view() catch ViewError(e) { return e }
  none
}

test "a viewpoint on a wall or a side is refused just when it has to be, and why" (seed: u32) {
  var rng = random.new(seed)
  for scene in [random_scene(edit rng), nudged_scene(edit rng), sheared_scene(edit rng)] {
    for _ in 0..5 {
      moved = scene.on_a_surface(edit rng)
      expect refusal_by_package(moved) == moved.refusal()
    }
  }
}
