// Random scenes that fill the range of coordinates, and whose corners only just fail to line up.
import random { Rng }
import visibility { Point, Room, Wall }
import ./helpers { at, cone }
import ./scenes { Scene, sometimes_mounted, unmounted_scene }

const far = 1_000_000_000_000

// Stretches a small scene, and then moves some of its corners by one unit. That opens hairline gaps
// between walls that met, and turns those that were seen edge-on.
pub fn nudged_scene(edit rng: Rng) -> Scene {
  small = unmounted_scene(edit rng)
  Room { left, bottom, right, top } = small.room
  (across, up) = (2 * far / (right - left), 2 * far / (top - bottom))
  room = Room {
    left: -far,
    bottom: far - (top - bottom) * up,
    right: (right - left) * across - far,
    top: far,
  }

  scene = redrawn(small, room, point => {
    (dx, dy) = if rng.chance(0.5) { (rng.below(3) - 1, rng.below(3) - 1) } else { (0, 0) }
    x = room.left + (point.x - left) * across + dx
    y = room.bottom + (point.y - bottom) * up + dy
    at(x.clamp(room.left, room.right), y.clamp(room.bottom, room.top))
  })

  sometimes_mounted(aimed(scene, edit rng), edit rng)
}

// Shears a small scene into a long sliver. That keeps every area, so the products that compare two
// rays have over twenty digits, and may differ only in the last.
pub fn sheared_scene(edit rng: Rng) -> Scene {
  small = unmounted_scene(edit rng)
  Room { left, bottom, right, top } = small.room
  step = 2 * far / (right - left + top - bottom + 1) - rng.below(1000)
  (flip_x, flip_y) = (2 * rng.below(2) - 1, 2 * rng.below(2) - 1)
  scene = redrawn(small, Room { left: -far, bottom: -far, right: far, top: far }, point => {
    (x, y) = (point.x - left, point.y - bottom)
    at(flip_x * ((x + y) * step + x - far), flip_y * ((x + y) * step - y - far))
  })

  sometimes_mounted(aimed(scene, edit rng), edit rng)
}

// Moves each point of a scene, and leaves out the walls that are then not allowed.
fn redrawn(small: Scene, room: Room, move: fn(Point) -> Point) -> Scene {
  var scene = Scene { room, walls: [], viewpoint: move(small.viewpoint), cone: none }
  for wall in small.walls {
    scene.add_if_allowed(Wall { ..wall, from: move(wall.from), to: move(wall.to) })
  }

  scene
}

// Half the time, gives the scene a cone whose sides pass through walls' ends, or just miss them.
fn aimed(scene: Scene, edit rng: Rng) -> Scene {
  [first, second] = rng.sample(points_near_corners(scene), 2) else return scene
  (a, b) = (scene.viewpoint.toward(first), scene.viewpoint.toward(second))
  has_width = i128(a.x) * b.y != i128(a.y) * b.x or i128(a.x) * b.x + i128(a.y) * b.y < 0
  if has_width and rng.chance(0.5) {
    Scene { ..scene, cone: cone(a.x, a.y, b.x, b.y) }
  } else {
    scene
  }
}

// Lists the walls' ends, and the points that are one unit from them.
pub fn points_near_corners(scene: Scene) -> List<Point> {
  var points = List<Point>()
  for corner in scene.walls.flat_map(wall => [wall.from, wall.to]) {
    for (dx, dy) in [(0, 0), (1, 0), (0, 1), (-1, 0), (0, -1)] {
      (x, y) = (corner.x + dx, corner.y + dy)
      if x.abs() <= far and y.abs() <= far { points.push(at(x, y)) }
    }
  }

  points
}
