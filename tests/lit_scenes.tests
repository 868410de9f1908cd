// Small floors with several lamps, both fixed and random, and ways to read their lightings.
import random { Rng }
import visibility { Cone, Lamp, LampName, Lighting, Room, Stretch }
import /bench/layouts { Layout }
import ./helpers { at, cone, square, wall }
import ./near_misses { nudged_scene, points_near_corners, sheared_scene }
import ./scenes { Scene, mounted, random_cone, random_scene }

pub fn lamp(label: Str, x: Int, y: Int, aim: Cone? = none) -> Lamp {
  Lamp { label, viewpoint: at(x, y), cone: aim }
}

pub fn optional(fixed: Lamp) -> Lamp { Lamp { ..fixed, is_optional: true } }

pub fn labels(lamps: [LampName]) -> Text { lamps.map(name => name.label).join("") }

pub fn faces(lighting: Lighting) -> List<List<Stretch>> {
  lighting.walls.flat_map(wall => [wall.left, wall.right])
    + lighting.sides.map(side => side.stretches)
}

// Writes a face as a walk from corner to corner, with the lamps between them.
pub fn along(face: [Stretch]) -> Text {
  steps = face.map(stretch => {
    "{stretch.from} {if stretch.lamps.is_empty() { "dark" } else { labels(stretch.lamps) }} "
  })

  steps.join("") + (face.last().map(stretch => "{stretch.to}") else "")
}

// Returns the lit area, the dark area, and then what each lamp lights alone.
pub fn areas(scene: Layout) -> List<F64> {
  lighting = scene.lighting()
  [lighting.lit_area, lighting.dark_area] + lighting.lit_alone.map(alone => alone.area)
}

// Returns the indexes of the lamps that are off, and checks that each has its own label.
pub fn left_off(scene: Layout) -> List<Size> {
  names = scene.lighting().left_off
  expect names == names.map(name => scene.name(name.index))
  names.map(name => name.index)
}

pub fn outlines(scene: Layout) -> List<Text> {
  scene.lighting().dark_patches.map(patch => "{patch.outline}")
}

// Floors that several files test, each for its own part of the lighting.

pub fn screen() -> Layout {
  Layout { walls: [wall("screen", 4, 6, 6, 6)], lamps: [lamp("A", 2, 2), lamp("B", 8, 2)] }
}

pub fn back_to_back() -> Layout {
  Layout {
    walls: [wall("partition", 4, 0, 4, 6)],
    lamps: [lamp("A", 4, 3, cone(0, 1, 0, -1)), lamp("B", 4, 3, cone(0, -1, 0, 1))],
  }
}

pub fn quarters() -> Layout {
  Layout { lamps: [lamp("A", 5, 5, cone(1, 0, 0, 1)), lamp("B", 5, 5, cone(-1, 0, 0, -1))] }
}

pub fn booth() -> Layout {
  Layout {
    walls: [wall("east", 5, 0, 7, 3), wall("north", 7, 3, 3, 3), wall("west", 3, 3, 5, 0)],
    lamps: [lamp("A", 5, 2)],
  }
}

pub fn overlaps() -> Layout {
  Layout {
    walls: [wall("first", 2, 0, 6, 0), wall("second", 2, 5, 6, 5), wall("third", 8, 5, 4, 5)],
    lamps: [lamp("A", 5, 2), lamp("B", 5, 8)],
  }
}

pub fn flat() -> Layout {
  Layout {
    room: Room { left: 0, bottom: 0, right: 9000, top: 6000 },
    walls: [
      wall("first", 4000, 0, 4000, 2500),
      wall("second", 4000, 3400, 4000, 6000),
      wall("third", 4000, 4000, 6000, 4000),
      wall("fourth", 6800, 4000, 9000, 4000),
    ],
    lamps: [lamp("A", 2000, 3000), lamp("B", 6500, 2000), lamp("C", 0, 0, cone(1, 0, 0, 1))],
  }
}

// Without the gap, A's cone ends just where B's begins.
pub fn hairline(has_gap: Bool) -> Layout {
  m = 1_000_000_000_000
  first = if has_gap { cone(1, 0, m, m - 1) } else { cone(1, 0, m + 1, m) }
  Layout { room: square(m), lamps: [lamp("A", 0, 0, first), lamp("B", 0, 0, cone(m + 1, m, 0, 1))] }
}

pub type Scale = small | nudged | sheared

pub fn random_lit_scene(edit rng: Rng, scale: Scale = :small) -> Layout {
  first = match scale {
    :small => random_scene(edit rng)
    :nudged => nudged_scene(edit rng)
    :sheared => sheared_scene(edit rng)
  }

  var scene = Layout {
    room: first.room,
    walls: first.walls,
    lamps: [Lamp { label: "lamp", viewpoint: first.viewpoint, cone: first.cone }],
  }

  for _ in 0..rng.below(5) { scene.lamps.push(random_lamp(scene, edit rng)) }
  scene
}

// Returns the scene with most of its lamps made optional.
pub fn marked(scene: Layout, edit rng: Rng) -> Layout {
  Layout {
    ..scene,
    lamps: scene.lamps.map(given => Lamp { ..given, is_optional: rng.chance(0.7) }),
  }
}

// Returns a lamp that's allowed. It's often on a wall, beside a corner, or where another lamp is.
pub fn random_lamp(scene: Layout, edit rng: Rng) -> Lamp {
  Room { left, bottom, right, top } = scene.room
  loop {
    var seen = Scene {
      room: scene.room,
      walls: scene.walls,
      viewpoint: at(left + rng.below(right - left + 1), bottom + rng.below(top - bottom + 1)),
      cone: if rng.chance(0.5) { random_cone(edit rng) } else { none },
    }

    match rng.below(4) {
      0 => seen = mounted(seen, edit rng)
      1 => seen.viewpoint = rng.choice(points_near_corners(seen)) else continue
      2 => seen.viewpoint = rng.choice(scene.lamps)?.viewpoint else continue
      else => {}
    }

    if seen.refusal() is none {
      return Lamp { label: "lamp{rng.below(3)}", viewpoint: seen.viewpoint, cone: seen.cone }
    }
  }
}

// A grid of small cells, most of them walled in and some cut by a diagonal, with lamps in a few.
// That makes holes, patches within holes, and rings that touch.
pub fn tiled_scene(edit rng: Rng, least: Int = 3) -> Layout {
  count = least + rng.below(3)
  var scene = Layout { room: square(4 * count), lamps: [] }
  for y in 0..4 * count by 4 {
    for x in 0..4 * count by 4 {
      if rng.chance(0.9) { scene.walls.push(wall("across", x, y, x + 4, y)) }
      if rng.chance(0.9) { scene.walls.push(wall("up", x, y, x, y + 4)) }
      match rng.below(4) {
        0 => scene.walls.push(wall("rising", x, y, x + 4, y + 4))
        1 => scene.walls.push(wall("falling", x, y + 4, x + 4, y))
        else => {}
      }

      is_inner = 0 < min(x, y) and max(x, y) < 4 * count - 4
      for (dx, dy) in [(2, 1), (2, 3)] {
        if rng.chance(if is_inner { 0.5 } else { 0.1 }) {
          aim = if rng.chance(0.2) { random_cone(edit rng) } else { none }
          scene.lamps.push(lamp("lamp", x + dx, y + dy, aim))
        }
      }
    }
  }

  scene
}

pub fn any_scene(edit rng: Rng) -> Layout {
  scale = Scale.all.get(rng.below(4)) else return tiled_scene(edit rng)
  random_lit_scene(edit rng, scale)
}
