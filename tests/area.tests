import big { Integer }
import random
import visibility { Plan, Room, View, Wall }
import ./helpers { at, cone, product, square, wall }
import ./near_misses { nudged_scene, sheared_scene }
import ./scenes { random_scene }

test "a poster on a side of the room doesn't change the area" {
  screen = wall("screen", 1, 8, 4, 8)
  walls: List<Wall> = each([screen], [screen, wall("poster", 4, 10, 6, 10)])
  expect Plan.new(square(10), walls).view_from(at(2, 2)).area() == 93.0
}

test "a room that's lined with many panels has just the room's area" {
  far = 1_000_000_000_000
  room = Room { left: -far, bottom: -far, right: far, top: far }
  panels = List.filled_by(10_000, nth => wall("panel", 7 * nth, far, 7 * nth + 7, far))
  expect Plan.new(room, panels).view_from(at(0, 0)).area() == 4e24
}

// Works out the outline's area by the shoelace formula, as one fraction, and rounds that.
fn area_within_outline(view: View) -> F64 {
  var above = Integer.from_int(0), below = Integer.from_int(1)
  for edge in view.outline {
    for (x, y, sign) in [(edge.from.x, edge.to.y, 1), (edge.to.x, edge.from.y, -1)] {
      denominator = product(x.denominator, y.denominator)
      above = above.mul(denominator).add(product(x.numerator, y.numerator).mul_int(sign).mul(below))
      below = below.mul(denominator)
    }
  }

  above.divide_to_float(below.mul_int(2)) else panic("no room is too large for a float")
}

test "the area is the float that's nearest to the outline's exact area" (seed: u32) {
  var rng = random.new(seed)
  for scene in [random_scene(edit rng), nudged_scene(edit rng), sheared_scene(edit rng)] {
    view = scene.view()
    expect view.area() == area_within_outline(view)
  }
}

test "the narrowest cone's area is the nearest float, on a wall that all but touches the viewpoint" {
  far = 1_000_000_000_000
  room = Room { left: -far, bottom: -far, right: far, top: far }
  plan = Plan.new(room, [wall("grazing", 1 - far, 2 - far, 1, 1)])
  view = plan.view_from(at(0, 0), cone(2 - 2 * far, 2 * far - 1, 1 - 2 * far, 2 * far))
  expect view.area() < 1e-48 and view.area() == area_within_outline(view)
}

test "an area that's halfway between two floats goes to the even one, as a conversion does" {
  // Both areas are odd, and just over 2^53. The screen hides 21, and its shadow ends at thirds.
  (width, height) = (each(1 << 27, (1 << 27) + 2), (1 << 26) + 1)
  room = Room { left: 0, bottom: 0, right: width, top: height }
  view = Plan.new(room, [wall("screen", 20, 2, 29, 2)]).view_from(at(21, 8))
  expect view.area() == F64(width * height - 21)
}
