import random
import visibility { Fraction, Plan, Point, View }
import ./helpers { at, cone, grid, product, square, wall }
import ./near_misses { nudged_scene, points_near_corners, sheared_scene }
import ./scenes { random_scene }

test "a view contains its outline, and nothing behind it" {
  view = Plan.new(square(10), [wall("screen", 4, 7, 6, 7)]).view_from(at(5, 5))
  expect view.contains(each(at(5, 5), at(5, 7), at(7, 9), at(3, 9), at(10, 0)))
  expect not view.contains(each(at(5, 8), at(6, 9), at(11, 5)))
  expect view.area() == 89.5
}

test "a cone contains both of its sides" {
  view = Plan.new(square(10), []).view_from(at(5, 5), cone(1, 0, 0, 1))
  expect view.contains(each(at(5, 5), at(9, 5), at(5, 9)))
  expect not view.contains(each(at(9, 4), at(4, 9), at(1, 5), at(5, 1)))
  expect view.area() == 25.0
}

test "past a corner on a cone's side, a point is visible only if its light is inside the cone" {
  plan = Plan.new(square(10), [wall("screen", 7, 5, 7, 7)])
  expect plan.view_from(at(5, 5)).contains(at(9, 5))
  expect plan.view_from(at(5, 5), cone(0, -1, 1, 0)).contains(at(9, 5))
  expect not plan.view_from(at(5, 5), cone(1, 0, 0, 1)).contains(at(9, 5))
}

// The usual test for a point in a polygon, which counts how often the outline winds around it.
fn is_within_outline(view: View, point: Point) -> Bool {
  var winding = 0
  for edge in view.outline {
    (x1, y1) = (offset(edge.from.x, point.x), offset(edge.from.y, point.y))
    (x2, y2) = (offset(edge.to.x, point.x), offset(edge.to.y, point.y))
    if y1.sign() * y2.sign() > 0 { continue }
    left = product(x1, y2).mul(product(edge.from.y.denominator, edge.to.x.denominator))
    right = product(y1, x2).mul(product(edge.from.x.denominator, edge.to.y.denominator))
    turn = left.compare(right)
    if turn == 0 and x1.sign() * x2.sign() <= 0 { return true }
    if y1 <= 0 < y2 and turn > 0 { winding += 1 }
    if y2 <= 0 < y1 and turn < 0 { winding -= 1 }
  }

  winding == 1
}

// The numerator of a fraction less an integer.
fn offset(to: Fraction, from: Int) -> i128 { to.numerator - from * to.denominator }

test "a view contains just the points that its outline does" (seed: u32) {
  var rng = random.new(seed)
  scene = random_scene(edit rng)
  view = scene.view()
  for point in grid(scene.room, 1) {
    expect view.contains(point) == is_within_outline(view, point)
  }
}

test "a view agrees with its outline one unit from a far corner" (seed: u32) {
  var rng = random.new(seed)
  scene = if rng.chance(0.5) { nudged_scene(edit rng) } else { sheared_scene(edit rng) }
  view = scene.view()
  for point in points_near_corners(scene) {
    expect view.contains(point) == is_within_outline(view, point)
  }
}
