import random
import visibility { ExactPoint, Plan, Point, View }
import ./helpers { at, cone, grid, square, wall }
import ./scenes { random_scene }

test "a view contains its outline, and nothing behind it" {
  view = Plan.new(square(10), [wall("screen", 4, 7, 6, 7)]).view_from(at(5, 5))
  expect view.contains(each(at(5, 5), at(5, 7), at(7, 9), at(3, 9), at(10, 0)))
  expect not view.contains(each(at(5, 8), at(6, 9), at(11, 5)))
  expect view.area() == 89.5
}

test "a cone contains both of its sides" {
  view = Plan.new(square(10), []).view_from(at(5, 5), cone(1, 0, 0, 1))
  expect view.contains(each(at(5, 5), at(9, 5), at(5, 9)))
  expect not view.contains(each(at(9, 4), at(4, 9), at(1, 5), at(5, 1)))
  expect view.area() == 25.0
}

// The usual test for a point in a polygon, which counts how often the outline winds around it.
fn is_within_outline(view: View, point: Point) -> Bool {
  var winding = 0
  for edge in view.outline {
    (x1, y1) = direction(point, edge.from)
    (x2, y2) = direction(point, edge.to)
    turn = x1 * y2 - y1 * x2
    if turn == 0 and x1 * x2 + y1 * y2 <= 0 { return true }
    if y1 <= 0 < y2 and turn > 0 { winding += 1 }
    if y2 <= 0 < y1 and turn < 0 { winding -= 1 }
  }

  winding == 1
}

fn direction(from: Point, to: ExactPoint) -> (i128, i128) {
  x = to.x.numerator - from.x * to.x.denominator
  y = to.y.numerator - from.y * to.y.denominator
  (x * to.y.denominator, y * to.x.denominator)
}

test "a view contains just the points that its outline does, and has the same area" (seed: u32) {
  var rng = random.new(seed)
  scene = random_scene(edit rng)
  view = scene.view()
  for point in grid(scene.room, 1) {
    expect view.contains(point) == is_within_outline(view, point)
  }

  doubled = view.outline.sum(edge => {
    edge.from.x.to_float() * edge.to.y.to_float() - edge.from.y.to_float() * edge.to.x.to_float()
  })

  expect (view.area() - doubled / 2.0).abs() < 1e-9
}
