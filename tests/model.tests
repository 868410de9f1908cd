// A slow model, which shares no code with the package. It cuts the turn at every wall's end, sends
// one ray down the middle of each wedge, and measures the way to every wall.
import random
import visibility { Point, Wall }
import ./helpers { compare_products, lit, name }
import ./near_misses { nudged_scene, sheared_scene }
import ./scenes { Scene, random_scene }

data Ray { x: Int, y: Int }

// The rays between two others, and the position of the wall that they reach.
data Wedge { from: Ray, to: Ray, wall: Int }

fn ray(x: Int, y: Int) -> Ray { Ray { x: x / x.gcd(y), y: y / x.gcd(y) } }

// Whether a has the smaller angle, where angles run from 0 at +x up to a full turn.
fn has_smaller_angle(a: Ray, b: Ray) -> Bool {
  (is_a_low, is_b_low) = ((a.y, a.x) < (0, 0), (b.y, b.x) < (0, 0))
  if is_a_low == is_b_low { i128(a.x) * b.y > i128(a.y) * b.x } else { is_b_low }
}

// Solves eye + distance * toward = from + along * (to - from). Both are fractions of `whole`.
data Meeting { distance: i128, along: i128, whole: i128 }

fn meeting(eye: Point, toward: Ray, target: Wall) -> Meeting {
  (run, rise) = (i128(target.to.x - target.from.x), i128(target.to.y - target.from.y))
  (gap_x, gap_y) = (i128(target.from.x - eye.x), i128(target.from.y - eye.y))
  whole = toward.x * rise - toward.y * run
  Meeting {
    distance: (gap_x * rise - gap_y * run) * whole.sign(),
    along: (gap_x * toward.y - gap_y * toward.x) * whole.sign(),
    whole: whole.abs(),
  }
}

fn first_wall_hit(eye: Point, toward: Ray, walls: [Wall]) -> Int {
  var nearest = -1, best = Meeting { distance: 1, along: 0, whole: 0 }
  for index, target in walls {
    met = meeting(eye, toward, target)
    is_hit = met.distance > 0 and 0 <= met.along <= met.whole
    if is_hit and compare_products(met.distance, best.whole, best.distance, met.whole) < 0 {
      (nearest, best) = (index, met)
    }
  }

  nearest
}

fn cuts(scene: Scene) -> List<Ray> {
  start = scene.cone.map(cone => ray(cone.from.x, cone.from.y)) else ray(1, 0)
  end = scene.cone.map(cone => ray(cone.to.x, cone.to.y)) else start
  var rays = Set.of([start])
  for target in scene.walls_and_sides() {
    for tip in [target.from, target.to] {
      if tip == scene.viewpoint { continue }
      rays.add(ray(tip.x - scene.viewpoint.x, tip.y - scene.viewpoint.y))
    }
  }

  rays.add(end)
  var around = rays.keys()
  around.sort_with(has_smaller_angle)
  first = around.find(start) else panic("it was added")
  later = around[first + 1..] + around[..=first]
  [start] + later[..=(later.find(end) else panic("it was added"))]
}

fn wedges(scene: Scene) -> List<Wedge> {
  rays = cuts(scene)
  var found = List<Wedge>()
  for at in 1..rays.size {
    (from, to) = (rays[at - 1], rays[at])
    middle = Ray { x: from.x + to.x, y: from.y + to.y }
    hit = first_wall_hit(scene.viewpoint, middle, scene.walls_and_sides())
    if found.last()?.wall == hit {
      found[found.size - 1].to = to
    } else {
      found.push(Wedge { from, to, wall: hit })
    }
  }

  if scene.cone is none and found[0].wall == found[found.size - 1].wall {
    found[0].from = found[found.size - 1].from
    _ = found.pop()
  }

  found
}

fn gcd(a: i128, b: i128) -> i128 {
  if b == 0 { a } else { gcd(b, a % b) }
}

fn fraction(above: i128, below: i128) -> Text {
  divisor = gcd(above.abs(), below)
  if divisor == below { "{above / below}" } else { "{above / divisor}/{below / divisor}" }
}

// A point of a wall, as it prints, and how far along the wall it is.
data Spot { text: Text, along: i128, whole: i128 }

fn spot(eye: Point, toward: Ray, target: Wall) -> Spot {
  met = meeting(eye, toward, target)
  x = fraction(target.from.x * met.whole + met.along * (target.to.x - target.from.x), met.whole)
  y = fraction(target.from.y * met.whole + met.along * (target.to.y - target.from.y), met.whole)
  Spot { text: "({x}, {y})", along: met.along, whole: met.whole }
}

fn model_outline(scene: Scene) -> List<Text> {
  walls = scene.walls_and_sides()

  // Each corner is listed with the name of the edge that leaves it.
  var corners = List<(Text, Text)>()
  if scene.cone is not none {
    corners.push(("({scene.viewpoint.x}, {scene.viewpoint.y})", "shadow"))
  }

  for wedge in wedges(scene) {
    target = walls[wedge.wall]
    corners.push((spot(scene.viewpoint, wedge.from, target).text, target.label))
    corners.push((spot(scene.viewpoint, wedge.to, target).text, "shadow"))
  }

  var edges = List<Text>()
  for at, (from, label) in corners {
    to = corners[(at + 1) % corners.size].0
    if from != to { edges.push("{from} {label} {to}") }
  }

  edges
}

fn model_lit(scene: Scene) -> List<Text> {
  found = wedges(scene)
  List.filled_by(scene.walls.size, index => {
    target = scene.walls[index]
    var ends = found.filter(wedge => wedge.wall == index).flat_map(wedge => {
      [spot(scene.viewpoint, wedge.from, target), spot(scene.viewpoint, wedge.to, target)]
    })

    ends.sort_with((a, b) => compare_products(a.along, b.whole, b.along, a.whole) < 0)
    var line = "{target.label}:"
    for at in 0..ends.size by 2 { line.add(" {ends[at].text}-{ends[at + 1].text}") }
    line
  })
}

fn check_against_model(scene: Scene) {
  view = scene.view()
  expect view.outline.map(edge => "{edge.from} {name(edge.kind)} {edge.to}") == model_outline(scene)
  expect lit(view) == model_lit(scene)
  for edge in view.outline {
    if edge.kind is :wall(named) { expect scene.walls[named.index].label == named.label }
  }
}

test "the outline and the lit pieces are exactly the model's" (seed: u32) {
  var rng = random.new(seed)
  for _ in 0..5 { check_against_model(random_scene(edit rng)) }
}

test "a view is the model's where far corners miss lining up by one unit" (seed: u32) {
  var rng = random.new(seed)
  for _ in 0..2 { check_against_model(nudged_scene(edit rng)) }
}

test "a view is the model's where rays are too close for floats to tell apart" (seed: u32) {
  var rng = random.new(seed)
  for _ in 0..2 { check_against_model(sheared_scene(edit rng)) }
}
