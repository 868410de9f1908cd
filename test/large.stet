// Runs large plans of the shapes that are hardest on a sweep, with coordinates near their limit. It
// prints how long each took. An argument sets the number of walls.
import random
import visibility { Cone, Plan, Point, Room, Vector, View, Wall }

const far = 1_000_000_000_000
const room = Room { left: -far, bottom: -far, right: far, top: far }
const eye = Point { x: 12_345, y: -67_891 }

data WrongAnswer { plan: Text }

fn wall(x1: Int, y1: Int, x2: Int, y2: Int) -> Wall {
  Wall { label: "wall", from: Point { x: x1, y: y1 }, to: Point { x: x2, y: y2 } }
}

// Long walls, one behind another, so that each sweep holds all of them at once. One is lit.
fn shelves(count: Size) -> List<Wall> {
  var rng = random.new(1)
  var walls =
    List.filled_by(count, at => wall(-far + rng.below(1000), at + 1, far - rng.below(1000), at + 1))
  rng.shuffle(edit walls)
  walls
}

// Short walls in a row with gaps between them. All are lit, and each casts a shadow.
fn fence(count: Size) -> List<Wall> {
  step = far / count / 2
  List.filled_by(count, at => wall(at * step, far / 3 + 1, at * step + step / 2, far / 3 + 8))
}

// Walls that all start at one point, and fan out away from the eye. The two outermost are lit.
fn fan(count: Size) -> List<Wall> {
  List.filled_by(count, at => wall(eye.x, 0, eye.x + 2 * at - count + 1, far))
}

fn run(
  name: Str,
  take walls: List<Wall>,
  expected_lit: Size,
  viewpoint: Point = eye,
  cone: Cone? = none,
) {
  count = walls.size
  start = Clock.monotonic()
  plan = Plan.new(room, walls)
  checked = Clock.monotonic()
  view = plan.view_from(viewpoint, cone)
  Console.print(
    "{name}: {count} walls checked in {checked - start}, and viewed in {Clock.monotonic() - checked}"
  )
  if view.walls.count(lit => not lit.pieces.is_empty()) != expected_lit or not is_closed(view) {
    fail WrongAnswer { plan: name }
  }
}

fn is_closed(view: View) -> Bool {
  for at, edge in view.outline {
    if edge.to != view.outline[(at + 1) % view.outline.size].from { return false }
  }

  true
}

fn main() {
  count = match Env.args() {
    [given] => given.to_int() else panic("the argument is a number of walls")
    else => 200_000
  }

  run("shelves", shelves(count), 1)
  run("fence", fence(count), count)
  run("fan", fan(count), 2)

  // Every wall of the fan holds this lamp, and the camera's corner is below all of the fence.
  (east, north) = (Vector { x: 1, y: 0 }, Vector { x: 0, y: 1 })
  downward = Cone { from: Vector { x: -1, y: 1 }, to: east }
  run("lamp on the fan", fan(count), 0, Point { x: eye.x, y: 0 }, downward)
  run(
    "corner camera",
    fence(count),
    count,
    Point { x: -far, y: -far },
    Cone { from: east, to: north },
  )
}
