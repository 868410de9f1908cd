# visibility

Works out exactly what can be seen from one point of a floor plan. You give it a room, labeled walls
that don't cross, a viewpoint and perhaps a viewing cone. It returns the outline of the visible
region, with each edge marked as a piece of wall or a shadow boundary, and the lit pieces of every
wall. Corners are exact fractions, so there's no tolerance to tune.

Add it to your project with `stet add DIR local/visibility`, where DIR is this folder.

```stet
import local/visibility { Cone, Plan, Point, Room, Vector, Wall }

fn main() {
  room = Room { left: 0, bottom: 0, right: 10, top: 10 }
  screen = Wall { label: "screen", from: Point { x: 4, y: 8 }, to: Point { x: 7, y: 8 } }
  plan = Plan.new(room, [screen])

  lamp = Point { x: 5, y: 5 }
  view = plan.view_from(lamp, Cone { from: Vector { x: 1, y: 1 }, to: Vector { x: 0, y: 1 } })
  for edge in view.outline {
    name = match edge.kind {
      :wall(wall) => wall.label
      :room(side) => "the room's {side.name} side"
      :shadow => "shadow"
    }

    Console.print("{edge.from} to {edge.to}: {name}")
  }

  for wall in view.walls {
    for piece in wall.pieces { Console.print("{wall.label} is lit from {piece.from} to {piece.to}") }
  }
}
```
```text
(5, 5) to (10, 10): shadow
(10, 10) to (25/3, 10): the room's top side
(25/3, 10) to (7, 8): shadow
(7, 8) to (5, 8): screen
(5, 8) to (5, 5): shadow
screen is lit from (5, 8) to (7, 8)
```

demo/main.stet draws a flat with a lamp and a camera. `stet build demo/main.stet -o tmp/demo` builds
it, and `tmp/demo > flat.svg` saves the picture.

## Calls
x grows to the right and y grows upward. Coordinates are integers from -10^12 to 10^12, which is
what keeps every answer exact in 128 bits. Making a `Point` outside that range panics, so check a
number from outside with `Coordinate.of(n)`.

| Call | What it does |
|-|-|
| `Plan.new(room, walls)` | Checks the walls, once for any number of views. It fails with `:empty_room`, `:wall_outside_room(wall)` or `:walls_cross(first, second)`. |
| `plan.view_from(point)` | Looks all around. It fails with `:viewpoint_not_inside_room` or `:viewpoint_on_wall(wall)`. |
| `plan.view_from(point, cone)` | Looks counterclockwise from `cone.from` to `cone.to`, which may be more than half a turn. `point.toward(target)` makes such a direction. It also fails with `:degenerate_cone`, if a direction is (0, 0) or both point the same way. |
| `view.outline` | The region's edges, counterclockwise. Each has a `from`, a `to` and a `kind`. A wall is named by its `label`, and by its `index` in your list. |
| `view.walls` | Each wall's `label` and lit `pieces`, in the order of your list. The pieces run the same way as their wall. |
| `view.contains(point)` | Says exactly whether a point is visible. One on the outline is. |
| `view.area()` | Returns the region's area, rounded to a float. |
| `corner.x`, `corner.y` | Fractions in lowest terms, with a `numerator`, a `denominator` and `to_float()`. |

Making a plan or a view takes about n log n steps for n walls. With a million walls, the worst of the
layouts in test/large.stet took about 4 seconds to check and 3 to view, and memory peaked at 1.4 GB.

## What's proved
The sweep divides the turn into sectors, and names a wall for each. These hold whenever it returns,
for any walls that don't cross, and for every ray whose direction is a `Vector`:
- A sector's wall is hit by each of its rays, and no other wall is nearer along any of them.
- The sectors hold every ray of the cone, or of the full turn, and no others.
- No ray passes between two walls that share an endpoint.
- With more walls, no ray goes farther. A cone doesn't change how far its rays go.

These are proved too:
- A wall is left out of the sweep exactly when it's seen edge-on.
- The point that's worked out for a ray and a wall is exactly on both of their lines.
- The outline is closed: each edge starts where the one before it ends.
- The arithmetic that orders rays, compares walls and finds those points can't overflow.
- Two walls that the search reports as crossing do pass the test for a crossing.

## What's only tested
- That the test for a crossing is right, and that the search never misses one, which the sweep's
  proofs take for granted. It's compared with solving for every pair.
- Passing the plan's walls to the sweep, and turning its sectors into labeled edges and lit pieces,
  including which of two overlapping walls is named. Whole views of random scenes are compared with
  a slow model that shares no code with the package.
- `contains`, `area`, lowest terms, and the other refusals.
- That a view always returns. List indexes are checked at run time, as is the rule that every ray
  meets some wall or side of the room.
