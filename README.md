# visibility

Works out exactly what can be seen from one point of a floor plan. You give it a room, labeled walls
that don't cross, a viewpoint and perhaps a viewing cone. It returns the outline of the visible
region, with each edge marked as a piece of wall or a shadow boundary, and the lit pieces of every
wall. Corners are exact fractions, so there's no tolerance to tune.

Add it to your project with `stet add DIR local/visibility`, where DIR is this folder.

**Allow about 70 seconds to add it and build for the first time,** since Stet checks the package on
your machine. On four cores with nothing cached, `stet add` took 40 to 60 seconds and the first
`stet build` 4 more. A fresh checkout that already has the package took 12 seconds to build. Later
builds take under a second. Your first `stet prove` takes another 15 to 30 seconds.

```stet
import local/visibility { Cone, Plan, Point, Room, Vector, Wall }

fn main() {
  room = Room { left: 0, bottom: 0, right: 10, top: 10 }
  screen = Wall { label: "screen", from: Point { x: 4, y: 8 }, to: Point { x: 7, y: 8 } }
  plan = Plan.new(room, [screen])

  lamp = Point { x: 5, y: 5 }
  view = plan.view_from(lamp, Cone { from: Vector { x: 1, y: 1 }, to: Vector { x: 0, y: 1 } })
  for edge in view.outline {
    name = match edge.kind {
      :wall(wall) => wall.label
      :room(side) => "the room's {side.name} side"
      :shadow => "shadow"
    }

    Console.print("{edge.from} to {edge.to}: {name}")
  }

  for wall in view.walls {
    for piece in wall.pieces { Console.print("{wall.label} is lit from {piece.from} to {piece.to}") }
  }

  Console.print("the lit area is {view.area()}")
}
```
```text
(5, 5) to (10, 10): shadow
(10, 10) to (25/3, 10): the room's top side
(25/3, 10) to (7, 8): shadow
(7, 8) to (5, 8): screen
(5, 8) to (5, 5): shadow
screen is lit from (5, 8) to (7, 8)
the lit area is 7.166666666666667
```

A lamp can hang on a wall, or on a side or corner of the room, if its cone faces away. This one is on
the left face of a partition. With the cone's `from` and `to` swapped, it would be on the right.

```stet
import local/visibility { Cone, Plan, Point, Room, Vector, Wall }

fn main() {
  room = Room { left: 0, bottom: 0, right: 10, top: 10 }
  partition = Wall { label: "partition", from: Point { x: 4, y: 0 }, to: Point { x: 4, y: 6 } }
  plan = Plan.new(room, [partition])

  lamp = Point { x: 4, y: 3 }
  leftward = Cone { from: Vector { x: 0, y: 1 }, to: Vector { x: 0, y: -1 } }
  view = plan.view_from(lamp, leftward)
  Console.print("the lit area is {view.area()}")
  Console.print("lit in front: {view.contains(Point { x: 3, y: 3 })}")
  Console.print("lit behind: {view.contains(Point { x: 5, y: 3 })}")
}
```
```text
the lit area is 40
lit in front: true
lit behind: false
```

demo/main.stet draws a flat with a lamp and a camera. `stet build demo/main.stet -o tmp/demo` builds
it, and `tmp/demo > flat.svg` saves the picture.

## Calls
x grows to the right and y grows upward. Coordinates are integers from -10^12 to 10^12, which is
what keeps every answer exact in 128 bits. Making a `Point` outside that range panics, so check a
number from outside with `Coordinate.of(n)`.

| Call | What it does |
|-|-|
| `Plan.new(room, walls)` | Checks the walls, once for any number of views. It fails with `:empty_room`, `:wall_outside_room(wall)` or `:walls_cross(first, second)`. |
| `plan.view_from(point)` | Looks all around. It fails with `:viewpoint_not_inside_room` or `:viewpoint_on_wall(wall)`. |
| `plan.view_from(point, cone)` | Looks counterclockwise from `cone.from` to `cone.to`, which may be more than half a turn. `point.toward(target)` makes such a direction. It also fails with `:degenerate_cone`, if a direction is (0, 0) or both point the same way. |
| `view.outline` | The region's edges, counterclockwise. Each has a `from`, a `to` and a `kind`. A wall is named by its `label`, and by its `index` in your list. |
| `view.walls` | Each wall's `label` and lit `pieces`, in the order of your list. The pieces run the same way as their wall. |
| `view.contains(point)` | Says exactly whether a point is visible. One on the outline is. |
| `view.area()` | Returns the region's area. It's worked out to over 40 digits, and then rounded to the nearest float. |
| `corner.x`, `corner.y` | Fractions in lowest terms, with a `numerator` and a `denominator`. `to_float()` returns the nearest float. |

A viewpoint on a wall or a side is accepted if no wall leads off from it strictly inside the cone,
and every direction strictly inside the cone leads into the room. So the cone's own sides may run
along a wall, and from a wall's end or an outside corner it may be wider than half a turn. The wall
or side is seen edge-on: it has no lit piece, and an edge along it is a shadow.

List a wall that two rooms share just once. Where walls overlap, only the earliest in the list is
lit, whichever side the lamp is on.

Making a plan or a view takes about n log n steps for n walls. With a million walls, the worst of the
layouts in test/large.stet took about 5 seconds to check and 3 to view, and memory peaked at 1.4 GB.

## What's proved
These hold for every input. The claims are on `Plan.new` and `Plan.view_from`, their terms are
defined in terms.stet, and proved.stet derives the rules from them.

**Refusals**
- A plan is accepted exactly when its room has some area, every wall is in the room, and no two
  walls cross. Two cross if they aren't parallel and meet at a point that's an end of neither.
- A view is returned exactly when the cone, if there is one, has two different directions, every
  direction looked in leads into the room, and no wall leads off from the viewpoint in such a
  direction. The directions looked in are those strictly inside the cone, or all if there's none.
- A refusal gives a true reason, and any wall that it names is at fault. A view's is the first that
  applies: the cone, the room, and then each wall in the order of your list.
- `Plan.new`, `view_from` and `contains` always finish. No call of the package panics.

**The outline and the lit pieces**
- The rays in view are divided into sectors, with each ray in exactly one. A sector names the wall
  or side of the room that its rays reach first. Where two overlap, that's the earlier wall, and a
  side comes after every wall.
- The outline has one lit edge for each sector, counterclockwise, with that side or that wall's
  index and label. Its ends are exactly where the sector's two sides meet the wall.
- The other edges are shadows, and each lies along a ray from the viewpoint. The outline is closed.
  A cone's starts at the viewpoint, and a full view's with the piece that's lit in the +x direction.
- Each wall's lit pieces are those of the sectors that name it, in order along the wall. A wall that
  holds the viewpoint has none.
- Each lit piece is as long as it can be, and every corner is in lowest terms.

**Visible points.** `view.contains(point)` is true exactly when the point is the viewpoint, or is in
the room and can be reached just beside the line of sight, within the cone and past no wall. So:
- Nothing is seen through a wall, or through a corner from which a wall leads off to each side.
- A lamp partway along a wall never lights points on both sides of it. Where two walls or sides of
  the room lead off from the lamp, it never lights points both inside and outside their corner.
- Adding walls never brings a point into view, and adding walls that are seen edge-on hides none.
- A cone shows no point that's outside it or that the full view hides. It shows all the others that
  are strictly inside it. The same goes for a narrower cone within a wider one, and it's accepted
  wherever the wider one is.

**Where the proofs stop**
- A ray is one whose direction is a `Vector`, and a point is a `Point`. Nothing is claimed of the
  directions and points between those, apart from the outline's own corners and the directions
  looked in.
- They assume that there's enough memory, and that Stet's library does what it claims, as when it
  sorts. `stet prove` also lists `find_crossing` as assumed to return, since claims call its
  comparison. Its own claims say that it does.

Your project's first `stet prove` checks the package's internal preconditions again. To prove that
your own function doesn't panic, give it `claim never panics`. Stet refuses the package's calls in a
file that says `must not panic`.

## What's only tested
- That `area` and `to_float` return the nearest float, and so that adding a wall never raises `area`.
- How points and errors print.

The tests also compare whole views with a slow model that shares no code with the package. They use
oblong rooms, viewpoints on walls and sides, and scenes at the limit of coordinates whose corners
miss lining up by one unit.

`sh slow/importer.sh` adds the package to a new project, and runs and proves the examples there. It
takes over a minute, so `stet test` leaves it out. Run it after changing a `proved require`.
