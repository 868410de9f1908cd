# visibility

This package works out exactly what can be seen from one point of a floor plan, and what stays dark
when several lamps light it. Use it to place lamps or cameras, or to cast shadows. Its corners are
exact fractions, so there's no tolerance to tune.

Add it to your project with `stet add DIR local/visibility`, where DIR is this folder.

## Seeing from one point
Make a plan from a room and labeled walls that don't cross. Then ask for the view from a point,
either all around or within a cone. The view has the outline of the visible region, with each edge
marked as a piece of wall or a shadow boundary, and it has the lit pieces of every wall. Coordinates
are integers, where x grows to the right and y grows upward.

```stet
import local/visibility { Cone, Plan, Point, Room, Vector, Wall }

fn main() {
  room = Room { left: 0, bottom: 0, right: 10, top: 10 }
  screen = Wall { label: "screen", from: Point { x: 4, y: 8 }, to: Point { x: 7, y: 8 } }
  plan = Plan.new(room, [screen])

  lamp = Point { x: 5, y: 5 }
  view = plan.view_from(lamp, Cone { from: Vector { x: 1, y: 1 }, to: Vector { x: 0, y: 1 } })
  for edge in view.outline {
    name = match edge.kind {
      :wall(wall) => wall.label
      :room(side) => "the room's {side.name} side"
      :shadow => "shadow"
    }

    Console.print("{edge.from} to {edge.to}: {name}")
  }

  for wall in view.walls {
    for piece in wall.pieces { Console.print("{wall.label} is lit from {piece.from} to {piece.to}") }
  }

  Console.print("the lit area is {view.area()}")
}
```
```text
(5, 5) to (10, 10): shadow
(10, 10) to (25/3, 10): the room's top side
(25/3, 10) to (7, 8): shadow
(7, 8) to (5, 8): screen
(5, 8) to (5, 5): shadow
screen is lit from (5, 8) to (7, 8)
the lit area is 7.166666666666667
```

A lamp can hang on a wall, or on a side or corner of the room, if its cone faces away. This one is
on the left face of a partition. With the cone's `from` and `to` swapped, it would be on the right.

```stet
import local/visibility { Cone, Plan, Point, Room, Vector, Wall }

fn main() {
  room = Room { left: 0, bottom: 0, right: 10, top: 10 }
  partition = Wall { label: "partition", from: Point { x: 4, y: 0 }, to: Point { x: 4, y: 6 } }
  plan = Plan.new(room, [partition])

  lamp = Point { x: 4, y: 3 }
  leftward = Cone { from: Vector { x: 0, y: 1 }, to: Vector { x: 0, y: -1 } }
  view = plan.view_from(lamp, leftward)
  Console.print("the lit area is {view.area()}")
  Console.print("lit in front: {view.contains(Point { x: 3, y: 3 })}")
  Console.print("lit behind: {view.contains(Point { x: 5, y: 3 })}")
}
```
```text
the lit area is 40
lit in front: true
lit behind: false
```

## Lighting a plan with several lamps
Several lamps give one result, which says what stays dark and what each lamp adds. A lamp that
lights no area alone can be spared, though only one such lamp at a time. For example, two lamps that
are just alike each light no area alone while both are on.

```stet
import local/visibility { Lamp, Plan, Point, Room, Wall }

fn main() {
  room = Room { left: 0, bottom: 0, right: 10, top: 10 }
  screen = Wall { label: "screen", from: Point { x: 4, y: 6 }, to: Point { x: 6, y: 6 } }
  lamps = [
    Lamp { label: "desk", viewpoint: Point { x: 2, y: 2 } },
    Lamp { label: "sofa", viewpoint: Point { x: 8, y: 2 } },
  ]

  lighting = Plan.new(room, [screen]).light(lamps)
  Console.print("{lighting.lit_area} is lit, and {lighting.dark_area} is dark")
  for alone in lighting.lit_alone { Console.print("{alone.lamp} alone lights {alone.area}") }
  for patch in lighting.dark_patches { Console.print("dark within {patch.outline}") }
  for stretch in lighting.walls[0].right {
    Console.print("{stretch.from} to {stretch.to} is lit by {stretch.lamps}")
  }

  Console.print("(8, 9) is lit by {lighting.lamps_at(Point { x: 8, y: 9 })}")
}
```
```text
98 is lit, and 2 is dark
lamp 0 (desk) alone lights 10
lamp 1 (sofa) alone lights 10
dark within [(4, 6), (6, 6), (5, 8)]
(4, 6) to (6, 6) is lit by [lamp 0 (desk), lamp 1 (sofa)]
(8, 9) is lit by [lamp 1 (sofa)]
```

Mark a lamp as optional to have it left off where it adds nothing. Every lamp keeps its index, and
the rest of the result is what the lamps that are on would give by themselves.

```stet
import local/visibility { Lamp, Plan, Point, Room, Wall }

fn main() {
  room = Room { left: 0, bottom: 0, right: 10, top: 10 }
  screen = Wall { label: "screen", from: Point { x: 4, y: 6 }, to: Point { x: 6, y: 6 } }
  lamps = [
    Lamp { label: "desk", viewpoint: Point { x: 2, y: 2 } },
    Lamp { label: "shelf", viewpoint: Point { x: 5, y: 2 }, is_optional: true },
    Lamp { label: "sofa", viewpoint: Point { x: 8, y: 2 }, is_optional: true },
  ]

  lighting = Plan.new(room, [screen]).light(lamps)
  Console.print("left off: {lighting.left_off}")
  for alone in lighting.lit_alone { Console.print("{alone.lamp} alone lights {alone.area}") }
  Console.print("(5, 3) is lit by {lighting.lamps_at(Point { x: 5, y: 3 })}")
}
```
```text
left off: [lamp 1 (shelf)]
lamp 0 (desk) alone lights 10
lamp 1 (shelf) alone lights 0
lamp 2 (sofa) alone lights 10
(5, 3) is lit by [lamp 0 (desk), lamp 2 (sofa)]
```

An optional lamp is left off if it would light no area alone, with one exception. It stays on if
it's the only light on part of a wall or side, as when the other lamps see that edge-on. So leaving
lamps off never darkens anything.

Where optional lamps could stand in for one another, list the ones that you prefer first. They're
decided one at a time from the last to the first, each against the lamps that are still on. So the
earlier of two alike stays on, and another order may leave others off. No optional lamp that stays
on could be spared, but another choice might need fewer.

demo/main.stet draws a flat with a lamp and a camera, and the patches that neither reaches.
`stet build demo/main.stet -o tmp/demo` builds it, and `tmp/demo > flat.svg` saves the picture.

## Calls

### Plans
`Plan.new(room, walls)` checks the walls once, for any number of views and lightings. It fails with
`:empty_room`, `:wall_outside_room(wall)` or `:walls_cross(first, second)`. A wall is named by its
`label`, and by its `index` in your list.

- The room is a rectangle whose sides follow the axes. Build any other shape from walls inside it.
- Walls may share an endpoint, meet in a T, overlap along one line, and touch or follow a side.
- Where walls overlap, only the earliest in the list is lit, whichever side the lamp is on. So list
  a wall that two rooms share just once.
- A wall that follows a side of the room is lit in place of that side.

### Views
`plan.view_from(point)` looks all around. It fails with `:viewpoint_not_inside_room` or
`:viewpoint_on_wall(wall)`.

`plan.view_from(point, cone)` looks counterclockwise from `cone.from` to `cone.to`, which may be
more than half a turn. You can make such a direction with `point.toward(target)`. This call also
fails with `:degenerate_cone`, if a direction is (0, 0) or both point the same way.

- `view.outline` lists the region's edges, counterclockwise. Each has a `from`, a `to` and a `kind`.
  A cone's two sides are shadow edges.
- `view.walls` has each wall's `label` and lit `pieces`, in the order of your list. The pieces run
  the same way as their wall.
- `view.contains(point)` says exactly whether a point is visible. A point on the outline is visible,
  but one on a cone's side is hidden if its light could only come from outside the cone.
- `view.area()` returns the region's area. It's worked out to over 40 digits, and then rounded to
  the nearest float.

A corner's `x` and `y` are fractions in lowest terms, with a `numerator` and a `denominator`. Their
`to_float()` returns the nearest float.

A viewpoint outside the room is always refused. One on a wall or a side is accepted if no wall leads
off from it strictly inside the cone, and every direction strictly inside the cone leads into the
room. So the cone's own sides may run along a wall or a side, and from a wall's end or an outside
corner it may be wider than half a turn. The wall or side is seen edge-on: it has no lit piece, and
an edge along it is a shadow.

### Lightings
`plan.light(lamps)` lights the plan with any number of lamps. Each has a `label` and a `viewpoint`,
and may have a `cone` or say `is_optional: true`. In the result, a lamp is named by its `index` and
`label`, and lamps are always listed in your order.

The call fails with a `LampError` if any lamp's view is refused, even that of an optional lamp which
would have been left off. The error has the first such `lamp`, and its view's `reason`.

- `lighting.lit_area` and `lighting.dark_area` are the floor's areas. Every area in a lighting is
  the float that's nearest to the exact one.
- `lighting.lit_alone` has each `lamp`, and the `area` that it lights and no other does. That's 0
  for a lamp that's off.
- `lighting.left_off` lists the optional lamps that were left off. They're among no point's lamps
  and no stretch's.
- `lighting.lamps_at(point)` returns the lamps that are on and whose views contain the point.
- `lighting.dark_patches` lists the connected pieces of dark floor.
- `lighting.walls` has each wall's `label`, and the stretches of its `left` and `right` faces. They
  run from the wall's `from` to its `to`.
- `lighting.sides` has the bottom, right, top and left `side`, each with the `stretches` of its
  inner face. They run counterclockwise around the room.

A patch has an `outline` that runs counterclockwise, `holes` that run clockwise, and its `area`
without them. Each of those rings starts at its lowest corner, or the leftmost of those. It turns at
every corner, and never touches itself. Patches and holes are in order of their first corners, and
then of their second.

A stretch is a part of a face, with a `from`, a `to` and the `lamps` that light it. Its lamps differ
from its neighbors', and a dark stretch has none. A wall of no length has no stretches.

## What's proved
These hold for every input. Most are about a single view: with several lamps, what's lit and which
lamps are left off are only tested. The claims are on `Plan.new`, `Plan.view_from` and `Plan.light`.
terms.stet defines a view's terms, and proved.stet derives its rules from the claims.

**Refusals**
- A plan is accepted exactly when its room has some area, every wall is in the room, and no two
  walls cross. Two cross if they aren't parallel and meet at a point that's an end of neither.
- A view is returned exactly when the cone, if there is one, has two different directions, every
  direction looked in leads into the room, and no wall leads off from the viewpoint in such a
  direction. The directions looked in are those strictly inside the cone, or all if there's none.
- A refusal gives a true reason, and any wall that it names is at fault. A view gives the first
  reason that applies: the cone, the room, and then each wall in the order of your list.
- `Plan.new`, `view_from` and `contains` always finish. No call of the package panics.

**The outline and the lit pieces**
- The rays in view are divided into sectors, with each ray in exactly one. A sector names the wall
  or side of the room that its rays reach first. Where two overlap, that's the earlier wall, and a
  side comes after every wall.
- The outline has one lit edge for each sector, counterclockwise, with that side or that wall's
  index and label. Its ends are exactly where the sector's two sides meet the wall.
- The other edges are shadows, and each lies along a ray from the viewpoint. The outline is closed.
  With a cone it starts at the viewpoint, and otherwise with the piece that's lit just
  counterclockwise of the +x direction.
- Each wall's lit pieces are those of the sectors that name it, in order along the wall. A wall that
  holds the viewpoint has none.
- Each lit piece is as long as it can be, and every corner is in lowest terms.

**Visible points**

`view.contains(point)` is true exactly when the point is the viewpoint, or is in the room and has a
clear line of sight. That line is clear if light can pass just to its left or just to its right,
staying inside the cone and meeting no wall on the way. These rules follow from that:
- Nothing is seen through a wall, or through a corner from which a wall leads off to each side.
- A lamp partway along a wall never lights points on both sides of it. Where two walls or sides of
  the room lead off from the lamp, it never lights points both inside and outside their corner.
- Adding walls never brings a point into view, and adding walls that are seen edge-on hides none.
- Strictly inside a cone, you see just the points that the full view shows. You see none outside it,
  and none on its sides that the full view hides. The same goes for a narrower cone within a wider
  one, and the narrower one is accepted wherever the wider one is.

**Several lamps**
- Lighting a plan succeeds exactly when every lamp's view would. A refusal names the first lamp
  whose view is refused.
- `left_off` lists only optional lamps, each just once and in the order of your list.
- `lit_alone` has one entry for each lamp, in order, with its index and label. The area is 0 for a
  lamp in `left_off`.

**Where the proofs stop**
- The rules about points and rays cover those that you can write as a `Point` or a `Vector`, in
  integers, and not those in between. The outline's corners and the rules for refusals have no such
  limit.
- The proofs assume that there's enough memory, and that Stet's library does what it claims, as when
  it sorts.
- `plan.light` isn't proved to finish, and it's assumed to have enough stack for the library's big
  integers. Nothing is proved about how long any call takes.
- `stet prove` lists `find_crossing` as assumed to return, since claims call its comparison. Its own
  claims say that it does.

Your project's first `stet prove` checks the package's internal preconditions again. To prove that
your own function doesn't panic, give it `claim never panics`. Stet refuses the package's calls in a
file that says `must not panic`.

## What's only tested
- Tests check that `area` and `to_float` return the nearest float, and so that adding a wall never
  raises `area`. They also check how points and errors print.
- With several lamps, a point's lamps, the stretches, the areas and the dark patches are only
  tested. So are the reason that a refusal gives, and the effect of adding a lamp or a wall or of
  reordering the lamps.
- Areas and patches are compared with a slow overlay of the views in fractions of any size, and
  stretches with each view's lit pieces. That also checks that no wall which matters to a lamp is
  left out as being beyond its reach.
- The choice of optional lamps to leave off is compared with taking lamps out of the list by hand.
  Those tests also check that it darkens nothing, that the result is what the other lamps would give
  by themselves, and that each lamp keeps its index in `lamps_at` and the stretches.
- The programs in bench/ test the times. They hold large floors to limits in seconds, and floors
  that are drawn at random to a multiple of what their views or their parts take.

The tests also compare whole views with a slow model that shares no code with the package. They use
oblong rooms, viewpoints on walls and sides, and scenes at the limit of coordinates whose corners
miss lining up by one unit.

## Limits, times and memory
Coordinates are integers from -10^12 to 10^12, which is what keeps every answer exact in 128 bits.
Making a `Point` outside that range panics, so check a number from outside with `Coordinate.of(n)`.

Allow about 70 seconds to add the package and build for the first time, since Stet checks it on your
machine. On four cores with nothing cached, `stet add` took 40 to 60 seconds and the first
`stet build` 4 more. A fresh checkout that already has the package took 12 seconds to build. Later
builds take under a second. Your first `stet prove` takes another 15 to 30 seconds.

Making a plan or a view takes about n log n steps for n walls. With a million walls, the worst of
the layouts in test/large.stet took about 5 seconds to check and 3 to view, and memory peaked at
1.4 GB.

A lighting's time grows with how much the lamps see, and mostly with the number of shadows that they
cast. Optional lamps take up to three or four times as long as fixed ones. These times are from
`stet build`, on one core of a shared machine, where they vary by half. The floors are in
bench/layouts.stet.

| Floor | Lamps | Fixed | All optional |
|-|-|-|-|
| A hall with 100 square pillars | 484 | 2 s | 6 s |
| A car park with 400 square pillars | 100 | 2 s | 3 s |
| A car park with 400 round pillars, of 32 walls each | 441 | 12 s | 35 s |
| 20 by 20 rooms, with doorways that take up 20% of a wall | 400 | 2 s | 2 s |
| The same, with doorways that take up 80% | 400 | 3 s | 9 s |
| 400 rooms along one lit corridor | 600 | 4 s | 6 s |
| 400 rooms in one row, with their doorways in line | 400 | 7 s | 10 s |
| 70 by 70 closed huts | 4,900 | 1 s | 1 s |

A lamp's view is worked out from the walls in a rectangle around its light, so walls farther off
cost it little. Each wall is still checked to see whether the lamp stands on it, which shows on the
very largest floors: 140 by 140 huts took 11 seconds. Thousands of thin shadows that cross one
another are slow too. A railing of 2,000 posts with 20 lamps took about 50 seconds.

**A lighting's memory grows with the number of lamps that its stretches name,** added up over all
the stretches. Each name takes about 65 bytes, and more with a long label. Where many lamps light
one face, each of them cuts it and is named in many of its stretches, so the count can grow with the
cube of the number of lamps. The 400 rooms in one row name 43 million, and take 2.8 GB. The car park
with round pillars names 21 million, and takes 1.7 GB. Only lamps that are on are named, so the hall
takes 1.1 GB with fixed lamps and 0.1 GB with optional ones. The huts take 0.1 GB too.

## Working on the package
visibility.stet has the plan, view.stet has a view and lighting.stet has a lighting. The comment at
the top of lighting.stet leads through the files in src/ that a lighting uses. NOTES.md has the
rules that must always hold.

`stet test --scripts` runs the tests, this page's examples and the large floors, and `stet prove`
checks the claims. `sh slow/importer.sh` adds the package to a new project, and runs and proves the
examples there. It takes over a minute, so `stet test` leaves it out. Run it after changing the
package's code, since `stet add` can refuse what the package's own proofs accept.
