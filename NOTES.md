# Notes

## Open questions about the spec
None.

## Rules that must always hold
1. Each lit piece is on the nearest wall in its direction, and every direction in view has one.
2. No light leaks between walls that share an endpoint.
3. A wall that's seen exactly edge-on hides no area.
4. Adding a wall never makes more of the room visible, or its reported area larger.
5. The outline is exact and closed: no corner is rounded, and each edge starts where the last ended.
6. A cone shows just the part of the full view that lies inside it. Where there's no full view, a
   narrower cone shows just the part of a wider one that lies inside it.
7. Walls that cross are refused, and a plan that's sound never is.
8. A lamp on a wall lights nothing behind that wall, and no light leaks at a corner that it stands
   on.
9. The dark patches are exactly the floor that no lamp lights. None is lost for being thin, and none
   appears where two lamps' light just meets.
10. Adding a lamp never darkens anything or raises the dark area. Adding a wall never lights any
    floor or lowers the dark area.
11. Reordering the lamps changes no patch, and neither the lit nor the dark area.
12. A lamp that isn't optional is never left off.
13. A lighting is just what the lamps that are on would give by themselves, apart from their indexes
    and the entries for the lamps that are off.
14. No light is missed for coming from far away.

## Other rules
- The directions that a view "looks in" are those strictly inside its cone, or all if it has none.
- A viewpoint on a side or corner of the room is accepted if every direction looked in leads into
  the room, so the cone's sides may run along the room's. One outside the room is always refused.
- A wall leads off from the viewpoint in two directions if it passes through it, in one if it ends
  there, and in none if it has no length. It refuses the view only if it leads off in a direction
  looked in, and the first such wall in the list is named.
- A degenerate cone is reported first, then the room, then a wall. The messages for the last two say
  that a viewpoint there needs a cone that faces away from the side or wall.
- A wall or side that holds the viewpoint is seen edge-on.
- The room is a rectangle whose sides follow the axes. Build any other shape from walls inside it.
- Walls may share an endpoint, meet in a T or overlap along one line. Only two that pass through
  each other count as crossing.
- A wall may touch or follow a side of the room, but one that reaches outside is refused.
- Where walls overlap, only the earliest in the list is lit, from either side. A wall that follows a
  side of the room is named in place of that side.
- Labels needn't be unique, and walls with the same label are still reported separately.
- A wall of no length is accepted. Like any wall that's seen edge-on, it has no lit piece.
- A shadow edge is marked as shadow even where it runs along a wall that's seen edge-on.
- The region has no parts of zero width. A gap that's only one ray wide lets no light through, and a
  wall that's lit at just one point has no lit piece.
- A point on a cone's side is hidden if its light comes only from outside the cone.
- Each lit piece is as long as it can be, so a wall's pieces never touch one another.
- A cone's two sides are shadow edges, and its outline starts at the viewpoint. A full view's outline
  starts with the piece that's lit just counterclockwise of the +x direction.
- A lamp lights a wall's face where its view has a lit piece of that wall, if it stands on that
  face's side. So a face that's seen edge-on is dark, even where the floor beside it is lit.
- A side under a wall, or a wall under an earlier one, is dark there whatever the lamps.
- A view contains its outline, so a point on the rim of a dark patch may be lit.
- Two lamps that are just alike each light no area alone while both are on, though only one of them
  can be spared.
- An optional lamp is left off if the other lamps that are still on light all of its floor, and all
  that it lights of any face. So it stays on if it's the only light on part of a face, even where it
  lights no area alone.
- Optional lamps are decided one at a time, from the last in the list to the first, so the earlier of
  two alike stays on. Reordering them may change which are off.
- An optional lamp whose view is refused fails the call, even if it would have been left off.
- Dark floor that touches only at points makes separate patches, and a wall with dark floor on both
  sides doesn't divide a patch.
