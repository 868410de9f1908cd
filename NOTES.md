# Notes

## Rules that must always hold
1. Each lit piece is on the nearest wall in its direction, and every direction in view has one.
2. No light leaks between walls that share an endpoint, even at a corner that a lamp stands on. A
   lamp on a wall lights nothing behind that wall.
3. A wall that's seen exactly edge-on hides no area.
4. Adding a wall never makes more of the room visible or lit. It never raises a view's reported
   area, or lowers the dark area.
5. The outline is exact and closed: no corner is rounded, and each edge starts where the last ended.
6. A cone shows just the part of the full view that lies inside it. Where there's no full view, a
   narrower cone shows just the part of a wider one that lies inside it.
7. Walls that cross are refused, and a plan that's sound never is.
8. No light is missed for coming from far away.
9. The dark patches are exactly the floor that no lamp lights. None is lost for being thin, and none
   appears where two lamps' light just meets.
10. Adding a lamp never darkens anything or raises the dark area.
11. Reordering the lamps changes no patch, and neither the lit nor the dark area.
12. A lamp that isn't optional is never left off.
13. A lighting is just what the lamps that are on would give by themselves, apart from their indexes
    and the entries for the lamps that are off.

## Other rules
- A wall leads off from the viewpoint in two directions if it passes through it, and in one if it
  ends there.
- A wall of no length is accepted. It leads off in no direction, so it refuses no viewpoint.
- When a viewpoint is refused for the room or for a wall, the message says that a viewpoint there
  needs a cone that faces away from the side or wall.
- Labels needn't be unique, and walls with the same label are still reported separately.
- A shadow edge is marked as shadow even where it runs along a wall that's seen edge-on.
- The region has no parts of zero width. A gap that's only one ray wide lets no light through, and a
  wall has no lit piece if it's lit at just one point, has no length or is seen edge-on.
- A lamp lights a wall's face where its view has a lit piece of that wall, if it stands on that
  face's side. So a face that's seen edge-on is dark, even where the floor beside it is lit. So is a
  side under a wall, or a wall under an earlier one, whatever the lamps.
- Dark floor that touches only at points makes separate patches, and a wall with dark floor on both
  sides doesn't divide a patch. A point on the rim of a patch may be lit.
