# Notes

## Open questions about the spec
- **May the viewpoint lie on a wall, or on a side of the room?** It's refused. Nothing says which
  face of the wall the lamp hangs on, and treating the wall as edge-on would light both faces. So a
  wall lamp has to stand one unit off its wall. Even a wall of no length refuses a viewpoint on it.
- **Do walls that touch count as crossing?** No. Walls may share an endpoint, meet in a T or overlap
  along one line. Only two walls that pass through each other are refused.
- **Where walls overlap, are they all lit?** No, only the earliest in the list. So if two rooms each
  list the wall between them, the second copy has no lit pieces, whichever room the lamp is in.
- **Is a point on a cone's side visible if its light comes from just outside the cone?** No, although
  the full view shows it. Counting it would give the region a spike of no width.
- **What shape is the room?** A rectangle whose sides follow the axes. Any other shape can be built
  from walls inside it.

## Rules that must always hold
1. Each lit piece is on the nearest wall in its direction, and every direction in view has one.
2. No light leaks between walls that share an endpoint.
3. A wall that's seen exactly edge-on hides no area.
4. Adding a wall never makes more of the room visible, or its reported area larger.
5. The outline is exact and closed: no corner is rounded, and each edge starts where the last ended.
6. A cone shows just the part of the full view that lies inside it.
7. Walls that cross are refused, and a plan that's sound never is.

## Other rules
- A wall may touch or follow a side of the room, but one that reaches outside is refused.
- Where walls overlap, the light goes to the one that's earlier in the list. A wall that follows a
  side of the room is named in place of that side.
- Labels needn't be unique, and walls with the same label are still reported separately.
- A wall of no length is accepted. Like any wall that's seen edge-on, it has no lit piece.
- A shadow edge is marked as shadow even where it runs along a wall that's seen edge-on.
- The region has no parts of zero width. A gap that's only one ray wide lets no light through, and a
  wall that's lit at just one point has no lit piece.
- Each lit piece is as long as it can be, so a wall's pieces never touch one another.
- A cone's two sides are shadow edges, and its outline starts at the viewpoint. A full view's outline
  starts with the piece that's lit just counterclockwise of the +x direction.
