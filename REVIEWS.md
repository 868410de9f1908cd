# Reviews

## 2027-01-07, at dbd129f
One bug, in speed. No wrong answer and no panic.

### Bug: a grid of optional lamps in a hall with pillars takes three minutes
**Input.** A hall of 66 m by 66 m, in millimetres, with a possible place for a lamp every 3 m.
- The room is from (0, 0) to (66000, 66000).
- There are 100 square pillars, of four walls each. They're 400 wide, and their lower left corners
  are at (6000 i, 6000 j), for i and j from 1 to 10.
- There are 484 lamps, all optional and with no cone, at (1500 + 3000 a, 1500 + 3000 b), for a and b
  from 0 to 21. They're listed by a, and then by b.

**The right answer** is a lighting within seconds. Trying a grid of places is what optional lamps are
for, and this plan has a quarter of the walls of the 400 rooms that take 2 seconds. With no lamp
marked, `plan.light` overlays all 484 of the same views in 7 seconds.

**What it did.** `plan.light` took 175 seconds in a `stet build` on an idle machine, and left 471
lamps off. The same lamps in a shuffled order took 25 seconds. The first 121 lamps took 11 seconds
and the first 242 took 44, so twice the lamps take four times as long.

Wide doorways show it too. These are 400 rooms of 5000 by 5000, with a doorway in the middle of each
inner wall and one lamp at a random place in each room. README.md's timings don't warn of it.

| Doorway's share of a wall | No lamp marked | All optional |
|-|-|-|
| 20%, as in the ticket | 2 s | 3 s |
| 60% | 3 s | 18 s |
| 70% | 5 s | 47 s |
| 80% | 12 s | 157 s |

### For the owner to decide
Both are deliberate, and are open questions in NOTES.md.
1. **An optional lamp that lights no area alone can stay on,** though the ticket says that it's off.
   Take an empty room from (0, 0) to (10, 10), a fixed lamp at (0, 0) with the cone (1, 0), (0, 1),
   and an optional lamp at (5, 5). The fixed lamp lights all of the floor, yet none is left off, and
   both light 0 alone. A lamp never lights the wall that it hangs on, so plans with wall lamps will
   often meet this. Someone who only cares about the floor would buy a lamp too many, and the result
   doesn't say why it was kept.
2. **How many lamps stay on depends on their order.** The hall above keeps 13 as listed, and 10 when
   shuffled, with the same dark area. So the lamps that are on aren't the fewest that would do.

### What was tried
- 41,640 random scenes, against a model in exact fractions that was written for this review. They had
  up to 7 lamps, fixed and optional, with cones, on walls and in corners, and at the same place.
  Walls touched, overlapped, closed off rooms or had no length. Half of the scenes filled the range of
  coordinates, and most of those had corners that miss lining up by one unit. All agreed on the lamps
  left off, every area to the last bit, the stretches, the lamps at a point, and the patches with
  their holes and order. The large plans here were only timed.
- `to_float` on about 78,000 corners, which was always the nearest float.
- Times with and without optional lamps, on 2,500 lamps in an empty room, narrow cones, aisles of
  shelves, 1,600 closed huts, 100 lamps to a room and a round room of 200,000 walls. Each took under
  10 seconds.
- README.md's four examples, in this project and in one that adds the package, and the demo.
- What README.md calls proved. It said that every lamp keeps its index, but in a scratch copy whose
  `lamps_at` renumbered the lamps that are on, `stet prove` still passed. The program's indexes are
  right. A panic put into `lamps_at` was caught.
