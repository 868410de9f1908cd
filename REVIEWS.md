# Reviews

## 2027-01-07, at dbd129f
One bug, in speed. No wrong answer and no panic.

### Bug: a grid of optional lamps in a hall with pillars takes three minutes
**Input.** A hall of 66 m by 66 m, in millimetres, with a possible place for a lamp every 3 m.
- The room is from (0, 0) to (66000, 66000).
- There are 100 square pillars, of four walls each. They're 400 wide, and their lower left corners
  are at (6000 i, 6000 j), for i and j from 1 to 10.
- There are 484 lamps, all optional and with no cone, at (1500 + 3000 a, 1500 + 3000 b), for a and b
  from 0 to 21. They're listed by a, and then by b.

**The right answer** is a lighting within seconds. Trying a grid of places is what optional lamps are
for, and this plan has a quarter of the walls of the 400 rooms that take 2 seconds. With no lamp
marked, `plan.light` overlays all 484 of the same views in 7 seconds.

**What it did.** `plan.light` took 175 seconds in a `stet build` on an idle machine, and left 471
lamps off. The same lamps in a shuffled order took 25 seconds. The first 121 lamps took 11 seconds
and the first 242 took 44, so twice the lamps take four times as long.

Wide doorways show it too. These are 400 rooms of 5000 by 5000, with a doorway in the middle of each
inner wall and one lamp at a random place in each room. README.md's timings don't warn of it.

| Doorway's share of a wall | No lamp marked | All optional |
|-|-|-|
| 20%, as in the ticket | 2 s | 3 s |
| 60% | 3 s | 18 s |
| 70% | 5 s | 47 s |
| 80% | 12 s | 157 s |

### For the owner to decide
Both are deliberate, and are open questions in NOTES.md.
1. **An optional lamp that lights no area alone can stay on,** though the ticket says that it's off.
   Take an empty room from (0, 0) to (10, 10), a fixed lamp at (0, 0) with the cone (1, 0), (0, 1),
   and an optional lamp at (5, 5). The fixed lamp lights all of the floor, yet none is left off, and
   both light 0 alone. A lamp never lights the wall that it hangs on, so plans with wall lamps will
   often meet this. Someone who only cares about the floor would buy a lamp too many, and the result
   doesn't say why it was kept.
2. **How many lamps stay on depends on their order.** The hall above keeps 13 as listed, and 10 when
   shuffled, with the same dark area. So the lamps that are on aren't the fewest that would do.

### What was tried
- 41,640 random scenes, against a model in exact fractions that was written for this review. They had
  up to 7 lamps, fixed and optional, with cones, on walls and in corners, and at the same place.
  Walls touched, overlapped, closed off rooms or had no length. Half of the scenes filled the range of
  coordinates, and most of those had corners that miss lining up by one unit. All agreed on the lamps
  left off, every area to the last bit, the stretches, the lamps at a point, and the patches with
  their holes and order. The large plans here were only timed.
- `to_float` on about 78,000 corners, which was always the nearest float.
- Times with and without optional lamps, on 2,500 lamps in an empty room, narrow cones, aisles of
  shelves, 1,600 closed huts, 100 lamps to a room and a round room of 200,000 walls. Each took under
  10 seconds.
- README.md's four examples, in this project and in one that adds the package, and the demo.
- What README.md calls proved. It said that every lamp keeps its index, but in a scratch copy whose
  `lamps_at` renumbered the lamps that are on, `stet prove` still passed. The program's indexes are
  right. A panic put into `lamps_at` was caught.

## 2027-01-07, at cc47cd8
This looked where the review above didn't: at speed and memory with no lamp marked, and at the
answers for larger plans. Two bugs, both in speed. No wrong answer and no panic. No code has changed
since that review, so its bug and its two questions still stand.

The times are from a `stet build`, with nothing else running. Where a plan was timed more than once,
they varied by up to a factor of two.

### Bug 1: fixed lamps in a hall with round pillars take three minutes
**Input.** A car park of 126 m by 126 m, in millimetres, with a lamp in each bay.
- The room is from (0, 0) to (126000, 126000).
- There are 400 round pillars, centered at (6000 i, 6000 j), for i and j from 1 to 20. Each is 32
  walls, whose corners are 300 from the center at equal angles from +x, rounded to integers.
- There are 441 lamps, none optional and none with a cone, at (3000 + 6000 a, 3000 + 6000 b), for a
  and b from 0 to 20.

**The right answer** is a lighting within seconds. Finding what stays dark among pillars is what
`plan.light` is for, and `view_from` gives all 441 views in 4 seconds. The answer is large, with 21
million lamps named in its stretches, but that doesn't explain the time: the row of rooms below
names twice as many in 9 to 16 seconds.

**What it did.** `plan.light` took 186 seconds, and found 400 patches, one for each pillar.
README.md's timings are all for rooms with doorways, and the slowest is 50 seconds.

| Pillars | Lamps | All the views | `plan.light` |
|-|-|-|-|
| 100 round | 121 | 0.3 s | 8 s |
| 225 round | 256 | 1 s | 52 s |
| 400 round | 441 | 4 s | 186 s |
| 400 round | 49, in every third bay each way | 0.4 s | 27 s |
| 400 square, 400 wide | 441 | 0.7 s | 40 to 53 s |

### Bug 2: 400 rooms along a lit corridor take over half a minute, or 2.5 minutes if optional
**Input.** The room is from (0, 0) to (800000, 12000). For each i from 0 to 199, with x = 4000 i:
- At y = 5000 and at y = 7000, there's a wall from x to x + 1600, and one from x + 2400 to x + 4000.
  So each doorway is a fifth of a wall wide.
- Unless i is 0, there's a wall from (x, 0) to (x, 5000), and one from (x, 7000) to (x, 12000).
- There are lamps with no cone at (x + 2000, 2500), (x + 2000, 9500) and (x + 2000, 6000), in that
  order. The last is in the corridor.

**The right answer** is a lighting within seconds, which both tickets on lamps ask of 400 rooms.
This floor only adds the corridor's 200 lamps. Without them it takes half a second, and so do all
600 views. It's a very long corridor, so fewer users will meet this than bug 1.

**What it did.** Twice the length takes seven to ten times as long. With no lamp marked, 100, 200
and 400 rooms took 0.5, 5 and 36 seconds. With every lamp optional, the 400 rooms took 150 seconds,
and 199 lamps were left off.

### For the owner to decide
1. **A floor of 400 rooms can take gigabytes,** and README.md gives no figure for a lighting's
   memory. Take rooms of 5000 by 5000, with a doorway of 1000 in the middle of each inner wall and a
   fixed lamp at each center. As 20 by 20 they take 3 seconds and 40 MB. As 200 by 2 they take about
   15 seconds and 0.7 GB, and in one row, 9 to 16 seconds and 2.8 GB. With labels of 35 letters in
   place of one, that row takes 4.1 GB. It isn't counted as a bug, since the ticket asks for every
   stretch's lamps, and here those come to 43 million.
2. **Lamps that see very little are still slow in a large plan.** README.md says that the time grows
   with how far the lamps see. But 4,900 closed huts of eight walls, with a lamp in each, took about
   three minutes, and 900 took 6 seconds. Those two were timed beside other runs. It isn't counted
   as a bug, since it's far beyond the 400 rooms that were asked for.

### What was tried
- 3,269 random scenes full of ties, with up to 292 lamps, 2,170 walls, 349 patches and 103 holes.
  About half were stretched toward the limit of coordinates. Another 4,703 had lit and dark rings
  inside one another, up to seven deep and often touching. All passed these checks, which were
  written for this review in exact fractions, and take each lamp's outline from `view_from`:
  - The patches are the floor that no view covers. That was checked over the whole floor in 2,451 of
    the random scenes and half of the nested ones, along with each area lit alone. In the rest it
    was checked along up to 60 lines across the room.
  - Each patch is connected and has its own holes, rings never touch themselves, the order is right,
    and the areas of views, patches and the floor are the nearest floats.
  - Optional lamps give what the lamps that are on give unmarked, darken nothing, and leave none on
    that could be spared. With up to 45 lamps, the same ones go when they're taken out by hand.
  - Shuffling the lamps that are on changes no patch, and neither the lit nor the dark area.
- Two slips planted in a scratch copy, to try those checks. Both were caught, though a hole given to
  the wrong patch was only caught by the nested scenes.
- A round room of 200,000 walls whose area is exactly halfway between two floats. It was rounded
  correctly, in 3 seconds.
- Times for 400 rooms with wall lamps, corner cameras, lamps in the doorways or furniture, both fixed
  and optional, for 720 cones at one spot, and for 4,000 cameras in an empty room. Each took under 20
  seconds. A railing of 2,000 posts with 20 lamps took 42, and 4,000 beams of one degree took 33.
- Labels that are empty, aren't ASCII, hold a newline or look like a message, in results, a crossing
  and each of a lamp's three refusals.
