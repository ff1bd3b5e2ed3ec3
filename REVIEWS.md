# Reviews

## 2027-01-09, of 49bec9a
### What I tried
I called the package from a project of its own, and compared it with a model in exact fractions: about 340,000 rays and 27,000 pairs of route questions. They had edges, corners, ties, odd cell sizes, the world's rim, extreme weights and margins of 0 to 1,000. Evidence, changes, frontiers and routes all agreed. I also tried README.md's first example, bad rays and questions, and wide and tall windows with each margin, and saw no panic or slow call. Then I ran README.md's exploring loop with a simulated scanner, in several hundred rooms.

Below, cells are 5 cm and the weights are the defaults. A sweep has 360 rays from the robot, where ray k is at (k + 0.5)°. Noise is that of tests/walls.tests, about 1 cm.

### Bug: README.md's exploring loop can go on for ever
**Input.** Take `Grid.new(200, 200, 0.05, margin: 6)`, and an empty, closed corridor whose walls' faces are at x = ±4.02 and y = ±0.52. The robot has a radius of 0.1, and starts at (0.025, 0.025). Every ray is a hit at the exact distance, with no noise. Run `explore` as README.md gives it.

**The right answer** is that it returns true. The window holds the whole place and doesn't scroll, the margin is the suggested one, and nothing moves. README.md says that the loop returns when nothing is left to explore, and the ticket about routes asked for such a loop.

**What it did.** It never returns. After 285 steps no cell of the floor is unknown. From then on the robot drives the same 170 steps over and over, and its position and every cell's evidence repeat exactly. With noise, I stopped it after 5,700 steps.

It also happens in these places:

| Margin | Radius | Place | What it did |
|-:|-:|-|-|
| 0 | 0 | An empty room with faces at ±3.01, and no noise | Repeats 212 steps for ever |
| 0 | 0.15 | A room with faces at x = ±4.01 and y = ±2.01, split by a wall from x = 1.01 to 1.11 with a door from y = 0.2 to 0.8, and no noise | Repeats 60 steps for ever |
| 6 | 0 | Three rooms of 4 m by 4 m, with noise and a range of 8 m, at 16 offsets from the cells' edges | 9 runs were still going after 50,000 sweeps. In 8 of them, part of the floor, about 8 m², was still unknown |

With a margin of 6 and a radius of 0.15 or 0.2, every run that I tried came to an end.

### For the owner to decide
Each of these follows the rules as they're written, but could hurt a user.

1. **A margin of 6 doesn't keep a wall whole if the sensor drives near it, and a route can then go through the wall.** README.md's first example says that the margin keeps walls from wearing away.
   - In the hall of tests/walls.tests, with a depth of 0.8, I moved the sensor's path from y = 0 to y = 1.2, which is 34 cm from a wall. That left 130 wall cells with no obstacle within a cell, against 161 with no margin. At 54 cm it left 83, and at 1 m none.
   - Take a closed hall with faces at x = ±10.02, y = -1.48 and y = 3.02, in 420 by 140 cells. A solid partition from y = 1.525 to 1.575 splits it. Make 100 sweeps, with or without noise, from x = -5 in steps of 0.1 along y = 1.225, and then the same along y = 1.875. With a radius of 0.2, `route` from (0, 1) to (0, 2.2) then goes through the partition, near x = -6.3.
2. **With noise, the loop's other way of stopping may never come.** It returns false only after a sweep that changes no cell at all. In the three rooms, with a margin of 0, a radius of 0.2 and a window too small for them, one run of 16 stood at the window's rim until I stopped it after 50,000 sweeps. With a margin of 6, none stood for more than 36.
3. **The rest of a route can fail its check, though the map hasn't changed.** With cells of size 1, let (0, 0) to (3, 3) be free, except that (0, 2) and (1, 2) are unknown. With a radius of 0.6, the route from (1, 1) to (2, 2) is (1, 1), (2, 1), (2, 2). After one step, `first_bad_step` of the rest gives 1, and there's no route from there to the goal, since (1, 2) only counted as free from the first start. A robot that can't see under itself can be stopped partway.

## 2027-01-09, of 81be1fb
### What I tried
I looked where the review above didn't. The code is the same, so what it found still stands.

- **Forgetting, as a user sees it:** an obstacle is hit, and then the same ray goes past where it stood. I tried each whole degree, from edges, corners and middles, with four cell sizes. That found the bug below.
- **The exploring loop's answer, and not only whether it ends:** about 700 runs in three rooms, with narrow doors, chairs' legs, short ranges and up to 3 cm of noise. Each returned true, and the body touched nothing. All but two mapped over 95% of the floor, and in those a chair stood in front of a door.
- **What's only tested:** on 300,000 angles up to 2^53, `end()` was within one last digit of the C library's. 600,000 rays near corners kept to README.md's limits, but for 48 very flat ones, over 1,600 cells long. Those cut a corner by under 1/10,000 of a cell and still reached that cell, which does no harm.
- **Costs and shipping:** with a margin of 0, sweeps are as fast as before there was one. Searches beat the ticket's times, a grid takes 3 bytes a cell, and settings that are out of range panic. The demos run, and `stet release` passes for the package and for a program that imports it.

### Bug: an obstacle that has moved is never forgotten, if the ray that hit it runs along an edge
**Input.** Take `Grid.new(21, 21, 1.0)`. Every ray starts at (0, 0), with an angle of `(270.0).to_radians()`. One sweep has a hit of length 2.5, which marks (-1, -3). Then the obstacle is taken away, and each of 1,000 sweeps has a ray of length 8 that hit nothing.

**The right answer** is that no cell is occupied after the third of those, as happens at -90°, which is the same direction. The very ray that found the obstacle now sees far past it, and SPEC.md says that moved obstacles are eventually forgotten. README.md lets a ray along an edge clear either side, but it also says that an obstacle that moves is soon forgotten. Its advice for tile maps doesn't apply, since no wall is on an edge, and the hit is in the middle of a row.

**What it did.** (-1, -3) is still occupied after all 1,000, with its evidence of 17 untouched. The long ray clears (0, -3), beside it.

**It happens with a full scanner too, and blocks routes.** Take `Grid.new(400, 400, 0.05, margin: 6)`, and a corridor whose walls' faces are at x = ±0.32 and y = ±8.02. Each `add_sweep` has 360 exact hits, at 0° to 359°.
1. Sweep once from each of (0, -4), (0, -3), (0, -2) and (0, -1). With a radius of 0.2, the route from (0, 0) to (0, -4) costs 400.
2. Sweep 10 times from (0, 0), with a door shut across the corridor at y = -3.52.
3. Open the door, and sweep 1,000 times from (0, 0).

The rest of the door is forgotten, but (-1, -71) keeps an evidence of 70, and there's no route. With the same rays written as -180° to 179°, the route costs 400 again. In an open room, a crate left that same cell behind, with a margin of 0 or 6, and with or without 1 cm of noise.

It takes a sensor that stays on a cell's edge, as one at (0, 0) or at other round numbers does, and a cell that no other ray crosses. No one range of angles is safe. With cells of 0.05, a hit at 3.52 and then misses of length 8:

| Sensor | Angles at which the obstacle stayed |
|-|-|
| (0, 0) or (1, 1) | 270° and -180°, and also 90° and 180° if they've been through a 32-bit float |
| (0.15, 0.15), (0.3, 0.3) or (0.35, 0.35) | 90°, 180° and -90° |
| (0.025, 0.025), a cell's middle | None |

The proofs of forgetting still hold, since they only count sweeps that reach the marked cell.

### For the owner to decide
Each of these follows the rules as they're written, but could hurt a user.

1. **An exact hit on a corner can leave a lasting obstacle too.** With cells of size 1, a hit from (0.5, 0.5) at 135°, of length 2.5√2, marks (-2, 3), which is beside the diagonal. Longer rays along that diagonal never clear it. The same goes for 225° and 315°. Adding 0.01 to the length avoids it, as README.md advises, but it only warns of marking the floor in front.
2. **The exploring loop gives up at once if the scanner doesn't see all the way round.** With a view of 270° and a radius of 0.2, all 192 runs returned false before their first step, with over half of the floor unknown. The start is an opening, because of the blind wedge behind the robot, and `route_to_unexplored` can't be asked for another. README.md doesn't say that the robot has to see, or turn, all the way round.
3. **Two costs are higher than a user might expect.** A goal that's out of view is only answered after a search of all that the body can get to, which took 19 s in a free window of 8,000 by 8,000. And Cost leaves out the list of changes: moving a known window of 4,000 by 4,000 right away from its cells peaked at 600 MB, for a grid of 48 MB.
