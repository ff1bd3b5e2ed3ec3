# Reviews

## 2027-01-09, of 49bec9a
### What I tried
I called the package from a project of its own, and compared it with a model in exact fractions: about 340,000 rays and 27,000 pairs of route questions. They had edges, corners, ties, odd cell sizes, the world's rim, extreme weights and margins of 0 to 1,000. Evidence, changes, frontiers and routes all agreed. I also tried README.md's first example, bad rays and questions, and wide and tall windows with each margin, and saw no panic or slow call. Then I ran README.md's exploring loop with a simulated scanner, in several hundred rooms.

Below, cells are 5 cm and the weights are the defaults. A sweep has 360 rays from the robot, where ray k is at (k + 0.5)°. Noise is that of tests/walls.tests, about 1 cm.

### Bug: README.md's exploring loop can go on for ever
**Input.** Take `Grid.new(200, 200, 0.05, margin: 6)`, and an empty, closed corridor whose walls' faces are at x = ±4.02 and y = ±0.52. The robot has a radius of 0.1, and starts at (0.025, 0.025). Every ray is a hit at the exact distance, with no noise. Run `explore` as README.md gives it.

**The right answer** is that it returns true. The window holds the whole place and doesn't scroll, the margin is the suggested one, and nothing moves. README.md says that the loop returns when nothing is left to explore, and the ticket about routes asked for such a loop.

**What it did.** It never returns. After 285 steps no cell of the floor is unknown. From then on the robot drives the same 170 steps over and over, and its position and every cell's evidence repeat exactly. With noise, I stopped it after 5,700 steps.

It also happens in these places:

| Margin | Radius | Place | What it did |
|-:|-:|-|-|
| 0 | 0 | An empty room with faces at ±3.01, and no noise | Repeats 212 steps for ever |
| 0 | 0.15 | A room with faces at x = ±4.01 and y = ±2.01, split by a wall from x = 1.01 to 1.11 with a door from y = 0.2 to 0.8, and no noise | Repeats 60 steps for ever |
| 6 | 0 | Three rooms of 4 m by 4 m, with noise and a range of 8 m, at 16 offsets from the cells' edges | 9 runs were still going after 50,000 sweeps. In 8 of them, part of the floor, about 8 m², was still unknown |

With a margin of 6 and a radius of 0.15 or 0.2, every run that I tried came to an end.

### For the owner to decide
Each of these follows the rules as they're written, but could hurt a user.

1. **A margin of 6 doesn't keep a wall whole if the sensor drives near it, and a route can then go through the wall.** README.md's first example says that the margin keeps walls from wearing away.
   - In the hall of tests/walls.tests, with a depth of 0.8, I moved the sensor's path from y = 0 to y = 1.2, which is 34 cm from a wall. That left 130 wall cells with no obstacle within a cell, against 161 with no margin. At 54 cm it left 83, and at 1 m none.
   - Take a closed hall with faces at x = ±10.02, y = -1.48 and y = 3.02, in 420 by 140 cells. A solid partition from y = 1.525 to 1.575 splits it. Make 100 sweeps, with or without noise, from x = -5 in steps of 0.1 along y = 1.225, and then the same along y = 1.875. With a radius of 0.2, `route` from (0, 1) to (0, 2.2) then goes through the partition, near x = -6.3.
2. **With noise, the loop's other way of stopping may never come.** It returns false only after a sweep that changes no cell at all. In the three rooms, with a margin of 0, a radius of 0.2 and a window too small for them, one run of 16 stood at the window's rim until I stopped it after 50,000 sweeps. With a margin of 6, none stood for more than 36.
3. **The rest of a route can fail its check, though the map hasn't changed.** With cells of size 1, let (0, 0) to (3, 3) be free, except that (0, 2) and (1, 2) are unknown. With a radius of 0.6, the route from (1, 1) to (2, 2) is (1, 1), (2, 1), (2, 2). After one step, `first_bad_step` of the rest gives 1, and there's no route from there to the goal, since (1, 2) only counted as free from the first start. A robot that can't see under itself can be stopped partway.
