# rangemap
This Stet package builds a map from noisy range readings, and finds routes through it. It's for robots, game characters and scanners that learn their surroundings from rays that either hit something or don't.

The map is a flat grid of free, occupied and unknown cells, in a window of a fixed size that follows the sensor. Confidence in each cell is bounded, so an obstacle that moves is soon forgotten. A route takes a round body to a goal, or to unexplored space.

## From sweeps to a route
Add the package to a project with `stet add PATH/TO/THIS/FOLDER local/rangemap`. Then make a grid, give it each sweep of rays that your sensor takes, and ask it for a route.

```stet
import local/rangemap { Grid, Point, Ray }

const range = 4.0  // How far the scanner sees, in meters.

// Stands in for a real scanner, in a room of about 6 m by 4 m.
fn scan(origin: Point) -> List<Ray> {
  List.filled_by(360, degree => {
    angle = (F64(degree) + 0.5).to_radians()
    (cos, sin) = (angle.cos(), angle.sin())
    to_wall = min((3.02 * cos.sign() - origin.x) / cos, (2.02 * sin.sign() - origin.y) / sin)
    Ray { origin, angle, length: min(to_wall, range), is_hit: to_wall <= range }
  })
}

fn main() {
  // 10 m by 10 m, in cells of 5 cm. The margin slows the wear on walls. This sensor sees 4 m and
  // keeps 0.2 m from them, so it's 4 / 0.2. Choose your own, as "Choosing a margin" says.
  var grid = Grid.new(width: 200, height: 200, cell_size: 0.05, margin: 20)

  var robot = Point { x: -2.0, y: 0.0 }
  for _ in 0..3 {
    robot.x += 0.5
    changes = grid.add_sweep(robot, scan(robot))
    Console.print("{changes.size} cells changed")
  }

  // The second goal is behind a wall.
  for goal in [Point { x: 2.0, y: 1.0 }, Point { x: 4.0, y: 1.0 }] {
    if grid.route(robot, goal, radius: 0.2) is some(route) {
      Console.print("There's a route of {route.cells.size} cells to ({goal.x}, {goal.y})")
    } else {
      Console.print("There's no route to ({goal.x}, {goal.y})")
    }
  }
}
```

It prints this:

```
8734 cells changed
852 cells changed
416 cells changed
There's a route of 51 cells to (2, 1)
There's no route to (4, 1)
```

Angles are in radians, from the x axis toward the y axis. Lengths can be in any unit, as long as points, rays, the cell size and the radius all share it. There are four things to get right:
- **For a ray that hit nothing, pass the sensor's range as its length,** and leave out readings that failed. One bad ray makes the whole sweep fail.
- **Give the grid a [margin](#the-margin), and use cells that are at most half as wide as your thinnest wall.** Rays that graze a wall can wear holes in it on the map.
- **Don't let a route stand in for a check of what's right in front of the robot.** The map can be wrong about the world.
- **If your walls lie exactly on cells' edges,** as in a tile map, read [Points on edges](#points-on-edges).

The example is also in demo/first.stet. demo/main.stet draws a robot's map as a crate is found and then taken away. You can run either with `stet run`.

## How the map learns
Each cell has a whole number, which is its **evidence**. A sweep adds to it if a ray hits that cell, and takes from it if rays only pass through. A cell is unknown until a ray reaches it. After that it's free while its evidence is below 0, and otherwise occupied. Mixed evidence never makes it unknown again, so noise along a wall doesn't look like unexplored space.

With the default [weights](#weights), the firmest obstacle is forgotten after 9 sweeps pass through it, and the emptiest cell is occupied after 3 hits. Time alone changes nothing. A pass within the margin of its ray's hit is a **light** one, and counts for an eighth of a **full** one, so an obstacle near a wall takes longer to forget.

## Calls
| Call | What it does |
|-|-|
| `Grid.new(width, height, cell_size, weights, margin)` | Makes a grid of unknown cells around (0, 0). `weights` and `margin` are optional. |
| `add_sweep(sensor, rays)` | Centers the window on the sensor, and folds in a sweep. |
| `add_rays(rays)` | Folds in a sweep without scrolling, as for a scanner above a bin. |
| `center_on(point)` | Only scrolls. |
| `state(cell)`, `states()` | Gives `:free`, `:occupied` or `:unknown`, for one cell or for the window, row by row. |
| `evidence(cell)` | Gives the whole number behind a cell's state, or none if it's unknown. |
| `frontier()`, `is_frontier(cell)` | Finds the edges of unexplored space: free cells that share a side with an unknown one. |
| `route(start, goal, radius)` | Gives the cheapest `Route { cells, cost }` between two points' cells, or none. |
| `route_to_unexplored(start, radius, tried)` | Gives the cheapest route to an opening, or none if nothing is left to explore. `tried` is optional. |
| `first_bad_step(cells, radius, reached)` | Gives the position of the first cell that isn't an allowed step, or none if the route is still good. `reached` is optional. |
| `window()` | Says which cells are in view. |
| `cell_at(point)`, `center_of(cell)` | Converts between points and cells. Scrolling never renumbers a cell. |

The three calls that change the grid return a `Change { cell, before, after }` for each cell whose state changed, including known cells that scrolled out of view and became unknown. That's enough to keep a copy of the map up to date.

## Exploring until nothing is left
An **opening** is a place where only unknown cells stop the body from taking a step. This loop drives to one opening after another. `Robot` is your own type, and demo/explore.stet runs the loop in a house.

```stet
// Returns true if no opening is left that the robot can get to, or false if it has tried all those.
fn explore(edit grid: Grid, edit robot: Robot) -> Bool {
  var tried = Set<Cell>()
  loop {
    _ = grid.add_rays(robot.scan())
    route = grid.route_to_unexplored(robot.position, robot.radius, tried) else break
    tried.add(route.cells[route.cells.size - 1])

    for at in 1..route.cells.size {
      robot.drive_to(grid.center_of(route.cells[at]))
      if grid.add_rays(robot.scan()).is_empty() { continue }
      if grid.first_bad_step(route.cells, robot.radius, reached: at) is not none { break }
    }
  }

  grid.route_to_unexplored(robot.position, robot.radius) is none
}
```

- **An opening counts as tried once the robot has set out for it,** even if it's already there, or the route is blocked on the way. It never sets out for the same cell twice, so the loop ends whatever the scanner reports. If you think that a blocked way has cleared, call `explore` again.
- **False doesn't always mean that floor is unmapped.** The openings that are left may be ones that the scanner can't see into, such as the window's rim, or holes that rays wore in a far wall.
- **The scanner needn't see all the way round,** if the robot turns as it drives. But it has to show enough free floor for the body's first step.
- **Use a window that holds the whole place, and don't scroll it.** A cell that leaves the view becomes unknown again, so with `add_sweep` the robot would explore the same floor twice, and the loop might never end.

## What's proved
The compiler proves these for every grid, sweep and question. **The proofs are about the map, which can be wrong about the world.** Rays can wear a hole in a real wall, even with a margin, and a route may then go through it. [Fractions of a cell](#fractions-of-a-cell) says just which cells a ray reaches, and what's proved of that.

### Sweeps
- A sweep updates each cell in view once if any ray hits it or reaches it, and otherwise leaves it alone. A hit wins over any number of passes, and a full pass wins over light ones. The update goes by the weights and the margin that the grid was made with.
- An obstacle only appears in a cell where a ray hit something.
- A ray changes no cell beyond the one that it ends in, or behind the one that it starts in. The cells that it reaches join up from its start to its end, by sides or corners.
- No pass is light with a margin of 0, or in a cell that's outside the margin of all of a sweep's hits. If each ray that reaches a cell hits something within the margin of it, the sweep takes at most one light pass from that cell.

### Scrolling and forgetting
- A new grid is unknown, and centered on (0, 0). Scrolling centers the window, and keeps the exact evidence of every cell that's still in view. Cells that are out of view are unknown, and they still are when they come into it.
- Evidence stays within its limits, and a cell's state follows its sign.
- A moved obstacle is forgotten if rays reach its cell, however the sensor moves. Once the passes through a cell since its last hit weigh more than `occupied_limit` in all, it isn't occupied, even if other sweeps came between them. It's then free if it's in view and the latest sweep passed through it.

### Routes
- A route goes by allowed steps from the start's cell to the goal's, or to an opening, and its cost is the sum of those steps.
- If allowed steps lead to the goal, or to an opening, a route is found, and none is cheaper. Among equally cheap openings, it ends at the lowest y, and then the lowest x. Only the openings that aren't in `tried` count. Every search comes to an end.
- `first_bad_step` gives the first cell after `reached` that isn't an allowed step, and none only if there's no such cell. On an unchanged map, each route that's found passes it from every position.
- A route, or any list that passes that check from its start, never takes the body onto an occupied or unknown cell that it didn't cover at the start. No step takes it nearer, along either axis, to an obstacle that it covers before or after that step. Its middle stays in view.
- If a list passes from a later position, the rest of it never takes the body onto an unknown cell that it didn't cover at the start, or an occupied one that it doesn't cover at that position. Nor does it go nearer to an obstacle that it covers.
- A question is refused for just the reasons under [Limits and refusals](#limits-and-refusals), and its `BadQuestion` names one that applies. It can't change the grid, since the compiler only lets it read that.
- The exploring loop, as demo/explore.stet has it, comes to an end whatever the scanner reports. It doesn't scroll the window. That assumes that each scan returns. A bad ray ends it with a `BadRay`.

### What the calls return
- The changes are exactly the cells whose state the call changed, each once, with the right states. Those that left the view come first, and each of the two groups goes row by row from the bottom left.
- `states` has the state of each cell in view, and `frontier` has exactly the free cells that share a side with an unknown one. Both go row by row, and have each cell once.
- A call that changes the grid fails only for a bad ray or sensor position, and then changes nothing. A `BadRay` names the first bad ray, and a problem that it has.
- The package never panics on arguments that fit their types, unless memory runs out.

## What's only tested
- **Where a ray ends is only tested,** since that takes a sine and a cosine. The proofs take whatever `ray.end()` gives.
- **It's only tested that the body's size matches your radius,** so that it covers just the cells that are less than that far away.
- Tests check that the same states and the same question always give the same one of several equally cheap routes.
- Tests with exact hits in generated rooms check that the advised margin makes each pass through a straight wall a light one. That it keeps a route out of a wall is tried with one partition.
- Tests check that the exploring loop maps all of the floor in a house, a corridor and some rooms, and once with a scanner of 270°. They check on generated maps that it goes to each opening before it gives up.
- The wording of failures is only tested, and so are some of the limits on [fractions of a cell](#fractions-of-a-cell).

The tests also compare the package with slow models, on generated sweeps and on routes through generated maps. The costs and the figures for margins are only measured.

# The fine print

## Limits and refusals
The grid is flat, so a scanner that works in three dimensions has to project its rays first. A ray's origin may be outside the window. Nothing is known out there, so a free cell on the rim is a frontier.

A side of the window can be from 1 to 2^24 cells, a weight from 1 to 32,767, and a margin from 0 to 1,000 cells. A size, a weight or a margin that's out of range panics.

A sweep fails with a `BadRay` if a length is infinite, negative or NaN, or a ray reaches more than 2^35 cells from (0, 0). A sensor that far away fails with `BadCenter`.

A question about a route fails with a `BadQuestion`: `:bad_radius` if that's negative, isn't a number or is over 1,000 cells, `:bad_start` if the start isn't in view, `:bad_goal` if the goal has no cell, `:no_cells` for an empty list, or `:bad_position` if `reached` isn't a position in it. In a check, it's the cell at `reached` that has to be in view.

## Weights
| Field of `Weights` | Default | Meaning |
|-|-:|-|
| `hit` | 17 | Added by a sweep in which any ray hits the cell |
| `pass` | 8 | Subtracted by a sweep whose rays only pass through it, or an eighth of it if they all pass lightly |
| `occupied_limit` | 70 | Evidence never rises above this |
| `free_limit` | 40 | Evidence never falls below minus this |

## The margin
A ray that meets a wall at a slant passes through several of the wall's cells before it ends. That can wear holes in the wall, and they look like openings. A margin slows that wear. The default is 0, which makes every pass a full one.

A ray passes lightly through the cells whose column and row are both within the margin of the cell that it hit, even if that's out of view. Its other passes are full, even near another ray's hit, and so are all those of a ray that hit nothing. A light pass takes away an eighth of `pass`, rounded up, so a margin does nothing if `pass` is 1.

### Choosing a margin
**Divide how far the sensor sees by how near it goes to walls, and round up.** That's how many of a wall's cells its flattest ray can pass through, whatever their size. How far it sees is its range, or the longest view in the place if that's shorter.

bench/margins.stet drives a scanner of 360 rays along each side of a solid partition, for 100 sweeps in 10 m. The cells and the partition are both 5 cm. Of 10 drives, half of them with 1 cm of noise, this many left a route through it for a radius of 0.2 m:

| Nearest | Sees | Advised margin | Routes with a margin of 0 | With 6 | With the advised one |
|-:|-:|-:|-:|-:|-:|
| 1 m | 15 m | 15 | 2 | 0 | 0 |
| 0.5 m | 15 m | 30 | 4 | 0 | 0 |
| 0.3 m | 15 m | 50 | 9 | 5 | 0 |
| 0.2 m | 15 m | 75 | 10 | 6 | 0 |
| 0.2 m | 8 m | 40 | 10 | 6 | 0 |
| 0.2 m | 4 m | 20 | 5 | 0 | 0 |

The price is that an obstacle within the margin of a wall is forgotten more slowly, and a large margin can cover a whole room. With the default weights, the firmest takes 71 light passes in place of 9 full ones.

### What no margin prevents
These figures are for the drive at 0.3 m, with a margin of 50 or 1,000. With a partition of two cells, neither of the first two left a route.
- **Small holes remain.** A light pass makes an unknown cell free at once, and far along a wall, the hits are several cells apart. A radius of 0 got a route in all 10 drives.
- **A sensor that stands still wears walls away,** since its rays keep grazing the same cells. With 200 more sweeps from the end of each side, a radius of 0.2 m got a route in 6 of the 10.
- **Other rays still pass in full.** That goes for one whose range ran out as it grazed a wall, and one that goes past a wall's end to something far away.

## The rules for routes
**The body** is round, and stands at a cell's middle. It covers that cell, and each cell whose nearest point is less than the radius from there. The radius is divided by the cell size as a point is.

**A step** goes to one of the eight neighboring cells. A side step costs 5, and a diagonal one 7, so a route's length is about `cost / 5` cells. A side step is allowed if each cell that the body covers after it is free, with two exceptions:
- Unknown cells that the body covers at the route's start count as free for the whole of that question, even if they're out of view. A sensor often can't see under its own robot.
- An occupied cell doesn't stop a side step that takes the body's middle farther from it. So a robot can back away from noise under its rim.

A diagonal step is allowed only if both ways of making it in two side steps are.

A route's `cells` are in order, with both ends, so a route within one cell is that cell, at cost 0. Having no route, as to a goal that's out of view, isn't a failure.

**An opening** is a cell from which some side step is stopped by unknown cells alone. It may be the start. Unlike a frontier, it allows for the body's size. `route_to_unexplored` ends at none of the cells in `tried`, a `Set<Cell>`, though it may go through them.

**To check what's left of a route, give `first_bad_step` all of its cells, and as `reached`, the position that the robot has got to.** Positions count from 0 in the whole list, and the steps up to there don't count. Don't cut off the front, since the first cell is the start, which decides the unknown cells that count as free. It may have left the view.

## Cost
A grid takes about 3 bytes a cell, and with a sweep under way, up to 100 more for each row. So a long, thin window is cheaper if it's wide than if it's tall. A margin adds about 40 bytes a row to a sweep, and up to a bit for each cell.

**The list of changes can take far more memory than the grid.** It takes about 20 bytes for each cell that changed, and nearly twice that while the window scrolls. A known window of 4,000 by 4,000 takes 48 MB, and scrolling it right away from its cells peaked at 603 MB.

A ray's time goes by the cells in view that it crosses, plus the window's rows between its ends, even those where it passes beside the window. A sweep adds the window's height, and a step for every 64 cells of the rows that it reaches. Scrolling goes by the height and the cells that leave. `frontier` and `states` read the whole window.

In open space, bench/main.stet took about 0.6 ms for a sweep of 360 rays in 200 by 200 cells, and 12 ms for 1,080 rays in 1,000 by 1,000. A margin of 6 adds 10 to 20% to those. One that's as long as the rays can nearly double a sweep's time.

A search tries each cell that's cheaper to get to than its answer, or all that the body can get to if there's no route. **So a goal that's out of view costs a whole search,** which you can avoid by asking `window().has(cell)` first. Each cell costs about five reads of the body's width, plus a turn in a priority queue. A search takes about 16 bytes for each cell of the rows that it reaches. Checking a route goes by its length times the body's width. Every question also reads the cells under the body, and takes time and about 50 bytes for each row of the window.

bench/routes.stet searches the whole of a free room, for a goal or an opening:

| Window | Radius in cells | A search | Checking a route from the middle to a corner |
|-|-:|-:|-:|
| 200 by 200 | 4 | 15 ms | 0.03 ms |
| 1,000 by 1,000 | 10 | 0.7 s | 0.5 ms |
| 1,000 by 1,000 | 100 | 4 s | 3 ms |

## Fractions of a cell
A ray's ends are rounded to 1/8192 of a cell, and it goes along the line between them.

### Points on edges
A point exactly on an edge is in the cell with the greater x or y. That's judged by dividing by the cell size in floating point, so with cells of 0.1, which a float can't hold exactly, 0.5 is in cell 5 but 0.3 is in cell 2.

If your walls lie exactly on cells' edges, as in a tile map:
- **Add a little to each hit's length,** so that it ends inside the wall. Otherwise it can mark the floor in front.
- **Don't send a ray along a wall's face,** since that can wear the wall away. A ray can safely start or end on one.

It's proved that `cell_at`, the sensor and both ends of a ray get their cell by that division, rounded down, and that only a point beyond 2^35 cells has none. Rounding is proved to keep a ray's end in its cell, and to move it at most 1/7,000 of a cell along each axis. For cell sizes from 1e-30 to 1e30, `center_of` is proved to give a point in its cell, within 1/20,000 of a cell of the middle along each axis. It's only tested that the division is exact on an edge, and that rounding goes to the nearest 1/8192.

### A ray's ends
A ray leaves alone a cell that it only touches with its start or its end, except that a hit always marks the cell that its end is in. **A ray reaches a cell that it starts or ends in if it gets 1/4096 of a cell into both its column and its row.** One that's almost parallel to the columns needn't get into the column, so that it clears beside all of its length along an edge, and likewise for rows. Almost parallel means that it goes at least 1/4096 of a cell, and moves sideways by at most 1/4096 of that.

Those exact lines are only tested. These two limits are proved of the ends before they're rounded, even for a ray of no length:
- A ray that gets at most 1/10,000 of a cell past a cell's face never clears that cell, if its slope to the face is at least 1/1,000, which is about 0.06°. A flatter one may count as running along the face.
- A ray that starts or ends 1/1,000 of a cell inside a cell reaches it, whichever way it points.

### Corners
**A ray reaches a cell between its ends if it gets 1/4096 of a cell inside it, or halfway across it.** So it's proved to leave alone one that its rounded line only touches at a corner. A hit that ends on a corner marks the cell that `cell_at(ray.end())` gives. These limits allow for an inexact angle, and are only tested:
- A ray that misses a corner by up to 1/10,000 of a cell goes through it. One that cuts 1/1,000 of a cell deep reaches the cell.
- Rounding can move a ray that's almost but not quite parallel to an edge, and within 1/8192 of a cell of it, to the other side. It then reaches cells that it only touched or just missed, in place of its own. From a cell's middle, that never happens to a ray that ends in another middle, or is up to 2,000 cells long.
- A ray that's aimed less than one row up in a million columns goes along the axis, and so misses the corners on the way to its aim.

### Rays along an axis
**A ray within a millionth of a radian of an axis goes exactly along it,** which moves `end()` by at most a millionth of its length. It's proved that such a ray and its hit stay in the column or the row that it starts in. It's only tested that this covers each right angle from -360° to 360°, even after a 32-bit float.

Once an obstacle has moved, the ray that hit it clears the mark by going past it often enough. **The limit is that the ray has to get 1/1,000 of a cell into the marked cell.** That's proved for a miss along an axis that's at least that long, wherever it starts, while the cell is in view. At other angles it's only tested, for hits 1/1,000 inside a cell. In three places a hit can leave a mark that only other rays clear:
- **On a corner,** or within 1/1,000 of a cell of one, it can mark a cell beside the ray's way. From (0.5, 0.5) with cells of size 1, a hit at 135° of length 2.5√2 does that.
- **Beside an edge,** a ray that's over a millionth of a radian off an axis may clear the other side, if it passes the marked cell within 1/1,000 of a cell of that edge.
- **At the sensor,** a hit that's less than 1/1,000 of a cell long can mark a cell that the ray leaves at once, even along an axis.
