# rangemap
A Stet package that folds noisy range readings into a flat grid of free, occupied and unknown cells. The grid is a window of a fixed size that follows the sensor. Confidence in each cell is bounded, so an obstacle that moves is soon forgotten. It also finds routes through the grid for a round body, to a goal or to unexplored space.

Add it to a project with `stet add PATH/TO/THIS/FOLDER local/rangemap`, and then:

```stet
import local/rangemap { Cell, Grid, Point, Ray }

fn main() {
  // 10 m by 10 m, in cells of 5 cm. The margin slows the wear on walls. This sensor sees 4 m and
  // keeps 0.2 m from them, so it's 4 / 0.2. Choose your own, as "Choosing a margin" says.
  var grid = Grid.new(width: 200, height: 200, cell_size: 0.05, margin: 20)

  sensor = Point { x: 1.02, y: 0.02 }
  changes = grid.add_sweep(sensor, [
    Ray { origin: sensor, angle: 0.0, length: 2.0, is_hit: true },  // A wall 2 m along x.
    Ray { origin: sensor, angle: 1.57, length: 4.0, is_hit: false },  // Nothing for 4 m along y.
  ])

  Console.print("{changes.size} cells changed")  // 121 cells changed
  Console.print("{grid.state(Cell { x: 60, y: 0 })}")  // occupied
  Console.print("{grid.frontier().size} cells border the unknown")  // 120 cells border the unknown
}
```

demo/main.stet drives a robot down a hall, and draws its map as a crate is found and then taken away. Build it with `stet build demo/main.stet -o tmp/demo`, and run `tmp/demo`.

## Calls
| Call | What it does |
|-|-|
| `Grid.new(width, height, cell_size, weights, margin)` | Makes a grid of unknown cells around (0, 0). `weights` and `margin` are optional. |
| `add_sweep(sensor, rays)` | Centers the window on the sensor, and folds in a sweep. |
| `add_rays(rays)` | Folds in a sweep without scrolling, as for a scanner above a bin. |
| `center_on(point)` | Only scrolls. |
| `state(cell)`, `states()` | Gives `:free`, `:occupied` or `:unknown`, for one cell or for the window, row by row. |
| `evidence(cell)` | Gives the whole number behind a cell's state, or none if it's unknown. |
| `frontier()`, `is_frontier(cell)` | Finds the edges of unexplored space: free cells that share a side with an unknown one. |
| `route(start, goal, radius)` | Gives the cheapest `Route { cells, cost }` between two points' cells, or none. |
| `route_to_unexplored(start, radius, tried)` | Gives the cheapest route to an opening, or none if nothing is left to explore. `tried` is optional. |
| `first_bad_step(cells, radius, reached)` | Gives the position of the first cell that isn't an allowed step, or none if the route is still good. `reached` is optional. |
| `window()` | Says which cells are in view. |
| `cell_at(point)`, `center_of(cell)` | Converts between points and cells. Scrolling never renumbers a cell. |

The three calls that change the grid return a `Change { cell, before, after }` for each cell whose state changed, including known cells that scrolled out of view and became unknown. That's enough to keep a copy of the map up to date.

The grid is flat, so a scanner that works in three dimensions has to project its rays first. Nothing is known outside the window, so a free cell on its rim is a frontier.

Angles are in radians, from the x axis toward the y axis. Each ray has its own origin, which may be outside the window. **For a ray that hit nothing, pass the sensor's range as its length,** and leave out readings that failed. A sweep with an infinite, negative or NaN length fails with a `BadRay` that says which ray it was, and changes nothing. So does one with a ray that reaches more than 2^35 cells from (0, 0), and a sensor that far away fails with `BadCenter`. A side of the window can be from 1 to 2^24 cells.

A point exactly on an edge is in the cell with the greater x or y. That's judged by dividing by the cell size in floating point, so with cells of 0.1, which a float can't hold exactly, 0.5 is in cell 5 but 0.3 is in cell 2.

If your walls lie exactly on cells' edges, as in a tile map:
- **Add a little to each hit's length,** so that it ends inside the wall. Otherwise it can mark the floor in front.
- **Don't send a ray along a wall's face,** since that can wear the wall away. A ray can safely start or end on one.

## Rays along an axis
**A ray whose angle is within a millionth of a radian of an axis goes exactly along it.** So the ray and its hit stay in the column or the row that its start is in, even on an edge. That covers each right angle from -360° to 360°, also after it has been through a 32-bit float. It moves `end()` by at most a millionth of the ray's length.

Once an obstacle has moved, the ray that hit it clears the mark by going past it often enough. For a ray along an axis, that's so wherever the sensor stands. **The limit is that the ray has to get 1/1,000 of a cell into the marked cell.** A hit marks a cell that it only touches, so in three places it can leave a mark that the same ray never clears:
- **On a corner.** The hit ends within 1/1,000 of a cell of one, and marks a cell beside the ray's way. From (0.5, 0.5) with cells of size 1, a hit at 135° of length 2.5√2 does that.
- **Beside an edge.** The ray is over a millionth of a radian off an axis, but stays within 1/1,000 of a cell of an edge as it passes the marked cell. It may then clear the other side.
- **At the sensor.** The hit is less than 1/1,000 of a cell long, and marks a cell that the ray leaves at once. That goes for a ray along an axis too.

Other rays that cross such a cell clear it as usual.

## A ray's ends
A ray leaves alone a cell that it only touches with its start or its end, on an edge or a corner, except that a hit always marks the cell that its end is in. The rule is that **a ray reaches a cell that it starts or ends in if it gets 1/4096 of a cell into both that cell's column and its row.** That's judged after the ray's ends are rounded to 1/8192 of a cell.

A ray that's almost parallel to the columns needn't get into the column, so that it can run along an edge, and likewise for rows. Almost parallel means that from `origin` to `end()` it goes at least 1/4096 of a cell, and moves sideways by at most 1/4096 of that.

- **The limit:** a ray that gets at most 1/10,000 of a cell past a cell's face never clears that cell, if its slope to the face is at least 1/1,000, which is about 0.06°. A flatter one may count as running along the face.
- A ray that starts or ends 1/1,000 of a cell inside a cell reaches it, whichever way it points.
- Both go for a ray of no length too. On an edge or a corner it clears nothing, and inside a cell it reaches just that cell.

## Corners
A ray leaves alone the cells that it only touches at a corner, as on a diagonal between tiles' middles. An angle can't be exact, so the rule is that **a ray reaches a cell between its ends if it gets 1/4096 of a cell inside it, or halfway across it.** That's also judged after its ends are rounded.

- A ray that misses a corner by up to 1/10,000 of a cell goes through it. One that cuts 1/1,000 of a cell deep reaches the cell.
- A hit that ends on a corner marks whichever of the four cells `cell_at(ray.end())` gives.
- Going halfway across counts so that a ray along an edge leaves no gap. The price is that rounding can move a ray that's almost but not quite parallel to an edge, and within 1/8192 of a cell of it, to the other side. It then reaches cells that it only touched or just missed, in place of those that it was in. From a cell's middle, that never happens to a ray that ends in another middle, or to any that's up to 2,000 cells long.
- All of that is about the line from `origin` to `end()`. A ray that's aimed less than one row up in a million columns goes along the axis, and so misses the corners on the way to its aim.

## Evidence
A cell is unknown until a ray reaches it. After that it's free while its evidence is below 0, and otherwise occupied. So mixed evidence never makes it unknown again, and noise along a wall doesn't look like unexplored space.

| Field of `Weights` | Default | Meaning |
|-|-:|-|
| `hit` | 17 | Added by a sweep in which any ray hits the cell |
| `pass` | 8 | Subtracted by a sweep whose rays only pass through it, or an eighth of it if they all pass lightly |
| `occupied_limit` | 70 | Evidence never rises above this |
| `free_limit` | 40 | Evidence never falls below minus this |

Each can be from 1 to 32,767. With the defaults, the firmest obstacle is forgotten after 9 sweeps pass through it in full, and the emptiest cell is occupied after 3 hits. Time alone changes nothing.

## The margin
A ray that meets a wall at a slant passes through several of the wall's cells before it ends. That can wear holes in a wall that never moved, and they look like openings. To go easy on those cells, give the grid a margin, as in `Grid.new(200, 200, 0.05, margin: 20)`. It's a whole number of cells from 0 to 1,000. The default is 0, which makes every pass a full one.

- A ray that hit something passes **lightly** through each cell that it reaches whose column and row are both within the margin of the cell that it hit, even if that's out of view.
- It passes through its other cells in full, even those near another ray's hit. A ray that hit nothing passes through all of its cells in full.
- A light pass takes away an eighth of `pass`, rounded up. That's 1 with the default weights. If `pass` isn't a multiple of 8, it's more than an eighth, and a margin does nothing if `pass` is 1.
- Where one ray of a sweep passes lightly and another in full, it's a full pass.

### Choosing a margin
**Divide how far the sensor sees by how near it goes to walls, and round up.** That's how many of a wall's cells its flattest ray can pass through before it hits, whatever their size. How far it sees is its range, or the longest view in the place if that's shorter. A sensor that sees 15 m and goes within 0.3 m of a wall needs a margin of 50.

bench/margins.stet drives a scanner of 360 rays along each side of a solid partition, for 100 sweeps in 10 m. The cells and the partition are both 5 cm. This is how many of 10 drives left a route through it, for a radius of 0.2 m. They had the partition at five places within its cells, with no noise and with 1 cm.

| Nearest | Sees | Advised margin | Routes with a margin of 0 | With 6 | With the advised one |
|-:|-:|-:|-:|-:|-:|
| 1 m | 15 m | 15 | 2 | 0 | 0 |
| 0.5 m | 15 m | 30 | 4 | 0 | 0 |
| 0.3 m | 15 m | 50 | 9 | 5 | 0 |
| 0.2 m | 15 m | 75 | 10 | 6 | 0 |
| 0.2 m | 8 m | 40 | 10 | 6 | 0 |
| 0.2 m | 4 m | 20 | 5 | 0 | 0 |

The price is that an obstacle that stood within the margin of a wall is forgotten more slowly once it moves, and a large margin can cover a whole room. With the default weights, the firmest takes 71 light passes in place of 9 full ones.

### What no margin prevents
A margin only slows the wear. These figures are for the drive at 0.3 m, and are the same with a margin of 50 or 1,000.
- **Small holes.** A light pass still makes an unknown cell free at once, and far along a wall, the hits are several cells apart. A body with a radius of 0 got a route through the partition in all 10 drives.
- **Wear from a sensor that stands still.** Its rays graze the same cells in each sweep, and never hit them. With 200 more sweeps from the end of each side, a radius of 0.2 m got a route in 6 of the 10.
- **Full passes by other rays.** A ray that hit nothing has no margin, even if its range ran out as it grazed a wall. Nor does a margin help the end of a wall, when a ray goes past it to something far away.

So use cells that are at most half as wide as your thinnest wall. With a partition of 10 cm, neither of the first two left a route in any drive. And don't let a route stand in for a check of what's right in front of the robot.

## Routes
**The body** is round, and stands at a cell's middle. It covers that cell, and each cell whose nearest point is less than the radius from there, so up to half a cell it covers only its own. The radius is in the same unit as rays' lengths, and is divided by the cell size as a point is.

**A step** goes to one of the eight neighboring cells. A side step costs 5, and a diagonal one 7, so a route's length is about `cost / 5` cells. A side step is allowed if each cell that the body covers after it is free, with two exceptions:
- Unknown cells that the body covers at the route's start count as free for the whole of that question, even if they're out of view. A sensor often can't see under its own robot.
- An occupied cell doesn't stop a side step that takes the body's middle farther from it. So a robot can back away from noise under its rim.

A diagonal step is allowed only if both ways of making it in two side steps are.

A route's `cells` are in order, with both ends. Within one cell, that's one cell at cost 0. Having no route, as to a goal that's out of view, isn't a failure. The same states and the same question always give the same route.

**An opening** is a cell from which some side step is stopped by unknown cells alone. It may be the start. Among equally cheap ones, `route_to_unexplored` takes the lowest y, and then the lowest x. Unlike a frontier, an opening allows for the body's size. To pass over some openings, give it their cells as `tried`, a `Set<Cell>`. The route then ends at none of those, though it may go through them.

`first_bad_step` counts from 0, and takes the list's first cell as the start. **To check what's left of a route, pass all of its cells, and as `reached`, the position that the robot has got to.** The steps up to there don't count, and the answer is still a position in the whole list. Unknown cells that were under the body at the route's own start still count as free, which they wouldn't if you cut off its front. That start may have left the view.

A question fails with a `BadQuestion`: `:bad_radius` if that's negative, isn't a number or is over 1,000 cells, `:bad_start` if the start isn't in view, `:bad_goal` if the goal has no cell, `:no_cells` for an empty list, or `:bad_position` if `reached` isn't a position in it. In a check, it's the cell at `reached` that has to be in view. Asking never changes the grid.

### Exploring until nothing is left
`Robot` is your own type here. demo/explore.stet runs this loop in a house.

```stet
// Returns true if no opening is left that the robot can get to, or false if it has tried all those.
fn explore(edit grid: Grid, edit robot: Robot) -> Bool {
  var tried = Set<Cell>()
  loop {
    _ = grid.add_rays(robot.scan())
    route = grid.route_to_unexplored(robot.position, robot.radius, tried) else break
    tried.add(route.cells[route.cells.size - 1])

    for at in 1..route.cells.size {
      robot.drive_to(grid.center_of(route.cells[at]))
      if grid.add_rays(robot.scan()).is_empty() { continue }
      if grid.first_bad_step(route.cells, robot.radius, reached: at) is not none { break }
    }
  }

  grid.route_to_unexplored(robot.position, robot.radius) is none
}
```

- **An opening counts as tried once the robot has set out for it,** even if it's already there, or the route is blocked on the way. It never sets out for the same cell twice, so the loop ends whatever the scanner reports. If you think that a blocked way has cleared, call `explore` again.
- **False doesn't always mean that floor is unmapped.** The openings that are left may be ones that the scanner can't see into, such as the window's rim, or holes that rays wore in a far wall.
- **The scanner needn't see all the way round,** if the robot turns as it drives. But it has to show enough free floor for the body's first step.
- **Use a window that holds the whole place, and don't scroll it.** A cell that leaves the view becomes unknown again, so with `add_sweep` the robot would explore the same floor twice, and the loop might never end.

## Cost
A grid takes about 3 bytes a cell, and with a sweep under way, up to 100 more for each row. So a long, thin window is cheaper if it's wide than if it's tall. A margin adds about 40 bytes a row to a sweep, and up to a bit for each cell.

A ray's time goes by the cells in view that it crosses, plus the window's rows between its ends, even those where it passes beside the window. A sweep adds the window's height, and a step for every 64 cells of the rows that it reaches. Scrolling goes by the height and the cells that leave. `frontier` and `states` read the whole window.

In open space, bench/main.stet took about 0.6 ms for a sweep of 360 rays in 200 by 200 cells, and 12 ms for 1,080 rays in 1,000 by 1,000. A margin of 6 adds 10 to 20% to those. One that's as long as the rays can nearly double a sweep's time.

A search tries each cell that's cheaper to get to than its answer, or all that the body can get to if there's no route. Each costs about as much as reading the body's width in cells five times, plus a turn in a priority queue. It takes about 16 bytes for each cell of the rows that it reaches, until it returns. Checking a route goes by its length times the body's width. Every question also reads the cells under the body at the start, or at `reached`, and takes time and about 50 bytes for each row of the window.

bench/routes.stet searches the whole of a free room, which takes about as long for a goal as for an opening:

| Window | Radius in cells | A search | Checking a route from the middle to a corner |
|-|-:|-:|-:|
| 200 by 200 | 4 | 15 ms | 0.03 ms |
| 1,000 by 1,000 | 10 | 0.7 s | 0.5 ms |
| 1,000 by 1,000 | 100 | 4 s | 3 ms |

## What's proved
These hold for every grid and every sweep. A ray's end is whatever `ray.end()` gives, and **that sine and cosine are only tested.** Which cells a ray reaches goes by the line between its two ends once they're rounded.

**The proofs are about the map, which can be wrong about the world.** Rays can wear a hole in a real wall, even with a margin, and a route may then go through it.

Points:
- A point's cell is its x and y divided by the cell size in floating point, and rounded down. That's so for `cell_at`, the sensor, and both ends of a ray. Only a point that isn't within 2^35 cells of (0, 0) on both axes has no cell.
- Rounding keeps each end of a ray in its cell, and moves it at most 1/7,000 of a cell along each axis.
- `center_of` gives a cell's middle to within 1/20,000 of a cell along each axis, and `cell_at` puts that point in the same cell. That's so for every cell of the world, and cell sizes from 1e-30 to 1e30.

Sweeps:
- A sweep updates each cell in view once if any ray hits it or reaches it, by the rules above, and otherwise leaves it alone. The update is a hit if any ray hit that cell, however many others passed through. Otherwise it's a full pass if any ray passed through in full, and a light one if none did. It goes by the weights and the margin that the grid was made with.
- No pass is light with a margin of 0, or in a cell that's outside the margin of all of a sweep's hits.
- If each ray that reaches a cell hits something within the margin of it, the sweep takes at most an eighth of `pass` from that cell, rounded up.
- A ray changes no cell beyond the one that it ends in, or behind the one that it starts in.
- A ray never clears a cell that it only touches with its start or its end, within the limit above, and always reaches one that it starts or ends 1/1,000 inside. Both are about its ends before they're rounded.
- A ray doesn't reach a cell between its ends that it only touches at a corner.
- A ray's cells join up from its start to its end. From the start's cell, or any that it reaches, you can get to the end's cell by sides and corners, through cells that it reaches.
- A ray whose sine or cosine is within a millionth of 0 ends in the row or the column that it starts in.
- An obstacle only appears in a cell where a ray hit something.

Scrolling and forgetting:
- A new grid is unknown, and centered on (0, 0). Scrolling centers the window, and keeps the exact evidence of every cell that's still in view. Cells that are out of view are unknown, and they still are when they come into it.
- Evidence stays within its limits, and a cell's state follows its sign.
- A moved obstacle is forgotten if rays reach its cell, however the sensor moves. Once the passes through a cell since its last hit add up to more than `occupied_limit`, it isn't occupied. A full pass counts as `pass`, and a light one as an eighth of that, rounded up. They needn't come one after another. The cell is then free if it's in view and the latest sweep passed through it.
- A ray along an axis does reach the cell that it hit, wherever it starts, if it's at least 1/1,000 of a cell long and gets that far into the cell along its axis. While the cell is in view, enough misses of that kind leave it free.

Routes, for a round body that goes from one cell's middle to the next. **That the body's size matches the radius you give is only tested.**
- A route goes by allowed steps from the start's cell to the goal's, or to an opening, and its cost is the sum of those steps.
- If allowed steps lead to the goal, or to an opening, a route is found, and none is cheaper. Among equally cheap openings, it ends at the lowest y, and then the lowest x. Only the openings that aren't in `tried` count. Every search comes to an end.
- `first_bad_step` gives the first cell after `reached` that isn't an allowed step, and none only if there's no such cell. On an unchanged map, each route that's found passes it from every position.
- A route, or any list that passes that check from its start, never takes the body onto an occupied or unknown cell that it didn't cover at the start. No step takes it nearer, along either axis, to an obstacle that it covers before or after that step. Its middle stays in view.
- If a list passes from a later position, the rest of it never takes the body onto an unknown cell that it didn't cover at the start, or an occupied one that it doesn't cover at that position. Nor does it go nearer to an obstacle that it covers.
- A question is refused for just the reasons under Routes, and its `BadQuestion` names one that applies. It can't change the grid, since the compiler only lets it read that.
- The exploring loop, as demo/explore.stet has it, comes to an end whatever the scanner reports. It doesn't scroll the window. That assumes that each scan returns. A bad ray ends it with a `BadRay`.

What calls return:
- The changes are exactly the cells whose state the call changed, each once, with the right states. Those that left the view come first, and each of the two groups goes row by row from the bottom left.
- `states` has the state of each cell in view, row by row.
- `frontier` has exactly the free cells that share a side with an unknown one, each once, row by row.
- A call that changes the grid fails only for a bad ray or sensor position, and then changes nothing. A `BadRay` names the first bad ray, and a problem that it has.
- The package never panics on arguments that fit their types, unless memory runs out.

## What's only tested
- Where `ray.end()` puts a ray's end, and that each right angle counts as along an axis.
- That a ray at any other angle clears its own mark, if it hit 1/1,000 of a cell inside it.
- That the division is exact for a point on an edge, so that it's in the greater cell.
- That rounding goes to the nearest 1/8192 of a cell, and the limits under Corners that allow for an inexact angle: 1/10,000, 1/1,000, and those for a ray from a cell's middle.
- Where the rule for a ray's ends draws its line, between the depths of 1/10,000 and 1/1,000, and below the slope of 1/1,000.
- That a ray along an edge counts as almost parallel, and so clears beside all of its length.
- That the cells a body covers are those that are less than its radius away.
- That two grids with the same states give the same one of several equally cheap routes.
- That the advised margin makes each pass through a straight wall a light one, which is tried with exact hits in generated rooms. That it keeps a route out of a wall is tried with one partition.
- That the exploring loop maps all of the floor, which is tried in a house, a corridor and some rooms, and once with a scanner of 270°. That it goes to each opening before it gives up is tried on generated maps.
- The wording of failures.

The tests also compare the package with slow models, on generated sweeps and on routes through generated maps. The times under Cost and the figures for margins are only measured.

A size, a weight or a margin that's outside its range is checked at run time, and panics.
