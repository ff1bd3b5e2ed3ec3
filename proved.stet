// Harms that must never happen when a user makes the package's calls. The claims take their terms
// for rays, bodies and costs from core/, and their proofs take lemmas from there and from
// proofs/checks.stet. This file is here for its proofs, and users can't import it.

import ./core/body { Body }
import ./core/rays {
  a_crossing_is_no_touch, a_ray_along_an_axis_crosses_its_hit, a_ray_joins_up,
  an_end_inside_is_a_crossing, at_most_touches, crosses, crosses_in_full, goes_through, hits,
  is_good, is_inside, is_level, is_upright,
}
import ./core/rules { cost_of, distance, keeps_away }
import ./core/window { is_step_toward }
import ./rangemap {
  Cell, Grid, Point, Ray, Route, a_good_list_stays_good, a_good_step_keeps_the_rules,
}

// A cell's middle is never placed in another cell, or far enough off to move a ray from a corner.
pub proof fn a_middle_is_in_its_cell(grid: Grid, cell: Cell) {
  spec middle = grid.center_of(cell)

  require 1e-30 <= grid.cell_size <= 1e30
  require -(1 << 35) <= cell.x < 1 << 35, -(1 << 35) <= cell.y < 1 << 35

  claim (middle.x / grid.cell_size - (F64(cell.x) + 0.5)).abs() <= 1.0 / 20_000.0
  claim (middle.y / grid.cell_size - (F64(cell.y) + 0.5)).abs() <= 1.0 / 20_000.0
  claim grid.cell_at(middle) == cell
}

// An obstacle only ever appears where a ray hit something.
pub fn no_obstacle_is_invented(edit grid: Grid, sensor: Point, rays: [Ray], cell: Cell) {
  claim if grid.state(cell) == :occupied and (old grid).state(cell) != :occupied {
    any ray in rays { ray.is_hit and grid.cell_at(ray.end()) == cell }
  }

  _ = grid.add_sweep(sensor, rays)
}

// No number of passing rays can wear an obstacle down in a sweep that hits it.
pub fn a_hit_is_never_outvoted(edit grid: Grid, sensor: Point, rays: [Ray], cell: Cell) {
  spec is_hit = any ray in rays { ray.is_hit and (old grid).cell_at(ray.end()) == cell }
  claim if succeeds and is_hit and grid.window().has(cell) {
    grid.evidence(cell) is some(now) and now >= ((old grid).evidence(cell) else 0)
  }

  _ = grid.add_sweep(sensor, rays)
}

// What's behind a wall, or behind the sensor, is left alone.
pub fn nothing_changes_past_the_ends(edit grid: Grid, sensor: Point, rays: [Ray], cell: Cell) {
  claim if grid.window().has(cell) and grid.evidence(cell) != (old grid).evidence(cell) {
    any ray in rays {
      grid.cell_at(ray.origin) is some(start)
        and grid.cell_at(ray.end()) is some(end)
        and min(start.x, end.x) <= cell.x <= max(start.x, end.x)
        and min(start.y, end.y) <= cell.y <= max(start.y, end.y)
    }
  }

  _ = grid.add_sweep(sensor, rays)
}

// A wall isn't worn away by rays that only start or end on its outline.
pub fn a_touch_wears_nothing_away(edit grid: Grid, sensor: Point, rays: [Ray], cell: Cell) {
  claim if grid.window().has(cell) and grid.evidence(cell) != (old grid).evidence(cell) {
    any ray in rays {
      (ray.is_hit and grid.cell_at(ray.end()) == cell)
        or not at_most_touches(ray, cell, grid.cell_size)
    }
  }

  prove every ray in rays {
    if crosses(ray, cell, grid.cell_size) { not at_most_touches(ray, cell, grid.cell_size) }
  } by {
    a_crossing_is_no_touch(ray, cell, grid.cell_size)
  }

  _ = grid.add_sweep(sensor, rays)
}

// On a blank map, a ray clears a cell that it starts or ends 1/1,000 inside, unless it hits it.
pub fn an_end_inside_a_cell_clears_it(edit grid: Grid, sensor: Point, ray: Ray, cell: Cell) {
  proved require grid.state(cell) == :unknown and not hits(ray, cell, grid.cell_size)
  proved require is_inside(ray.origin, cell, grid.cell_size)
    or is_inside(ray.end(), cell, grid.cell_size)

  claim if succeeds and grid.window().has(cell) { grid.state(cell) == :free }

  _ = grid.add_sweep(sensor, [ray])
  if grid.window().has(cell) {
    proof an_end_inside_is_a_crossing(ray, cell, grid.window(), grid.cell_size)
  }
}

// On a blank map, the cells that a ray makes known lead from its start to its end, with no gap.
// Only the cells that its ends are in can be left out, and a hit's last one can't.
pub fn a_ray_leaves_no_gap(edit grid: Grid, sensor: Point, ray: Ray, start: Cell, end: Cell) {
  require grid.cell_at(ray.origin) == start, grid.cell_at(ray.end()) == end
  proved require every cell: Cell { grid.state(cell) == :unknown }

  claim if succeeds and grid.window().has(end) and ray.is_hit { grid.state(end) == :occupied }
  claim if succeeds and grid.window().has(end) {
    every cell: Cell {
      if (grid.state(cell) != :unknown or (cell == start and grid.window().has(start)))
          and cell != end {
        any next: Cell {
          is_step_toward(cell, next, end) and (grid.state(next) != :unknown or next == end)
        }
      }
    }
  }

  _ = grid.add_sweep(sensor, [ray])
  prove every cell: Cell {
    if (crosses(ray, cell, grid.cell_size) or cell == start) and cell != end {
      any next: Cell {
        is_step_toward(cell, next, end) and (crosses(ray, next, grid.cell_size) or next == end)
      }
    }
  } by {
    a_ray_joins_up(ray, cell, end, grid.cell_size)
  }
}

// A margin makes no difference to a cell that's outside it for each of a sweep's hits, and a margin
// of 0 makes none to any cell. This is the whole rule for such a cell, and it has no light pass.
pub fn a_margin_only_matters_near_hits(edit grid: Grid, sensor: Point, rays: [Ray], cell: Cell) {
  spec before = (old grid).evidence(cell)

  proved require grid.margin == 0 or every ray in rays {
    if ray.is_hit and grid.cell_at(ray.end()) is some(end) {
      max((cell.x - end.x).abs(), (cell.y - end.y).abs()) > grid.margin
    }
  }

  claim if succeeds and grid.window().has(cell) {
    grid.evidence(cell)
      == if any ray in rays { hits(ray, cell, grid.cell_size) } {
        min((before else 0) + grid.weights.hit, grid.weights.occupied_limit)
      } else if any ray in rays { crosses(ray, cell, grid.cell_size) } {
        max((before else 0) - grid.weights.pass, -grid.weights.free_limit)
      } else {
        before
      }
  }

  _ = grid.add_sweep(sensor, rays)
}

// However many rays graze a wall's cell on their way to hits within the margin of it, together they
// wear it down by no more than an eighth of a pass, rounded up.
pub fn a_grazed_wall_barely_wears(edit grid: Grid, sensor: Point, rays: [Ray], cell: Cell) {
  proved require every ray in rays {
    if crosses(ray, cell, grid.cell_size) {
      ray.is_hit
        and grid.cell_at(ray.end()) is some(end)
        and max((cell.x - end.x).abs(), (cell.y - end.y).abs()) <= grid.margin
    }
  }

  claim if grid.window().has(cell) and (old grid).evidence(cell) is some(before) {
    grid.evidence(cell) is some(now) and 8 * (before - now) < grid.weights.pass + 8
  }

  _ = grid.add_sweep(sensor, rays)
}

// What a sweep takes from a cell that it passes through: a pass's weight if any ray does that in
// full, and otherwise an eighth of it.
spec fn wear(rays: [Ray], cell: Cell, grid: Grid) -> Int {
  claim result >= 1

  is_full = any ray in rays { crosses_in_full(ray, cell, grid.cell_size, grid.margin) }
  if is_full { grid.weights.pass } else { (grid.weights.pass + 7) / 8 }
}

// Whatever the grid has seen before, enough sweeps through a cell leave it free.
pub fn a_moved_obstacle_is_forgotten(edit grid: Grid, sweeps: [List<Ray>], cell: Cell) {
  spec first = old grid

  require grid.window().has(cell)
  proved require sweeps.sum(rays => wear(rays, cell, grid)) > grid.weights.occupied_limit
  proved require every rays in sweeps {
    (any ray in rays { crosses(ray, cell, grid.cell_size) }) and every ray in rays {
      is_good(ray, grid.cell_size) and not hits(ray, cell, grid.cell_size)
    }
  }

  claim succeeds and grid.state(cell) == :free

  for done, rays in sweeps {
    spec worn = sweeps[..done].sum(earlier => wear(earlier, cell, first))

    invariant done == 0
      or grid.evidence(cell) is some(amount)
        and amount <= max(grid.weights.occupied_limit - worn, -1)

    _ = grid.add_rays(rays)
  }
}

// One call of `add_sweep`.
pub data Sweep { sensor: Point, rays: List<Ray> }

spec fn Sweep.is_accepted_by(self, grid: Grid) -> Bool {
  grid.cell_at(@sensor) is not none and every ray in @rays { is_good(ray, grid.cell_size) }
}

spec fn Sweep.passes_through(self, cell: Cell, grid: Grid) -> Bool {
  @is_accepted_by(grid) and any ray in @rays { crosses(ray, cell, grid.cell_size) }
}

spec fn Sweep.wear_on(self, cell: Cell, grid: Grid) -> Int {
  if @passes_through(cell, grid) { wear(@rays, cell, grid) } else { 0 }
}

// The same goes for a sensor that moves anywhere. Between the sweeps that pass through the cell,
// others may miss it, be refused, or scroll it out of view, where it's unknown.
pub fn a_moving_sensor_forgets_it_too(edit grid: Grid, sweeps: [Sweep], cell: Cell) {
  spec first = old grid

  proved require every sweep in sweeps {
    every ray in sweep.rays { not hits(ray, cell, grid.cell_size) }
  }

  proved require sweeps.sum(sweep => sweep.wear_on(cell, grid)) > grid.weights.occupied_limit

  claim grid.state(cell) != :occupied
  claim if grid.window().has(cell)
      and sweeps.last() is some(last)
      and last.passes_through(cell, first) {
    grid.state(cell) == :free
  }

  for done, sweep in sweeps {
    spec worn = sweeps[..done].sum(earlier => earlier.wear_on(cell, first))

    invariant if grid.evidence(cell) is some(amount) {
      amount <= max(grid.weights.occupied_limit - worn, -1)
    }

    invariant if done > 0
        and grid.window().has(cell)
        and sweeps[done - 1].passes_through(cell, first) {
      grid.state(cell) != :unknown
    }

    _ = grid.add_sweep(sweep.sensor, sweep.rays) catch _ { continue }
  }
}

// A ray along an axis, and its hit, stay in the column or the row that it starts in.
pub proof fn a_ray_along_an_axis_keeps_to_it(grid: Grid, ray: Ray, start: Cell, end: Cell) {
  require grid.cell_at(ray.origin) == start, grid.cell_at(ray.end()) == end
  claim if is_level(ray) { end.y == start.y }
  claim if is_upright(ray) { end.x == start.x }
}

// The cell that such a ray hit is free once the same ray has gone through it often enough. Nothing
// here says where across the axis the sensor stands, or which cells the longer ray reaches.
pub fn a_hit_along_an_axis_is_forgotten(
  edit grid: Grid,
  hit: Ray,
  cell: Cell,
  miss: Ray,
  times: Size,
) {
  require grid.cell_at(hit.end()) == cell, grid.window().has(cell)
  proved require identical(miss, Ray { ..hit, length: miss.length, is_hit: false })
  proved require is_good(miss, grid.cell_size), goes_through(miss, cell, grid.cell_size)
  proved require times * grid.weights.pass > grid.weights.occupied_limit

  claim succeeds and grid.state(cell) == :free

  proof a_ray_along_an_axis_crosses_its_hit(hit, miss, cell, grid.cell_size)
  for done in 0..times {
    invariant done == 0
      or grid.evidence(cell) is some(amount)
        and amount <= max(grid.weights.occupied_limit - done * grid.weights.pass, -1)

    _ = grid.add_rays([miss])
  }
}

spec fn covers(grid: Grid, radius: F64, middle: Cell, cell: Cell) -> Bool {
  Body.of(radius / grid.cell_size) is some(body) and distance(middle, cell) <= body.farthest
}

// Whether the step to position `at` does no harm by one cell, for a body that has got to `reached`.
// It doesn't take the body onto an unknown cell that it didn't cover at the list's start, or onto
// an obstacle that it isn't on yet, or nearer to one that it covers before or after the step.
spec fn is_harmless_at(
  at: Int,
  cell: Cell,
  cells: [Cell],
  reached: Int,
  grid: Grid,
  radius: F64,
) -> Bool {
  if not (0 <= reached < at < cells.size) { return true }
  (from, to) = (cells[at - 1], cells[at])
  is_covered = covers(grid, radius, to, cell)
  match grid.state(cell) {
    :free => true
    :unknown => not is_covered or covers(grid, radius, cells[0], cell)
    :occupied => (not is_covered or covers(grid, radius, cells[reached], cell))
      and if is_covered or covers(grid, radius, from, cell) { keeps_away(cell, from, to) }
  }
}

// Whether every step of a whole list is harmless, and the body's middle stays in view.
spec fn is_harmless(cells: [Cell], grid: Grid, radius: F64) -> Bool {
  every at in 0..cells.size {
    grid.window().has(cells[at])
      and every cell: Cell { is_harmless_at(at, cell, cells, 0, grid, radius) }
  }
}

// What's left of a list that passes the check is harmless, whichever position it's checked from.
pub proof fn a_good_rest_is_harmless(
  grid: Grid,
  cells: [Cell],
  radius: F64,
  reached: Size,
  at: Size,
  cell: Cell,
) {
  require reached < at < cells.size, grid.first_bad_step(cells, radius, reached) returns none
  claim is_harmless_at(at, cell, cells, reached, grid, radius)

  a_good_step_keeps_the_rules(grid, cells, radius, reached, at, cell)
}

// So is all of a list that passes from its start, and so each route that's found.
pub proof fn a_good_route_is_harmless(grid: Grid, cells: [Cell], radius: F64) {
  claim if grid.first_bad_step(cells, radius) returns none { is_harmless(cells, grid, radius) }

  if grid.first_bad_step(cells, radius) returns none {
    prove every at in 0..cells.size {
      grid.window().has(cells[at])
        and every cell: Cell { is_harmless_at(at, cell, cells, 0, grid, radius) }
    } by {
      a_good_list_stays_good(grid, cells, radius, at)
      prove every cell: Cell { is_harmless_at(at, cell, cells, 0, grid, radius) } by {
        if at > 0 { a_good_rest_is_harmless(grid, cells, radius, 0, at, cell) }
      }
    }
  }
}

pub proof fn a_route_to_a_goal_is_harmless(grid: Grid, start: Point, goal: Point, radius: F64) {
  claim if grid.route(start, goal, radius) returns some(route) {
    route.cells.first() == grid.cell_at(start)
      and route.cells.last() == grid.cell_at(goal)
      and grid.first_bad_step(route.cells, radius) returns none
      and is_harmless(route.cells, grid, radius)
  }

  if grid.route(start, goal, radius) returns some(route) {
    a_good_route_is_harmless(grid, route.cells, radius)
  }
}

pub proof fn a_route_to_an_opening_is_harmless(
  grid: Grid,
  start: Point,
  radius: F64,
  tried: Set<Cell>,
) {
  claim if grid.route_to_unexplored(start, radius, tried) returns some(route) {
    route.cells.first() == grid.cell_at(start)
      and grid.first_bad_step(route.cells, radius) returns none
      and is_harmless(route.cells, grid, radius)
  }

  if grid.route_to_unexplored(start, radius, tried) returns some(route) {
    a_good_route_is_harmless(grid, route.cells, radius)
  }
}

// A robot that follows a route is never stranded partway, as long as the map stays as it is.
pub proof fn a_route_stays_good(grid: Grid, start: Point, goal: Point, radius: F64, at: Size) {
  claim if grid.route(start, goal, radius) returns some(route) and at < route.cells.size {
    grid.first_bad_step(route.cells, radius, at) returns none
  }

  if grid.route(start, goal, radius) returns some(route) and at < route.cells.size {
    a_good_list_stays_good(grid, route.cells, radius, at)
  }
}

pub proof fn a_route_to_an_opening_stays_good(
  grid: Grid,
  start: Point,
  radius: F64,
  tried: Set<Cell>,
  at: Size,
) {
  claim if grid.route_to_unexplored(start, radius, tried) returns some(route)
      and at < route.cells.size {
    grid.first_bad_step(route.cells, radius, at) returns none
  }

  if grid.route_to_unexplored(start, radius, tried) returns some(route) and at < route.cells.size {
    a_good_list_stays_good(grid, route.cells, radius, at)
  }
}

// Whatever way a user finds by hand, if it passes the check, a route is found that's no dearer.
pub fn no_way_is_overlooked(
  grid: Grid,
  start: Point,
  goal: Point,
  radius: F64,
  cells: [Cell],
) -> Route? {
  proved require cells.first() == grid.cell_at(start), cells.last() == grid.cell_at(goal)
  proved require grid.first_bad_step(cells, radius) returns none
  claim succeeds and result is some(route) and route.cost <= cost_of(cells)

  grid.route(start, goal, radius)
}
