// Compares the questions about routes with a slow model that's written from the rules' words. It
// measures the distance to every cell near the body, for each step.

import random
import rangemap { Cell, Grid, Point, Ray, Route, State }
import ./helpers { at, dot, middle }

// The radius is in cells.
type Model { grid: Grid, start: Cell, radius: F64 }

fn squared_distance(from: Cell, cell: Cell) -> F64 {
  Point { x, y } = middle(from.x, from.y)
  dx = x.clamp(F64(cell.x), F64(cell.x + 1)) - x
  dy = y.clamp(F64(cell.y), F64(cell.y + 1)) - y
  dx * dx + dy * dy
}

fn square_around(cell: Cell, reach: Int) -> List<Cell> {
  side = 2 * reach + 1
  List.filled_by(side * side, n => at(cell.x - reach + n % side, cell.y - reach + n / side))
}

fn Model.covers(self, from: Cell, cell: Cell) -> Bool {
  cell == from or squared_distance(from, cell) < @radius * @radius
}

// The states of the cells that stop a side step.
fn Model.stops(self, from: Cell, to: Cell) -> List<State> {
  var stops = List<State>()
  for cell in square_around(to, 1 + @radius.to_int_clamped(0, 1000)) {
    if not @covers(to, cell) { continue }
    state = @grid.state(cell)
    is_passable = match state {
      :free => true
      :unknown => @covers(@start, cell)
      :occupied => squared_distance(to, cell) > squared_distance(from, cell)
    }

    if not is_passable { stops.push(state) }
  }

  stops
}

// Returns none if the step isn't allowed.
fn Model.step_cost(self, from: Cell, to: Cell) -> Int? {
  match ((to.x - from.x).abs(), (to.y - from.y).abs()) {
    (1, 0) | (0, 1) => if @stops(from, to).is_empty() { 5 } else { none }
    (1, 1) => {
      corners = [at(to.x, from.y), at(from.x, to.y)]
      is_clear = corners.all(by => @stops(from, by).is_empty() and @stops(by, to).is_empty())
      if is_clear { 7 } else { none }
    }
    else => none
  }
}

fn Model.is_opening(self, cell: Cell) -> Bool {
  [(1, 0), (-1, 0), (0, 1), (0, -1)].any(((dx, dy)) => {
    stops = @stops(cell, at(cell.x + dx, cell.y + dy))
    not stops.is_empty() and stops.all(state => state == :unknown)
  })
}

// The least cost of each cell that allowed steps lead to. It doesn't keep to the window.
fn Model.costs(self) -> Map<Cell, Int> {
  var costs = Map.of_pairs([(@start, 0)]), waiting = Deque<Cell>.of([@start])
  while waiting.pop_front() is some(cell) {
    for next in square_around(cell, 1) {
      step = @step_cost(cell, next) else continue
      cost = step + (costs.get(cell) else panic("a waiting cell has no cost"))
      if costs.get(next) is some(known) and known <= cost { continue }
      costs[next] = cost
      waiting.push_back(next)
    }
  }

  costs
}

// Whether a route goes from the start to `end` by allowed steps, which add up to its cost.
fn Model.accepts(self, route: Route, end: Cell) -> Bool {
  var cost = 0
  for n in 1..route.cells.size {
    cost += @step_cost(route.cells[n - 1], route.cells[n]) else return false
  }

  route.cells.first() == @start and route.cells.last() == end and route.cost == cost
}

fn any_cell_in_view(grid: Grid, edit rng: random.Rng) -> Cell {
  view = grid.window()
  at(view.left + rng.below(view.width), view.bottom + rng.below(view.height))
}

// A scrolled grid that's mostly free. Small bodies get more clutter, so that all can often move.
// Half of the grids have a wall around them, so that there can be nothing to explore.
fn any_model(seed: u32) -> Model {
  var rng = random.new(seed)
  radius = F64(rng.below(30)) / 8.0
  var grid = Grid.new(1 + rng.below(14), 1 + rng.below(14), 1.0), rays = List<Ray>()
  _ = grid.center_on(middle(rng.below(41) - 20, rng.below(41) - 20))
  start = any_cell_in_view(grid, edit rng)
  rarity = 3 + rng.below(8 + (16.0 * radius * radius).to_int_clamped(0, 1000))
  is_walled = rng.below(2) == 0
  view = grid.window()
  for y in view.bottom..view.top() {
    for x in view.left..view.right() {
      is_near = squared_distance(start, at(x, y)) <= radius * radius
      draw = rng.below(if is_near { 1 + rarity / 2 } else { rarity })
      is_rim = x == view.left or x == view.right() - 1 or y == view.bottom or y == view.top() - 1
      if draw != 0 {
        rays.push(dot(grid, at(x, y), is_hit: draw == 1 or (is_walled and is_rim)))
      }
    }
  }

  _ = grid.add_rays(rays)
  Model { grid, start, radius }
}

test "each step from a wandering route is judged as the model judges it" (seed: u32) {
  model = any_model(seed)
  var cells: List<Cell> = [model.start], here = model.start, rng = random.new(seed)
  for _ in 0..12 {
    var allowed = List<Cell>()
    for next in square_around(here, 2) {
      is_allowed = model.step_cost(here, next) is not none
      expected = if is_allowed { none } else { some(cells.size) }
      expect model.grid.first_bad_step(cells + [next], model.radius) == expected
      if is_allowed { allowed.push(next) }
    }

    here = rng.choice(allowed) else return
    cells.push(here)
  }
}

test "the route to unexplored space ends at the model's first cheapest opening" (seed: u32) {
  model = any_model(seed)
  openings = model.costs().entry_list().filter(entry => model.is_opening(entry.key))
  best = openings.min_by(entry => (entry.value, entry.key.y, entry.key.x))
  found = model.grid.route_to_unexplored(middle(model.start.x, model.start.y), model.radius)
  expect found?.cost == best?.value
  if found is some(route) and best is some(entry) { expect model.accepts(route, entry.key) }
}

test "openings that have been tried are passed over, in the model's order" (seed: u32) {
  model = any_model(seed)
  openings = model.costs().entry_list().filter(entry => model.is_opening(entry.key))
  var tried = Set<Cell>()
  start = middle(model.start.x, model.start.y)
  for entry in openings.sorted_by(entry => (entry.value, entry.key.y, entry.key.x)) {
    expect model.grid.route_to_unexplored(start, model.radius, tried) is some(route)
      and route.cost == entry.value
      and model.accepts(route, entry.key)

    tried.add(entry.key)
  }

  expect model.grid.route_to_unexplored(start, model.radius, tried) is none
}

test "a route is found whenever the model has one, and is as cheap" (seed: u32) {
  model = any_model(seed)
  costs = model.costs()
  var rng = random.new(seed)
  reached = List.filled_by(4, _ => rng.choice(costs.keys()) else panic("the start has no cost"))
  for goal in reached + square_around(any_cell_in_view(model.grid, edit rng), 1) {
    start = middle(model.start.x, model.start.y)
    found = model.grid.route(start, middle(goal.x, goal.y), model.radius)
    expect found?.cost == costs.get(goal)
    if found is some(route) {
      expect model.accepts(route, goal)
      expect model.grid.first_bad_step(route.cells, model.radius) is none
    }
  }
}

test "each route that's found passes its check from every position in it" (seed: u32) {
  model = any_model(seed)
  start = middle(model.start.x, model.start.y)
  for goal in square_around(model.start, 3) {
    route = model.grid.route(start, middle(goal.x, goal.y), model.radius) else continue
    for reached in 0..route.cells.size {
      expect model.grid.first_bad_step(route.cells, model.radius, reached) is none
    }
  }
}

test "the rest of any list is judged as the model judges it, wherever its start is" (seed: u32) {
  var rng = random.new(seed), model = any_model(seed)
  for _ in 0..6 {
    // The robot is anywhere in view, and started near there, perhaps out of view.
    var here = any_cell_in_view(model.grid, edit rng)
    model.start = try rng.choice(square_around(here, 1 + rng.below(3)))
    var cells: List<Cell> = [model.start, any_cell_in_view(model.grid, edit rng), here]
    for _ in 0..4 {
      var allowed = List<Cell>()
      for next in square_around(here, 1) {
        is_allowed = model.step_cost(here, next) is not none
        expected = if is_allowed { none } else { some(cells.size) }
        expect model.grid.first_bad_step(cells + [next], model.radius, reached: 2) == expected
        if is_allowed { allowed.push(next) }
      }

      here = rng.choice(allowed) else break
      cells.push(here)
    }
  }
}
