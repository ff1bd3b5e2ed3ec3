// Finds a cheapest route of allowed steps, by Dijkstra's algorithm.

part proofs/search

import ./cost_map { Cost, CostMap, max_cost }
import ./rules { Rules, a_step_keeps_standing, cost_of, is_diagonal_step, is_side_step, price }
import ./steps { Walker }
import ./window { Cell, precedes }

// `cells` has both ends. A side step costs 5, and a diagonal one 7.
pub data Route { cells: List<Cell>, cost: Int }

// An opening is only a target if it isn't in the set.
pub type Target = goal(Cell) | opening(read Set<Cell>)

// A cell that's waiting for its steps to be tried.
data Entry { cost: Cost, cell: Cell }

type Search { costs: CostMap, queue: Heap<Entry> }

pub spec fn Target.has(self, cell: Cell, rules: Rules) -> Bool {
  opaque
  match self {
    :goal(goal) => cell == goal
    :opening(tried) => rules.is_opening(cell) and not tried.has(cell)
  }
}

// Whether a route goes to the target by allowed steps, which add up to its cost.
pub spec fn leads_to(route: Route, target: Target, rules: Rules) -> Bool {
  route.cells.last() is some(end)
    and rules.is_walk(route.cells, end)
    and target.has(end, rules)
    and route.cost == cost_of(route.cells)
}

// Whether there's a route if any allowed steps lead to the target, and none of those is cheaper, or
// as cheap with an end that comes before the route's.
pub spec fn is_unbeaten(found: Route?, target: Target, rules: Rules) -> Bool {
  every cells: [Cell] {
    if cells.last() is some(end) and rules.is_walk(cells, end) and target.has(end, rules) {
      found is some(route)
        and route.cells.last() is some(chosen)
        and (route.cost < cost_of(cells)
          or (route.cost == cost_of(cells) and not precedes(end, chosen)))
    }
  }
}

pub spec fn is_best(found: Route?, target: Target, rules: Rules) -> Bool {
  (if found is some(route) { leads_to(route, target, rules) }) and is_unbeaten(found, target, rules)
}

// Returns none if no allowed steps lead to the target. Among equally cheap openings, it takes the
// lowest y, and then the lowest x.
pub fn cheapest_route(walker: Walker, target: Target) -> Route? {
  spec rules = walker.rules()

  proved require walker.here == walker.start
  claim is_best(result, target, rules)
  claim if result is some(route) {
    route.cells.last() is some(end) and rules.ring.window.has(end)
  }

  claim terminates

  var search = Search { costs: CostMap.new(walker.ring.window), queue: Heap() }
  search.reach(walker.start, 0)
  while search.queue.pop(comes_first) is some(entry) {
    invariant are_real(search.costs, walker)
    invariant search.is_in_order()

    // So a walk that the search hasn't followed yet goes through a cell that's waiting.
    invariant every cell: Cell {
      if search.costs.get(cell) is some(cost) {
        search.is_waiting(cell, cost) or is_done(cell, cost, search.costs, target, rules)
      }
    }

    decreases search.work_left()

    if search.costs.get(entry.cell) != entry.cost { continue }  // It has had a cheaper entry.
    if is_target(entry.cell, target, search.costs, walker) {
      route = Route { cells: way_to(entry.cell, search.costs, walker), cost: entry.cost }
      proof the_first_is_best(route, entry, search.costs, target, rules)
      return route
    }

    spec before = search
    search.try_steps(entry, walker)
    prove every cell: Cell {
      if search.costs.get(cell) is some(cost) and is_done(cell, cost, before.costs, target, rules) {
        is_done(cell, cost, search.costs, target, rules)
      }
    }
  }

  proof none_is_left(search.costs, target, rules)
  none
}

fn is_target(cell: Cell, target: Target, costs: CostMap, walker: Walker) -> Bool {
  proved require are_real(costs, walker), costs.get(cell) is not none
  claim result == target.has(cell, walker.rules())

  match target {
    :goal(goal) => cell == goal
    :opening(tried) => is_opening(cell, costs, walker) and not tried.has(cell)
  }
}

// No unknown cell can stop a step to a cell that has been reached, so few steps need judging.
fn is_opening(cell: Cell, costs: CostMap, walker: Walker) -> Bool {
  spec rules = walker.rules()

  proved require are_real(costs, walker), costs.get(cell) is not none
  claim result == rules.is_opening(cell)

  for next in neighbors(cell) {
    is_beside = next.x == cell.x or next.y == cell.y
    if is_beside and costs.get(next) is none and walker.stop(cell, next) == :unknown { return true }
  }

  false
}

fn Search.reach(edit self, cell: Cell, cost: Cost) {
  proved require @is_in_order(), @costs.window.has(cell), not is_at_most(@costs.get(cell), cost)
  claim @is_in_order() and @has_improved_on(old self)
  claim @costs.window == old @costs.window
  claim @costs.count() == (old self).costs.count() + Int((old self).costs.get(cell) is none)
  claim every other: Cell {
    @costs.get(other) == if other == cell { cost } else { (old self).costs.get(other) }
  }

  @costs.set(cell, cost)
  @queue.push(Entry { cost, cell }, comes_first)
}

fn Search.try_steps(edit self, from: Entry, walker: Walker) {
  spec rules = walker.rules()

  proved require @is_in_order(), are_real(@costs, walker), @costs.get(from.cell) == from.cost
  claim @is_in_order() and are_real(@costs, walker) and @has_improved_on(old self)
  claim @costs.get(from.cell) == from.cost
  claim has_spread(from.cell, from.cost, @costs, rules)

  around = neighbors(from.cell)
  for at, next in around {
    invariant are_real(@costs, walker)
    invariant @has_improved_on(old self)
    invariant @costs.get(from.cell) == from.cost
    invariant every done in 0..at {
      if rules.allows(from.cell, around[done]) {
        is_at_most(@costs.get(around[done]), from.cost + price(from.cell, around[done]))
      }
    }

    cost = from.cost + step_cost(from.cell, next)

    // Judging a step takes most of the time, so it's only done for one that would help.
    if @costs.get(next) is some(known) and known <= cost { continue }
    if walker.can_step(from.cell, next) {
      spec before = self
      proof a_step_keeps_standing(rules, from.cell, next, walker.here)
      @reach(next, cost)
      proof a_step_keeps_costs_real(before.costs, @costs, from.cell, next, walker)
    }
  }
}

// Follows the costs down from a cell to the start.
fn way_to(end: Cell, costs: CostMap, walker: Walker) -> List<Cell> {
  spec rules = walker.rules()

  proved require are_real(costs, walker), costs.get(end) is not none
  claim rules.is_walk(result, end) and cost_of(result) <= (costs.get(end) else 0)
  claim terminates

  var cells: List<Cell> = [end], cell = end
  while cell != walker.start {
    invariant cells.first() == end and cells.last() == cell
    invariant costs.get(cell) is some(cost) and cost + cost_of(cells) <= (costs.get(end) else 0)
    decreases costs.get(cell) else 0

    cell = cell_before(cell, costs, walker)
    cells.push(cell)
  }

  proof either_way_costs_the_same(cells)
  cells.reverse()
  cells
}

fn cell_before(cell: Cell, costs: CostMap, walker: Walker) -> Cell {
  spec rules = walker.rules()

  proved require are_real(costs, walker), costs.get(cell) is not none, cell != walker.start
  claim comes_from(cell, result, costs, rules)

  cost = costs.get(cell) else panic("the cell wasn't reached")
  for from in neighbors(cell) {
    if costs.get(from) is some(known)
        and known + step_cost(from, cell) <= cost
        and walker.can_step(from, cell) {
      return from
    }
  }

  panic("no step reached the cell")
}

// Ties go by the cells' places in the world, so the route doesn't depend on how the window lies.
fn comes_first(a: Entry, b: Entry) -> Bool {
  (a.cost, a.cell.y, a.cell.x) < (b.cost, b.cell.y, b.cell.x)
}

fn step_cost(from: Cell, to: Cell) -> Int {
  if from.x == to.x or from.y == to.y { 5 } else { 7 }
}

fn neighbors(cell: Cell) -> [Cell; 8] {
  proved require cell.x.abs() <= 1 << 40, cell.y.abs() <= 1 << 40
  claim every next in result { is_side_step(cell, next) or is_diagonal_step(cell, next) }
  claim every next: Cell {
    if is_side_step(cell, next) or is_diagonal_step(cell, next) {
      any at in 0..8 { result[at] == next }
    }
  }

  Cell { x, y } = cell
  [
    Cell { x, y: y - 1 },
    Cell { x: x - 1, y },
    Cell { x: x + 1, y },
    Cell { x, y: y + 1 },
    Cell { x: x - 1, y: y - 1 },
    Cell { x: x + 1, y: y - 1 },
    Cell { x: x - 1, y: y + 1 },
    Cell { x: x + 1, y: y + 1 },
  ]
}
