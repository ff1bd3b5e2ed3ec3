// Finds a cheapest route of allowed steps, by Dijkstra's algorithm.

import ./cost_map { Cost, CostMap }
import ./steps { Walker }
import ./window { Cell }

// `cells` has both ends. A side step costs 5, and a diagonal one 7.
pub data Route { cells: List<Cell>, cost: Int }

pub type Target = goal(Cell) | opening

// A cell that's waiting for its steps to be tried.
data Entry { cost: Cost, cell: Cell }

type Search { costs: CostMap, queue: Heap<Entry> }

// Returns none if no allowed steps lead to the target. Among equally cheap openings, it takes the
// lowest y, and then the lowest x.
pub fn cheapest_route(walker: Walker, target: Target) -> Route? {
  var search = Search { costs: CostMap.new(walker.ring.window), queue: Heap() }
  search.reach(walker.start, 0)
  while search.queue.pop(comes_first) is some(entry) {
    if search.costs.get(entry.cell) != entry.cost { continue }  // It has had a cheaper entry.
    if is_target(entry.cell, target, search.costs, walker) {
      return Route { cells: way_to(entry.cell, search.costs, walker), cost: entry.cost }
    }

    search.try_steps(entry, walker)
  }

  none
}

fn is_target(cell: Cell, target: Target, costs: CostMap, walker: Walker) -> Bool {
  match target {
    :goal(goal) => cell == goal
    :opening => is_opening(cell, costs, walker)
  }
}

// No unknown cell can stop a step to a cell that has been reached, so few steps need judging.
fn is_opening(cell: Cell, costs: CostMap, walker: Walker) -> Bool {
  for next in neighbors(cell) {
    is_side_step = next.x == cell.x or next.y == cell.y
    if is_side_step and costs.get(next) is none and walker.stop(cell, next) == :unknown {
      return true
    }
  }

  false
}

fn Search.reach(edit self, cell: Cell, cost: Cost) {
  @costs.set(cell, cost)
  @queue.push(Entry { cost, cell }, comes_first)
}

fn Search.try_steps(edit self, from: Entry, walker: Walker) {
  for next in neighbors(from.cell) {
    cost = from.cost + step_cost(from.cell, next)

    // Judging a step takes most of the time, so it's only done for one that would help.
    if @costs.get(next) is some(known) and known <= cost { continue }
    if walker.can_step(from.cell, next) { @reach(next, cost) }
  }
}

// Follows the costs down from a cell to the start.
fn way_to(end: Cell, costs: CostMap, walker: Walker) -> List<Cell> {
  var cells: List<Cell> = [end], cell = end
  while cell != walker.start {
    cell = cell_before(cell, costs, walker)
    cells.push(cell)
  }

  cells.reverse()
  cells
}

fn cell_before(cell: Cell, costs: CostMap, walker: Walker) -> Cell {
  cost = costs.get(cell) else panic("the cell wasn't reached")
  for from in neighbors(cell) {
    if costs.get(from) is some(known)
        and known + step_cost(from, cell) <= cost
        and walker.can_step(from, cell) {
      return from
    }
  }

  panic("no step reached the cell")
}

// Ties go by the cells' places in the world, so the route doesn't depend on how the window lies.
fn comes_first(a: Entry, b: Entry) -> Bool {
  (a.cost, a.cell.y, a.cell.x) < (b.cost, b.cell.y, b.cell.x)
}

fn step_cost(from: Cell, to: Cell) -> Int {
  if from.x == to.x or from.y == to.y { 5 } else { 7 }
}

fn neighbors(cell: Cell) -> [Cell; 8] {
  Cell { x, y } = cell
  [
    Cell { x, y: y - 1 },
    Cell { x: x - 1, y },
    Cell { x: x + 1, y },
    Cell { x, y: y + 1 },
    Cell { x: x - 1, y: y - 1 },
    Cell { x: x + 1, y: y - 1 },
    Cell { x: x - 1, y: y + 1 },
    Cell { x: x + 1, y: y + 1 },
  ]
}
