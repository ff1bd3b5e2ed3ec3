// The rules for steps and routes, as the claims state them. They speak of every cell that the body
// covers, and share nothing with the code that judges a step.

part proofs/edge, proofs/harm, proofs/standing

import ./body { Body, squared_distance }
import ./evidence { State, state_of }
import ./ring { Ring }
import ./window { Cell, Window }

// What decides whether a step of a route is allowed. How far the body has got plays no part.
pub spec data Rules { ring: Ring, body: Body, start: Cell }

pub spec fn Rules.state(self, cell: Cell) -> State { state_of(@ring.get(cell)) }

// From one cell's middle to another's nearest point, in half cells, and squared.
pub spec fn distance(middle: Cell, cell: Cell) -> Int {
  squared_distance(cell.x - middle.x, cell.y - middle.y)
}

pub spec fn Rules.covers(self, middle: Cell, cell: Cell) -> Bool {
  distance(middle, cell) <= @body.farthest
}

pub spec fn is_side_step(from: Cell, to: Cell) -> Bool {
  (to.x - from.x).abs() + (to.y - from.y).abs() == 1
}

pub spec fn is_diagonal_step(from: Cell, to: Cell) -> Bool {
  (to.x - from.x).abs() == 1 and (to.y - from.y).abs() == 1
}

// Whether a cell is occupied, and stops a side step.
pub spec fn Rules.is_obstacle(self, cell: Cell, from: Cell, to: Cell) -> Bool {
  @covers(to, cell) and @state(cell) == :occupied and distance(to, cell) <= distance(from, cell)
}

// Whether a cell is unknown, and stops a side step.
pub spec fn Rules.is_unexplored(self, cell: Cell, to: Cell) -> Bool {
  @covers(to, cell) and @state(cell) == :unknown and not @covers(@start, cell)
}

pub spec fn Rules.meets_obstacle(self, from: Cell, to: Cell) -> Bool {
  any cell: Cell { @is_obstacle(cell, from, to) }
}

pub spec fn Rules.meets_unknown(self, to: Cell) -> Bool {
  any cell: Cell { @is_unexplored(cell, to) }
}

pub spec fn Rules.allows_side_step(self, from: Cell, to: Cell) -> Bool {
  is_side_step(from, to) and not @meets_obstacle(from, to) and not @meets_unknown(to)
}

pub spec fn Rules.allows_by_way_of(self, from: Cell, corner: Cell, to: Cell) -> Bool {
  @allows_side_step(from, corner) and @allows_side_step(corner, to)
}

pub spec fn Rules.allows(self, from: Cell, to: Cell) -> Bool {
  opaque

  claim if result { is_side_step(from, to) or is_diagonal_step(from, to) }

  @allows_side_step(from, to)
    or (is_diagonal_step(from, to)
      and @allows_by_way_of(from, Cell { x: to.x, y: from.y }, to)
      and @allows_by_way_of(from, Cell { x: from.x, y: to.y }, to))
}

// Whether some side step from a cell is stopped by unknown cells alone.
pub spec fn Rules.is_opening(self, cell: Cell) -> Bool {
  any next: Cell {
    is_side_step(cell, next) and @meets_unknown(next) and not @meets_obstacle(cell, next)
  }
}

// Whether some cells go from the start to `end` by allowed steps.
pub spec fn Rules.is_walk(self, cells: [Cell], end: Cell) -> Bool {
  cells.first() == @start
    and cells.last() == end
    and every at in 1..cells.size { @allows(cells[at - 1], cells[at]) }
}

// Whether a position is the first after `reached` whose cell isn't an allowed step, or none if all
// are.
pub spec fn Rules.is_first_bad_step(self, found: Size?, cells: [Cell], reached: Int) -> Bool {
  (if found is some(at) {
    reached < at < cells.size and not @allows(cells[at - 1], cells[at])
  }) and every at in reached + 1..(found else cells.size) { @allows(cells[at - 1], cells[at]) }
}

pub spec fn price(from: Cell, to: Cell) -> Int {
  if is_side_step(from, to) { 5 } else { 7 }
}

pub spec fn cost_of(cells: [Cell]) -> Int {
  claim result >= 0

  if cells.size <= 1 { return 0 }
  cost_of(cells[..cells.size - 1]) + price(cells[cells.size - 2], cells[cells.size - 1])
}
