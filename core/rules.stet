// The rules for steps and routes, as the claims state them. They speak of every cell that the body
// covers, and share nothing with the code that judges a step.

part proofs/harm

import ./body { Body, squared_distance }
import ./evidence { State, state_of }
import ./ring { Ring }
import ./window { Cell }

// What one question is about. The body is at `here`, which is the route's start unless the question
// is about the rest of it.
pub spec data Rules { ring: Ring, body: Body, start: Cell, here: Cell }

pub spec fn Rules.state(self, cell: Cell) -> State { state_of(@ring.get(cell)) }

// From one cell's middle to another's nearest point, in half cells, and squared.
pub spec fn distance(middle: Cell, cell: Cell) -> Int {
  squared_distance(cell.x - middle.x, cell.y - middle.y)
}

pub spec fn Rules.covers(self, middle: Cell, cell: Cell) -> Bool {
  distance(middle, cell) <= @body.farthest
}

pub spec fn is_side_step(from: Cell, to: Cell) -> Bool {
  (to.x - from.x).abs() + (to.y - from.y).abs() == 1
}

pub spec fn is_diagonal_step(from: Cell, to: Cell) -> Bool {
  (to.x - from.x).abs() == 1 and (to.y - from.y).abs() == 1
}

// Whether a cell is occupied, and stops a side step.
pub spec fn Rules.is_obstacle(self, cell: Cell, from: Cell, to: Cell) -> Bool {
  @covers(to, cell) and @state(cell) == :occupied and distance(to, cell) <= distance(from, cell)
}

// Whether a cell is unknown, and stops a side step.
pub spec fn Rules.is_unexplored(self, cell: Cell, to: Cell) -> Bool {
  @covers(to, cell) and @state(cell) == :unknown and not @covers(@start, cell)
}

pub spec fn Rules.meets_obstacle(self, from: Cell, to: Cell) -> Bool {
  any cell: Cell { @is_obstacle(cell, from, to) }
}

pub spec fn Rules.meets_unknown(self, to: Cell) -> Bool {
  any cell: Cell { @is_unexplored(cell, to) }
}

pub spec fn Rules.allows_side_step(self, from: Cell, to: Cell) -> Bool {
  is_side_step(from, to) and not @meets_obstacle(from, to) and not @meets_unknown(to)
}

pub spec fn Rules.allows_by_way_of(self, from: Cell, corner: Cell, to: Cell) -> Bool {
  @allows_side_step(from, corner) and @allows_side_step(corner, to)
}

pub spec fn Rules.allows(self, from: Cell, to: Cell) -> Bool {
  opaque

  claim if result { is_side_step(from, to) or is_diagonal_step(from, to) }

  @allows_side_step(from, to)
    or (is_diagonal_step(from, to)
      and @allows_by_way_of(from, Cell { x: to.x, y: from.y }, to)
      and @allows_by_way_of(from, Cell { x: from.x, y: to.y }, to))
}

// Whether some side step from a cell is stopped by unknown cells alone.
pub spec fn Rules.is_opening(self, cell: Cell) -> Bool {
  any next: Cell {
    is_side_step(cell, next) and @meets_unknown(next) and not @meets_obstacle(cell, next)
  }
}

// Whether some cells go from the start to `end` by allowed steps.
pub spec fn Rules.is_walk(self, cells: [Cell], end: Cell) -> Bool {
  cells.first() == @start
    and cells.last() == end
    and every at in 1..cells.size { @allows(cells[at - 1], cells[at]) }
}

// Whether a position is the first after `reached` whose cell isn't an allowed step, or none if all
// are.
pub spec fn Rules.is_first_bad_step(self, found: Size?, cells: [Cell], reached: Int) -> Bool {
  (if found is some(at) {
    reached < at < cells.size and not @allows(cells[at - 1], cells[at])
  }) and every at in reached + 1..(found else cells.size) { @allows(cells[at - 1], cells[at]) }
}

pub spec fn price(from: Cell, to: Cell) -> Int {
  if is_side_step(from, to) { 5 } else { 7 }
}

pub spec fn cost_of(cells: [Cell]) -> Int {
  claim result >= 0

  if cells.size <= 1 { return 0 }
  cost_of(cells[..cells.size - 1]) + price(cells[cells.size - 2], cells[cells.size - 1])
}

// Whether a cell is in view. If the start has left the view, a cell that was under the body there
// will do, since that counts as free.
pub spec fn Rules.is_in_bounds(self, cell: Cell) -> Bool {
  @ring.window.has(cell)
    or (not @ring.window.has(@start)
      and @covers(@start, cell)
      and max(cell.x.abs(), cell.y.abs()) <= 1 << 39
      and max(@start.x.abs(), @start.y.abs()) <= 1 << 38)
}

// Whether the body's middle is in bounds, and each cell under it is free, or is under it at `here`,
// or is unknown and was under it at the start. Allowed steps keep that true.
pub spec fn Rules.can_stand(self, middle: Cell) -> Bool {
  @is_in_bounds(middle) and every cell: Cell {
    if @covers(middle, cell) {
      @state(cell) == :free
        or @covers(@here, cell)
        or (@state(cell) == :unknown and @covers(@start, cell))
    }
  }
}

// A side step takes the body farther from just the cells that are behind its new middle.
pub proof fn what_a_step_leaves_behind(from: Cell, to: Cell, cell: Cell) {
  require is_side_step(from, to)
  claim (distance(to, cell) > distance(from, cell)) == is_behind(cell, from, to)
}

// Whether a cell is an obstacle that's under the body at `here`.
pub spec fn Rules.stands_on(self, cell: Cell) -> Bool {
  @covers(@here, cell) and @state(cell) == :occupied
}

// Which of the rows or columns along a side step a cell is in, counted from the body's middle.
pub spec fn lane_of(cell: Cell, from: Cell, to: Cell) -> Int {
  if to.y == from.y { cell.y - to.y } else { cell.x - to.x }
}

// Whether a cell is the foremost of its lane that the body covers after a side step.
pub spec fn Rules.is_on_edge(self, cell: Cell, from: Cell, to: Cell) -> Bool {
  lane = lane_of(cell, from, to)
  ahead = if to.y == from.y { cell.x - to.x } else { cell.y - to.y }
  lane.abs() <= @body.reach
    and ahead.abs() == @body.half_width(lane)
    and not is_behind(cell, from, to)
}

// The cells that a side step brings under the body are those of its leading edge.
pub proof fn only_the_edge_is_new(rules: Rules, from: Cell, to: Cell) {
  require is_side_step(from, to)
  claim every cell: Cell {
    rules.is_on_edge(cell, from, to) == (rules.covers(to, cell) and not rules.covers(from, cell))
  } by {
    body.is_round(rules.body, cell.x - to.x, cell.y - to.y)
    body.is_round(rules.body, cell.x - from.x, cell.y - from.y)
  }
}

pub spec fn is_behind(cell: Cell, from: Cell, to: Cell) -> Bool {
  cell.x <= from.x < to.x
    or cell.x >= from.x > to.x
    or cell.y <= from.y < to.y
    or cell.y >= from.y > to.y
}

pub proof fn a_side_step_keeps_standing(rules: Rules, from: Cell, to: Cell) {
  require rules.can_stand(from), rules.allows_side_step(from, to)
  claim rules.can_stand(to)

  // The cell at the body's very front would be out of view before its middle was.
  spec reach = rules.body.reach
  spec front = Cell {
    x: if to.x > from.x { to.x + reach } else if to.x < from.x { to.x - reach } else { to.x },
    y: if to.y > from.y { to.y + reach } else if to.y < from.y { to.y - reach } else { to.y },
  }

  prove rules.covers(to, front) and not rules.is_unexplored(front, to)
  prove rules.covers(to, to) and not rules.is_unexplored(to, to)
  body.covers_only_within_reach(rules.body, to.x - rules.start.x, to.y - rules.start.y)
}

pub proof fn a_step_keeps_standing(rules: Rules, from: Cell, to: Cell) {
  require rules.can_stand(from), rules.allows(from, to)
  claim rules.can_stand(to)

  if is_side_step(from, to) {
    a_side_step_keeps_standing(rules, from, to)
  } else {
    // A diagonal step ends where two allowed side steps do.
    a_side_step_keeps_standing(rules, from, Cell { x: to.x, y: from.y })
    a_side_step_keeps_standing(rules, Cell { x: to.x, y: from.y }, to)
  }
}
