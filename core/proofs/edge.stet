// Why a side step can be judged by the body's leading edge, and what it leaves behind.

part of rules

// Whether a cell is behind the body's middle after a side step.
pub spec fn is_behind(cell: Cell, from: Cell, to: Cell) -> Bool {
  cell.x <= from.x < to.x
    or cell.x >= from.x > to.x
    or cell.y <= from.y < to.y
    or cell.y >= from.y > to.y
}

// A side step takes the body farther from just the cells that are behind its new middle.
pub proof fn what_a_step_leaves_behind(from: Cell, to: Cell, cell: Cell) {
  require is_side_step(from, to)
  claim (distance(to, cell) > distance(from, cell)) == is_behind(cell, from, to)
}

// Which of the rows or columns along a side step a cell is in, counted from the body's middle.
pub spec fn lane_of(cell: Cell, from: Cell, to: Cell) -> Int {
  if to.y == from.y { cell.y - to.y } else { cell.x - to.x }
}

// Whether a cell is the foremost of its lane that the body covers after a side step.
pub spec fn Rules.is_on_edge(self, cell: Cell, from: Cell, to: Cell) -> Bool {
  lane = lane_of(cell, from, to)
  ahead = if to.y == from.y { cell.x - to.x } else { cell.y - to.y }
  lane.abs() <= @body.reach
    and ahead.abs() == @body.half_width(lane)
    and not is_behind(cell, from, to)
}

// The cells that a side step brings under the body are those of its leading edge.
pub proof fn only_the_edge_is_new(rules: Rules, from: Cell, to: Cell) {
  require is_side_step(from, to)
  claim every cell: Cell {
    rules.is_on_edge(cell, from, to) == (rules.covers(to, cell) and not rules.covers(from, cell))
  } by {
    body.is_round(rules.body, cell.x - to.x, cell.y - to.y)
    body.is_round(rules.body, cell.x - from.x, cell.y - from.y)
  }
}
