// Why an allowed step never takes the body nearer to an obstacle that it covers.

part of rules

// Whether a step takes the body no nearer to a cell, along either axis.
pub spec fn keeps_away(cell: Cell, from: Cell, to: Cell) -> Bool {
  (to.x - cell.x).abs() >= (from.x - cell.x).abs()
    and (to.y - cell.y).abs() >= (from.y - cell.y).abs()
}

proof fn a_side_step_backs_away(rules: Rules, from: Cell, to: Cell, cell: Cell) {
  require rules.allows_side_step(from, to), rules.state(cell) == :occupied
  claim if rules.covers(from, cell) or rules.covers(to, cell) {
    rules.covers(from, cell) and is_behind(cell, from, to)
  }
}

pub proof fn a_step_backs_away(rules: Rules, from: Cell, to: Cell, cell: Cell) {
  require rules.allows(from, to), rules.state(cell) == :occupied
  claim if rules.covers(from, cell) or rules.covers(to, cell) { keeps_away(cell, from, to) }

  if is_side_step(from, to) {
    a_side_step_backs_away(rules, from, to, cell)
  } else {
    // A diagonal step can begin along either axis, so the obstacle is behind it on both.
    a_side_step_backs_away(rules, from, Cell { x: to.x, y: from.y }, cell)  // Along x.
    a_side_step_backs_away(rules, from, Cell { x: from.x, y: to.y }, cell)  // Along y.
  }
}
