// What's true of the body's place wherever allowed steps have taken it. They begin at `here`, which
// is the route's start, or the cell that the body has got to if only the rest is checked.

part of rules

// Whether a cell is in view. If the start has left the view, a cell that was under the body there
// will do, since that counts as free. A list can start anywhere, but the body can only step out of
// view if the start is within its reach of that step, and it then stays within reach of the start.
// Those two limits show that the arithmetic on its place can't overflow.
pub spec fn Rules.is_in_bounds(self, cell: Cell) -> Bool {
  view = @ring.window
  view.has(cell)
    or (not view.has(@start)
      and @covers(@start, cell)
      and is_near(@start, view, @body.reach + 1)
      and is_near(cell, view, 2 * @body.reach + 1))
}

// Whether a cell is at most this many columns and rows outside the view.
spec fn is_near(cell: Cell, view: Window, gap: Int) -> Bool {
  view.left - gap <= cell.x < view.right() + gap and view.bottom - gap <= cell.y < view.top() + gap
}

// Whether the body's middle is in bounds, and each cell under it is free, or is under it at `here`,
// or is unknown and was under it at the start. Allowed steps keep that true.
pub spec fn Rules.can_stand(self, middle: Cell, here: Cell) -> Bool {
  @is_in_bounds(middle) and every cell: Cell {
    if @covers(middle, cell) {
      @state(cell) == :free
        or @covers(here, cell)
        or (@state(cell) == :unknown and @covers(@start, cell))
    }
  }
}

// Whether a cell is an obstacle that's under the body at `here`.
pub spec fn Rules.stands_on(self, cell: Cell, here: Cell) -> Bool {
  @covers(here, cell) and @state(cell) == :occupied
}

pub proof fn a_side_step_keeps_standing(rules: Rules, from: Cell, to: Cell, here: Cell) {
  require rules.can_stand(from, here), rules.allows_side_step(from, to)
  claim rules.can_stand(to, here)

  // The cell at the body's very front would be out of view before its middle was.
  spec reach = rules.body.reach
  spec front = Cell {
    x: if to.x > from.x { to.x + reach } else if to.x < from.x { to.x - reach } else { to.x },
    y: if to.y > from.y { to.y + reach } else if to.y < from.y { to.y - reach } else { to.y },
  }

  prove rules.covers(to, front) and not rules.is_unexplored(front, to)
  prove rules.covers(to, to) and not rules.is_unexplored(to, to)

  // A middle that's out of view is unknown, so it's within reach of the start.
  body.covers_only_within_reach(rules.body, to.x - rules.start.x, to.y - rules.start.y)
}

pub proof fn a_step_keeps_standing(rules: Rules, from: Cell, to: Cell, here: Cell) {
  require rules.can_stand(from, here), rules.allows(from, to)
  claim rules.can_stand(to, here)

  if is_side_step(from, to) {
    a_side_step_keeps_standing(rules, from, to, here)
  } else {
    // A diagonal step ends where two allowed side steps do.
    a_side_step_keeps_standing(rules, from, Cell { x: to.x, y: from.y }, here)  // Along x,
    a_side_step_keeps_standing(rules, Cell { x: to.x, y: from.y }, to, here)    // and then y.
  }
}

pub proof fn a_walk_keeps_standing(rules: Rules, cells: [Cell], reached: Int, at: Int) {
  require 0 <= reached <= at < cells.size, rules.is_first_bad_step(none, cells, reached)
  require rules.ring.window.has(cells[reached])
  claim rules.can_stand(cells[at], here: cells[reached])
  decreases at

  if at > reached {
    a_walk_keeps_standing(rules, cells, reached, at - 1)
    a_step_keeps_standing(rules, cells[at - 1], cells[at], here: cells[reached])
  }
}
