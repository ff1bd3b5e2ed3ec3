// What the rules for steps say of a list that passes `first_bad_step`. proved.stet uses these.

part of rangemap

import ../core/rules { a_step_backs_away, a_walk_keeps_standing, keeps_away }

// It passes from each later position too, since the body's middle stays in view.
internal proof fn a_good_list_stays_good(grid: Grid, cells: [Cell], radius: F64, reached: Size) {
  require grid.first_bad_step(cells, radius) returns none, reached < cells.size
  claim grid.first_bad_step(cells, radius, reached) returns none

  if grid.rules(cells.first(), radius) is some(rules) {
    a_walk_keeps_standing(rules, cells, 0, reached)
  }
}

// The body can stand where a step ends, and gets no nearer to an obstacle that it covers.
internal proof fn a_good_step_keeps_the_rules(
  grid: Grid,
  cells: [Cell],
  radius: F64,
  reached: Size,
  at: Size,
  cell: Cell,
) {
  spec (from, to) = (cells[at - 1], cells[at])

  require reached < at < cells.size, grid.first_bad_step(cells, radius, reached) returns none

  claim grid.rules(cells.first(), radius) is some(rules)
    and rules.can_stand(to, here: cells[reached])
    and if grid.state(cell) == :occupied and (rules.covers(from, cell) or rules.covers(to, cell)) {
      keeps_away(cell, from, to)
    }

  if grid.rules(cells.first(), radius) is some(rules) {
    a_walk_keeps_standing(rules, cells, reached, at)
    if grid.state(cell) == :occupied { a_step_backs_away(rules, from, to, cell) }
  }
}
