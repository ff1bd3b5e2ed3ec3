// Checking a route, which is where the rules for steps can be seen one at a time.

import rangemap { BadQuestion, Cell, Grid }
import ./helpers { along, at, dot, middle, pictured }

test "a diagonal step needs both ways around its corner" {
  diagonal = [at(0, 0), at(1, 1)]
  expect pictured(["..", ".."]).first_bad_step(diagonal, 0.0) is none

  rows = each(["#.", ".#"], ["..", ".#"], ["#.", ".."], ["..", ".?"], [".#", ".."])
  expect pictured(rows).first_bad_step(diagonal, 0.0) == 1
}

test "a route goes bad when it's blocked or scrolled away, and is good again once it's clear" {
  var grid = pictured(["......"])
  cells = along(0, 5, 0)
  expect grid.first_bad_step(cells, 0.0) is none

  _ = grid.add_rays([dot(grid, at(3, 0), is_hit: true)])
  expect grid.first_bad_step(cells, 0.0) == 3
  _ = grid.add_rays([dot(grid, at(3, 0), is_hit: false)])
  expect grid.first_bad_step(cells, 0.0) == 3
  _ = grid.add_rays([dot(grid, at(3, 0), is_hit: false)])
  expect grid.first_bad_step(cells, 0.0) is none

  _ = grid.center_on(middle(-6, 0))
  expect grid.first_bad_step(cells, 0.0) == 5
}

test "a step goes to a neighboring cell" {
  (least, most) = (Int.min_value(), Int.max_value())
  next = each(at(2, 0), at(0, 0), at(most, 0), at(0, least), at(least, most))
  expect pictured(["......"]).first_bad_step([at(0, 0), next, at(1, 0)], 0.0) == 1
}

test "one cell is a good route, whatever is in it" {
  expect pictured([".#"]).first_bad_step([at(each(0..3), 0)], each(0.0, 1000.0)) is none
}

test "a body can back away from an obstacle under it, but not go toward it or return" {
  grid = pictured([".........", ".........", "...#.....", ".........", "........."])
  expect grid.first_bad_step(along(4, 6, 2), 2.5) is none
  expect grid.first_bad_step(along(3, 2, 2), 2.5) is none
  expect grid.first_bad_step(along(4, 2, 2), 2.5) == 1
  expect grid.first_bad_step([at(4, 2), at(5, 2), at(4, 2)], 2.5) == 2
}

test "unknown cells under the body at the start count as free for the whole route" {
  grid = pictured([".?..."])
  expect grid.first_bad_step(along(1, 4, 0) + along(3, 0, 0), 0.0) is none
  expect grid.first_bad_step(along(3, 0, 0), 0.0) == 2
}

test "that goes for cells out of view too" {
  var grid = Grid.new(5, 3, 1.0)
  cells = [-1, 0, 1].flat_map(y => along(-2, 2, y))
  _ = grid.add_rays(cells.map(cell => dot(grid, cell, is_hit: false)))
  expect grid.first_bad_step([at(2, 0), at(1, 0), at(2, 0), at(3, 0)], 1.0) == 3
  expect grid.first_bad_step([at(1, 0), at(2, 0)], 1.0) == 1
}

// The body starts on the unknown cell (1, 2), and needs it again for its last step.
fn notched() -> Grid { pictured(["....", "??..", "....", "...."]) }

const around_the_notch: List<Cell> = [at(1, 1), at(2, 1), at(2, 2)]

test "the rest of a route is still good after each step" {
  expect notched().route(middle(1, 1), middle(2, 2), 0.6)?.cells == around_the_notch
  expect notched().first_bad_step(around_the_notch, 0.6, reached: each(0..3)) is none
}

test "a step that's still to come can go bad, and one that has been taken doesn't count" {
  var behind = notched(), ahead = notched()
  _ = behind.add_rays([dot(behind, at(2, 0), is_hit: true)])
  expect behind.first_bad_step(around_the_notch, 0.6, reached: 0) == 1
  expect behind.first_bad_step(around_the_notch, 0.6, reached: 1) is none

  _ = ahead.add_rays([dot(ahead, at(1, 2), is_hit: true)])
  expect ahead.first_bad_step(around_the_notch, 0.6, reached: 1) == 2
}

test "a route's start can have left the view, but not the cell that has been reached" {
  var grid = pictured(["......"])
  _ = grid.center_on(middle(12, 0))
  expect grid.first_bad_step(along(0, 5, 0), 0.0, reached: each(2..6)) is none
  expect grid.first_bad_step(along(0, 5, 0), 0.0, reached: each(0..2)) fails :bad_start

  far = each(Int.min_value(), Int.max_value())
  expect grid.first_bad_step([at(far, far)] + along(4, 6, 0), 0.0, reached: 1) == 3
}

test "a route can go back to a start that has left the view, but no farther" {
  var grid = Grid.new(5, 1, 1.0)
  _ = grid.add_rays(along(0, 1, 0).map(cell => dot(grid, cell, is_hit: false)))
  _ = grid.center_on(middle(3, 0))
  cells = along(0, 1, 0) + along(0, -1, 0)
  expect grid.first_bad_step(cells, 0.0, reached: 1) == 3
  expect grid.first_bad_step(cells, 0.0, reached: each(0, 2, 3)) fails :bad_start
}

test "an unknown cell that the body only covered after the start doesn't count as free" {
  grid = pictured([".......", ".......", "...?...", ".......", "......."])
  expect grid.first_bad_step(along(0, 4, 2), 1.0, reached: 3) == 4
  expect grid.first_bad_step(along(0, 5, 2), 1.0, reached: 4) is none
}

test "a position that isn't in the list is refused, after a bad radius or an empty list" {
  (grid, reached) = (pictured(["......"]), each(-1, 2, Int.min_value(), Int.max_value()))
  expect grid.first_bad_step(along(50, 51, 0), 0.0, reached) fails :bad_position
  expect grid.first_bad_step([], 0.0, reached) fails :no_cells
  expect grid.first_bad_step(along(0, 1, 0), -1.0, reached) fails :bad_radius
}

test "a check is refused for a bad radius, an empty list or a start that's out of view" {
  grid = pictured(["......"])
  expect grid.first_bad_step([at(0, 0)], each(-1.0, 0.0 / 0.0, 1001.0)) fails :bad_radius
  expect grid.first_bad_step([], 0.0) fails :no_cells
  expect grid.first_bad_step([at(each(11, Int.min_value()), 0), at(10, 0)], 0.0) fails :bad_start
  expect grid.first_bad_step([], -1.0) fails :bad_radius
}

test "a radius is divided by the cell size, and a negative one is never rounded to 0" {
  expect pictured([], 0.25).first_bad_step([at(0, 0)], 250.0) is none
  expect pictured([], 0.25).first_bad_step([at(0, 0)], 250.1) fails :bad_radius
  expect pictured([], 4.0).first_bad_step([at(0, 0)], 4000.0) is none
  expect pictured([], 4.0).first_bad_step([at(0, 0)], -5e-324) fails :bad_radius
}

test "a refusal says what was wrong" {
  expect BadQuestion.all.map(problem => "{problem}") == [
    "the radius isn't a number from 0 to 1,000 cells",
    "the start isn't in view",
    "the goal isn't a point within 2^35 cells of (0, 0)",
    "the list of cells is empty",
    "the position that was reached isn't in the list of cells",
  ]
}
