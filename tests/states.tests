// Reading the map: cells' states, and the frontier.

import math { pi }
import rangemap { Cell, Grid, State }
import ./helpers { at, hit, miss, picture }

test "any cell can be asked about" (cell: Cell) {
  grid = Grid.new(3, 3, 1.0)
  expect grid.state(cell) == :unknown and grid.evidence(cell) is none
  expect not grid.is_frontier(cell)
}

test "states are listed row by row from the bottom left" {
  var grid = Grid.new(2, 2, 1.0)
  _ = grid.add_rays([hit(-pi / 2.0, 1.0)])
  expect grid.states() == [State.unknown, :occupied, :unknown, :free]
}

test "a closed room has no frontier until a door opens" {
  var grid = Grid.new(7, 7, 1.0)
  var walls = List.filled_by(4, side => hit(F64(side) * pi / 2.0, 1.0))
  _ = grid.add_rays(walls)
  expect grid.frontier().is_empty()  // The unknown corners can't be reached.

  walls[0] = miss(0.0, 2.0)
  for _ in 0..3 { _ = grid.add_rays(walls) }
  expect grid.frontier() == [at(1, 0), at(2, 0)]
}

test "free space that runs up to the window's rim is a frontier" {
  var grid = Grid.new(3, 3, 1.0)
  _ = grid.add_rays(List.filled_by(8, eighth => miss(F64(eighth) * pi / 4.0, 9.0)))
  expect picture(grid) == ["...", "...", "..."]
  expect grid.frontier().size == 8 and not grid.is_frontier(at(0, 0))
}
