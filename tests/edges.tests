// Rays that run along an edge between cells: what counts as that, and which side they clear.

import math { pi }
import rangemap { Cell, Grid, Point }
import ./helpers { cells_that_are, miss, on_wall, walls_left, zero }

test "a ray along an edge clears the side that its start is in" {
  (left, right) = (Cell { x: -1, y: -3 }, Cell { x: 0, y: -3 })
  expect walls_left([left, right], miss(-pi / 2.0, 3.7, zero)) == [left]
  expect walls_left([left, right], miss(3.0 * pi / 2.0, 3.7, zero)) == [left]

  beside = miss(each(-pi / 2.0, 3.0 * pi / 2.0), 3.7, Point { x: -1e-9, y: 0.0 })
  expect walls_left([left, right], beside) == [right]
}

test "a ray that starts on a face runs along it if its slope is within 1/4096, and not otherwise" {
  wall = Cell { x: 3, y: 0 }
  length = each(0.001, 0.3, 4.0)
  expect walls_left([wall], miss(pi / 2.0 + 1.0 / 4100.0, length, on_wall)).is_empty()
  expect walls_left([wall], miss(pi / 2.0 + 1.0 / 4090.0, length, on_wall)) == [wall]
}

test "a ray has to be 1/4096 of a cell long to run along an edge" {
  wall = Cell { x: 3, y: 0 }
  expect walls_left([wall], miss(pi / 2.0, 1.0 / 4090.0, on_wall)).is_empty()
  expect walls_left([wall], miss(pi / 2.0, 1.0 / 4100.0, on_wall)) == [wall]
}

test "a ray that stays within a rounding of an edge can clear a cell that it never enters" {
  // It's below y = 0 from x = 0.5001 on, but its rounded ends are as far above as below.
  (below, above) = (Cell { x: 1, y: -1 }, Cell { x: 1, y: 0 })
  expect walls_left([below, above], miss(-1e-5, 6.0, Point { x: 0.5, y: 1e-9 })) == [below]
}

test "a ray along an edge leaves no gap" {
  var grid = Grid.new(9, 9, 1.0)
  quarter = each(-4..=4)
  _ = grid.add_rays([miss(F64(quarter) * pi / 2.0, 3.7, zero)])
  steps = Set.of(cells_that_are(grid, :free).map(((x, y)) => if quarter % 2 == 0 { x } else { y }))
  expect steps
    == if quarter.floor_mod(4) < 2 { Set.of([0, 1, 2, 3]) } else { Set.of([-1, -2, -3, -4]) }
}
