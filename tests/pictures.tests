// Helpers for the tests of routes.

import rangemap { Cell, Grid, Point, Ray }

pub fn at(x: Int, y: Int) -> Cell { Cell { x, y } }

// The middle of a cell of size 1.
pub fn middle(x: Int, y: Int) -> Point { Point { x: F64(x) + 0.5, y: F64(y) + 0.5 } }

// The cells of row y, from the first column to the last.
pub fn along(first: Int, last: Int, y: Int) -> List<Cell> {
  List.filled_by((last - first).abs() + 1, n => at(first + n * (last - first).sign(), y))
}

// A ray that reaches just one cell.
pub fn dot(grid: Grid, cell: Cell, is_hit: Bool) -> Ray {
  Ray { origin: grid.center_of(cell), angle: 0.0, length: 0.0, is_hit }
}

// Returns a grid of 21 by 21 cells that's free at each `.` and occupied at each `#`. The picture's
// bottom left is cell (0, 0).
pub fn pictured(rows: [Str], cell_size: F64 = 1.0) -> Grid {
  var grid = Grid.new(21, 21, cell_size), rays = List<Ray>()
  for n, row in rows {
    for x, mark in row.bytes {
      if mark is '.' | '#' { rays.push(dot(grid, at(x, rows.size - 1 - n), mark == '#')) }
    }
  }

  _ = grid.add_rays(rays)
  grid
}
