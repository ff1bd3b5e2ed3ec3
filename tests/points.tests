// Checks which cell a point is in, on and beside the edges between cells. Each cell size here has
// few enough bits that its edges are exact, so the right cell is known without dividing.

import math { pi }
import random
import rangemap { Cell, Change, Grid, Point, Ray }
import ./draws { cell_within }

// No ray needs room here, so a cell can be farther away than a Scale allows.
type PointScale = Int where 0 <= it <= 34

fn bottom_left(cell: Cell, cell_size: F64) -> Point {
  Point { x: F64(cell.x) * cell_size, y: F64(cell.y) * cell_size }
}

// Returns the next float down. Below 0 that would be too small to survive a division.
fn just_below(edge: F64) -> F64 {
  if edge == 0.0 { -1e-300 } else { edge.nextafter(-F64.infinity()) }
}

// Every call that takes a point has to put it in this cell.
fn expect_placed(point: Point, cell: Cell, cell_size: F64) {
  var grid = Grid.new(3, 3, cell_size)
  expect grid.cell_at(point) == cell
  expect grid.add_sweep(point, [Ray { origin: point, angle: 0.0, length: 0.0, is_hit: true }])
    == [Change { cell, before: :unknown, after: :occupied }]

  expect (grid.window().left, grid.window().bottom) == (cell.x - 1, cell.y - 1)
}

fn expect_cells_around_corner(cell: Cell, cell_size: F64) {
  Point { x, y } = bottom_left(cell, cell_size)
  expect_placed(Point { x, y }, cell, cell_size)
  expect_placed(Point { x: just_below(x), y }, Cell { ..cell, x: cell.x - 1 }, cell_size)
  expect_placed(Point { x, y: just_below(y) }, Cell { ..cell, y: cell.y - 1 }, cell_size)
}

test "a point on an edge is in the greater cell, for each whole cell size up to 200" {
  for size in 1..=200 {
    for n in -7..=7 { expect_cells_around_corner(Cell { x: n, y: -n }, F64(size)) }
  }
}

test "a point on an edge is in the greater cell, however small or far away that is" (
  seed: u32,
  far: PointScale,
) {
  var rng = random.new(seed)
  for _ in 0..20 {
    cell_size = F64(1 + rng.below(1 << 18)) / F64(1 << rng.below(40))
    cell = cell_within(far, edit rng)
    expect_cells_around_corner(cell, cell_size)
  }
}

test "a hit that ends on an edge marks the greater cell, from either side" {
  (quarter, dx, dy) = each((0.0, 1.0, 0.0), (1.0, 0.0, 1.0), (2.0, -1.0, 0.0), (-1.0, 0.0, -1.0))
  for whole in 1..=200 {
    // The ray is two cells long, and ends halfway along the left or bottom edge of cell (1, 1).
    size = F64(whole)
    end = if dy == 0.0 {
      Point { x: size, y: 1.5 * size }
    } else {
      Point { x: 1.5 * size, y: size }
    }

    origin = Point { x: end.x - 2.0 * size * dx, y: end.y - 2.0 * size * dy }
    ray = Ray { origin, angle: quarter * pi / 2.0, length: 2.0 * size, is_hit: true }

    var grid = Grid.new(9, 9, size)
    obstacles = grid.add_rays([ray]).filter(change => change.after == :occupied)
    expect obstacles.map(change => change.cell) == [Cell { x: 1, y: 1 }]
  }
}

test "an edge that floats can't hold is where the division puts it" {
  grid = Grid.new(1, 1, 0.1)
  expect grid.cell_at(Point { x: 0.3, y: 0.5 }) == Cell { x: 2, y: 5 }
  expect grid.cell_at(Point { x: 0.5, y: 0.3 }) == Cell { x: 5, y: 2 }
}
