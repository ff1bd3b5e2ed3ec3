// The cells, rays and grids that the tests share, and ways to read a grid back.

import rangemap { Cell, Grid, Point, Ray, State }

pub const zero = Point { x: 0.0, y: 0.0 }

// This is on the face of a wall in cell (3, 0), with cells of size 1.
pub const on_wall = Point { x: 3.0, y: 0.5 }

pub fn at(x: Int, y: Int) -> Cell { Cell { x, y } }

// The middle of a cell of size 1.
pub fn middle(x: Int, y: Int) -> Point { Point { x: F64(x) + 0.5, y: F64(y) + 0.5 } }

// The cells of row y, from the first column to the last.
pub fn along(first: Int, last: Int, y: Int) -> List<Cell> {
  List.filled_by((last - first).abs() + 1, n => at(first + n * (last - first).sign(), y))
}

pub fn degrees(angle: F64) -> F64 { angle.to_radians() }

pub fn hit(angle: F64, length: F64, origin: Point = middle(0, 0)) -> Ray {
  Ray { origin, angle, length, is_hit: true }
}

pub fn miss(angle: F64, length: F64, origin: Point = middle(0, 0)) -> Ray {
  Ray { origin, angle, length, is_hit: false }
}

// A hit from the middle of one cell of size 1 to the middle of another.
pub fn hit_between(from: (Int, Int), to: (Int, Int)) -> Ray {
  (run, rise) = (F64(to.0 - from.0), F64(to.1 - from.1))
  hit(rise.atan2(run), run.hypot(rise), middle(from.0, from.1))
}

// A ray that reaches just one cell.
pub fn dot(grid: Grid, cell: Cell, is_hit: Bool) -> Ray {
  Ray { origin: grid.center_of(cell), angle: 0.0, length: 0.0, is_hit }
}

// Returns a grid of 21 by 21 cells that's free at each `.` and occupied at each `#`. The picture's
// bottom left is cell (0, 0).
pub fn pictured(rows: [Str], cell_size: F64 = 1.0) -> Grid {
  var grid = Grid.new(21, 21, cell_size), rays = List<Ray>()
  for n, row in rows {
    for x, mark in row.bytes {
      if mark is '.' | '#' { rays.push(dot(grid, at(x, rows.size - 1 - n), mark == '#')) }
    }
  }

  _ = grid.add_rays(rays)
  grid
}

// Draws the window with its top row first.
pub fn picture(grid: Grid) -> List<Text> {
  view = grid.window()
  List.filled_by(view.height, row => {
    var line = ""
    for x in view.left..view.right() {
      line.add(match grid.state(at(x, view.top() - 1 - row)) {
        :unknown => "?"
        :free => "."
        :occupied => "#"
      })
    }

    line
  })
}

// Row by row, from the bottom left.
pub fn cells_in_view(grid: Grid) -> List<Cell> {
  view = grid.window()
  List.filled_by(
    view.width * view.height,
    n => at(view.left + n % view.width, view.bottom + n / view.width),
  )
}

pub fn cells_that_are(grid: Grid, state: State) -> Set<(Int, Int)> {
  cells = cells_in_view(grid).filter(cell => grid.state(cell) == state)
  Set.of(cells.map(cell => (cell.x, cell.y)))
}

// Every other cell has to be unknown.
pub fn expect_known(grid: Grid, free: [(Int, Int)], occupied: [(Int, Int)]) {
  expect cells_that_are(grid, :free) == Set.of(free)
  expect cells_that_are(grid, :occupied) == Set.of(occupied)
}

// The walls that a ray doesn't wear away. Each is hit once, so three passes are enough to clear it.
pub fn walls_left(walls: [Cell], ray: Ray) -> List<Cell> {
  var grid = Grid.new(9, 9, 1.0)
  _ = grid.add_rays(walls.map(wall => dot(grid, wall, is_hit: true)))
  for _ in 0..3 { _ = grid.add_rays([ray]) }
  walls.filter(wall => grid.state(wall) == :occupied)
}
