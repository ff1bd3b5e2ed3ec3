// A ray leaves alone the cells that it only touches at a corner. The rays are given as users give
// them, by an angle and a length that can't be exact.

import math { pi }
import random
import rangemap { Cell, Grid, Point, Ray }
import ./draws { Run, Scale, any_cell_size, cell_within, number_within }
import ./helpers { at, degrees, expect_known, hit, miss }

test "a hit up and to the left leaves the cells beside its diagonal alone" {
  var grid = Grid.new(9, 9, 1.0)
  _ = grid.add_rays([hit(degrees(135.0), 3.0 * 2.0.sqrt())])
  expect_known(grid, free: [(0, 0), (-1, 1), (-2, 2)], occupied: [(-3, 3)])
}

test "a hit down and to the left leaves the cells beside its diagonal alone" {
  var grid = Grid.new(9, 9, 1.0)
  _ = grid.add_rays([hit(degrees(225.0), 2.0 * 2.0.sqrt())])
  expect_known(grid, free: [(0, 0), (-1, -1)], occupied: [(-2, -2)])
}

test "a sweep along the four diagonals clears only those" {
  var grid = Grid.new(9, 9, 1.0), free: List<(Int, Int)> = [(0, 0)]
  _ = grid.add_rays([45.0, 135.0, 225.0, 315.0].map(angle => miss(degrees(angle), 4.0)))
  for k in 1..=3 { free.extend([(k, k), (-k, k), (-k, -k), (k, -k)]) }
  expect_known(grid, free, occupied: [])
  expect free.all(((x, y)) => grid.evidence(at(x, y)) == -8)
}

test "a ray to another cell's middle can pass through a corner" {
  var grid = Grid.new(9, 9, 1.0)
  _ = grid.add_rays([hit((-3.0).atan2(1.0), 10.0.sqrt())])
  expect_known(grid, free: [(0, 0), (0, -1), (1, -2)], occupied: [(1, -3)])
}

test "a diagonal passes through the corners of small cells" {
  var grid = Grid.new(9, 9, 0.05)
  sensor = Point { x: 0.525, y: 0.525 }
  _ = grid.add_sweep(sensor, [hit(degrees(315.0), 0.2, sensor)])
  expect_known(grid, free: [(10, 10), (11, 9), (12, 8)], occupied: [(13, 7)])
}

test "a wall beside a diagonal isn't worn away" {
  var grid = Grid.new(9, 9, 1.0)
  _ = grid.add_rays([hit(degrees(90.0), 1.0)])
  for _ in 0..10 { _ = grid.add_rays([miss(degrees(135.0), 4.0)]) }
  free = [(0, 0), (-1, 1), (-2, 2), (-3, 3)]
  expect_known(grid, free, occupied: [(0, 1)])
  expect grid.evidence(at(0, 1)) == 17
  expect free.all(((x, y)) => grid.evidence(at(x, y)) == -40)
}

test "a ray that's a degree off a diagonal reaches the cells whose corners it cuts" {
  var grid = Grid.new(9, 9, 1.0)
  _ = grid.add_rays([hit(degrees(134.0), 4.0)])
  free = [(0, 0), (0, 1), (-1, 1), (-1, 2), (-2, 2), (-2, 3)]
  expect_known(grid, free, occupied: [(-3, 3)])
}

// The rest are generated, and work out the right cells from where each ray was aimed.

// A ray that's aimed within a millionth of a radian of an axis goes along it.
fn straightened(run: Int, rise: Int) -> (Int, Int) {
  if 1_000_000 * rise.abs() <= run.abs() { return (run, 0) }
  if 1_000_000 * run.abs() <= rise.abs() { (0, rise) } else { (run, rise) }
}

// Sends a ray from one cell's middle, `times` as far as the middle that's `dx` and `dy` cells away.
// Then checks each cell in the grid's view.
fn expect_aimed_ray(edit grid: Grid, start: Cell, dx: Int, dy: Int, times: F64, is_hit: Bool) {
  ray = Ray {
    origin: grid.center_of(start),
    angle: F64(dy).atan2(F64(dx)),
    length: times * F64(dx).hypot(F64(dy)) * grid.cell_size,
    is_hit,
  }

  (run, rise) = straightened(dx, dy)
  _ = grid.add_rays([ray])
  end = grid.cell_at(ray.end()) else panic("the ray leaves the world")

  // That has to be the cell that it was aimed at, or either cell if it was aimed at an edge.
  expect (F64(end.x - start.x) - times * F64(run)).abs() <= 0.5001
  expect (F64(end.y - start.y) - times * F64(rise)).abs() <= 0.5001

  // This is how far the ray gets into both the column and the row that it ends in.
  end_depth = 0.5 + min(
    times * F64(run.abs()) - F64((end.x - start.x).abs()),
    times * F64(rise.abs()) - F64((end.y - start.y).abs()),
  )

  view = grid.window()
  for y in view.bottom..view.top() {
    for x in view.left..view.right() {
      cell = Cell { x, y }
      is_between = min(start.x, end.x) <= x <= max(start.x, end.x)
        and min(start.y, end.y) <= y <= max(start.y, end.y)

      // The line gets `depth / side` of a cell inside this one, so 0 is for a touch at a corner.
      side = 2 * (run.abs() + rise.abs())
      depth = side / 2 - 2 * (i128(x - start.x) * rise - i128(y - start.y) * run).abs()
      if cell == end {
        if is_hit {
          expect grid.state(cell) == :occupied
        } else if end_depth <= 0.0001 {
          expect grid.state(cell) == :unknown
        } else if end_depth >= 1.0 / 4096.0 {
          expect grid.state(cell) == :free
        }
      } else if depth <= 0 or not is_between {
        expect grid.state(cell) == :unknown
      } else if depth * 1000 >= side {
        expect grid.state(cell) == :free
      }
    }
  }
}

test "a ray from a middle reaches the cells that it enters, and none that it only touches" (
  seed: u32,
  far: Scale,
  run: Run,
  rise: Run,
  is_hit: Bool,
) {
  if run == 0 and rise == 0 { return }
  var rng = random.new(seed)
  start = cell_within(far, edit rng)

  // It ends in the middle that it's aimed at, on an edge or a corner, or just anywhere.
  for times in [1.0, 0.5, 1.5, 3.0 * rng.float()] {
    var grid = Grid.new(33, 33, any_cell_size(edit rng))
    _ = grid.center_on(grid.center_of(start))
    expect_aimed_ray(edit grid, start, run, rise, times, is_hit)
  }
}

test "a ray between two middles leaves the cells that it touches alone, however long or flat" (
  seed: u32,
  far: Scale,
) {
  var rng = random.new(seed)
  for _ in 0..20 {
    // With an odd run and rise, there's a corner halfway. The window is put there.
    start = cell_within(far, edit rng)
    x = number_within(rng.below(34), edit rng)
    y = number_within(rng.below(34), edit rng)
    var grid = Grid.new(9, 9, any_cell_size(edit rng))
    _ = grid.center_on(grid.center_of(Cell { x: start.x + x, y: start.y + y }))
    expect_aimed_ray(edit grid, start, 2 * x + 1, 2 * y + 1, 1.0, is_hit: true)
  }
}

test "a flat ray of up to 2,000 cells leaves the cells that it touches alone, wherever it ends" (
  seed: u32,
  far: Scale,
) {
  var rng = random.new(seed)
  for _ in 0..20 {
    // It moves one cell sideways in `long`, and so meets a corner halfway.
    start = cell_within(far, edit rng)
    long = (3999 - 2 * rng.below(1 << rng.below(11))) * (2 * rng.below(2) - 1)
    short = 2 * rng.below(2) - 1
    (run, rise) = if rng.below(2) == 0 { (long, short) } else { (short, long) }
    var grid = Grid.new(9, 9, any_cell_size(edit rng))
    _ = grid.center_on(grid.center_of(Cell { x: start.x + run / 2, y: start.y + rise / 2 }))
    times = 0.5 + (2000.0 / F64(long.abs()) - 0.5) * rng.float().powi(4)
    expect_aimed_ray(edit grid, start, run, rise, times, is_hit: false)
  }
}

test "a ray from anywhere goes through a corner that it's aimed at, and cuts one that it's beside" (
  seed: u32,
  far: Scale,
) {
  var rng = random.new(seed)
  for offset in [0.0, 0.0001, -0.0001, 0.001, -0.001] {
    var grid = Grid.new(2, 2, any_cell_size(edit rng))
    corner = cell_within(far, edit rng)
    _ = grid.center_on(grid.center_of(corner))

    // The ray passes `offset` cells to the left of the corner in the window's middle.
    quarter = rng.below(4)
    angle = (F64(quarter) + 0.01 + 0.98 * rng.float()) * pi / 2.0
    before = 0.5 + 20.0 * rng.float()
    origin = Point {
      x: (F64(corner.x) - before * angle.cos() - offset * angle.sin()) * grid.cell_size,
      y: (F64(corner.y) - before * angle.sin() + offset * angle.cos()) * grid.cell_size,
    }

    length = (before + 0.5 + 20.0 * rng.float()) * grid.cell_size
    _ = grid.add_rays([Ray { origin, angle, length, is_hit: false }])

    // These are the cells ahead of the corner, to its left, behind it and to its right.
    is_free = List.filled_by(4, turns => {
      (x, y) = [(0, 0), (-1, 0), (-1, -1), (0, -1)][(quarter + turns) % 4]
      grid.state(Cell { x: corner.x + x, y: corner.y + y }) == :free
    })

    expect is_free == [true, offset >= 0.001, true, offset <= -0.001]
  }
}
