// Rays pass lightly through the cells near their hits.

import rangemap { Change, Grid, Margin, Ray, Weights }
import ./helpers { at, hit_between, middle }

fn new_grid(margin: Margin = 2, weights: Weights = Weights {}) -> Grid {
  Grid.new(21, 21, 1.0, weights, margin)
}

fn eastward() -> Ray { hit_between((0, 0), (6, 0)) }

fn sweep_eastward(edit grid: Grid, count: Size = 1) {
  for _ in 0..count { _ = grid.add_rays([eastward()]) }
}

// The cells of row 0, from the first column to the last.
fn row(first: Int, last: Int) -> List<(Int, Int)> {
  List.filled_by(last - first + 1, n => (first + n, 0))
}

// These cells have to have -8, -1 and 17, and every other has to be unknown.
fn expect_marks(grid: Grid, full: [(Int, Int)], light: [(Int, Int)], hits: [(Int, Int)]) {
  view = grid.window()
  for y in view.bottom..view.top() {
    for x in view.left..view.right() {
      amount = grid.evidence(at(x, y))
      expect (amount == -8) == full.has((x, y))
      expect (amount == -1) == light.has((x, y))
      expect (amount == 17) == hits.has((x, y))
    }
  }

  expect grid.states().count(state => state != :unknown) == full.size + light.size + hits.size
}

test "a ray passes lightly through the cells within the margin of its hit" {
  var grid = new_grid()
  sweep_eastward(edit grid)
  expect_marks(grid, full: row(0, 3), light: row(4, 5), hits: [(6, 0)])
}

test "no pass is light with a margin of 0, which is the default" {
  var grid = each(new_grid(margin: 0), Grid.new(21, 21, 1.0))
  sweep_eastward(edit grid)
  expect_marks(grid, full: row(0, 5), light: [], hits: [(6, 0)])
}

test "the largest margin makes all of a short ray light" {
  var grid = new_grid(margin: 1000)
  sweep_eastward(edit grid)
  expect_marks(grid, full: [], light: row(0, 5), hits: [(6, 0)])
}

test "a ray that hit nothing passes through all of its cells in full" {
  var grid = new_grid()
  _ = grid.add_rays([Ray { ..eastward(), is_hit: false }])
  expect_marks(grid, full: row(0, 6), light: [], hits: [])
}

test "the margin reaches to the corners of a square" {
  var grid = new_grid()
  _ = grid.add_rays([hit_between((0, 0), (-5, -5))])
  expect_marks(grid, full: [(0, 0), (-1, -1), (-2, -2)], light: [(-3, -3), (-4, -4)], hits: [
    (-5, -5),
  ])
}

test "a cell's column and its row both have to be within the margin" {
  var grid = new_grid()
  _ = grid.add_rays([hit_between((0, 0), (1, 6))])
  full = [(0, 0), (0, 1), (0, 2), (0, 3), (1, 3)]
  expect_marks(grid, full, light: [(1, 4), (1, 5)], hits: [(1, 6)])
}

test "an obstacle near a hit is forgotten, but more slowly" {
  cases: List<(Margin, Size, Int, Int)> = [(2, 17, 0, -1), (0, 2, 1, -7)]
  for (margin, count, worn, freed) in cases {
    var grid = new_grid(margin)
    _ = grid.add_rays([hit_between((4, 0), (4, 0))])
    sweep_eastward(edit grid, count)
    expect grid.evidence(at(4, 0)) == worn and grid.state(at(4, 0)) == :occupied
    expect grid.add_rays([eastward()])
      == [Change { cell: at(4, 0), before: :occupied, after: :free }]
    expect grid.evidence(at(4, 0)) == freed
  }
}

test "a full pass wins over a light one, and each ray goes by its own hit" {
  var grid = new_grid()
  northward = hit_between((4, -3), (4, 5))
  _ = grid.add_rays(each([eastward(), northward], [northward, eastward()]))
  full = row(0, 4) + [(4, -3), (4, -2), (4, -1), (4, 1), (4, 2)]
  expect_marks(grid, full, light: [(5, 0), (4, 3), (4, 4)], hits: [(6, 0), (4, 5)])
}

test "a hit that's out of view still has its margin" {
  var grid = new_grid()
  _ = grid.add_rays([hit_between((7, 0), (11, 0))])
  expect_marks(grid, full: row(7, 8), light: row(9, 10), hits: [])
}

test "a sweep that scrolls uses the margin too" {
  var grid = new_grid()
  _ = grid.add_sweep(middle(7, 0), [hit_between((7, 0), (11, 0))])
  expect_marks(grid, full: row(7, 8), light: row(9, 10), hits: [(11, 0)])
}

test "a light pass goes by the grid's weights, and stops at its limit" {
  var grid = new_grid(weights: Weights { pass: 24 })
  sweep_eastward(edit grid)
  expect grid.evidence(at(3, 0)) == -24 and grid.evidence(at(4, 0)) == -3
  sweep_eastward(edit grid, 12)
  expect grid.evidence(at(4, 0)) == -39
  sweep_eastward(edit grid)
  expect grid.evidence(at(4, 0)) == -40
}

test "a light pass still clears cells if a full one weighs less than 8" {
  var grid = new_grid(weights: Weights { pass: each(1..8) })
  _ = grid.add_rays([hit_between((4, 0), (4, 0))])
  sweep_eastward(edit grid)
  expect grid.evidence(at(5, 0)) == -1 and grid.evidence(at(4, 0)) == 16
  sweep_eastward(edit grid, 17)
  expect grid.state(at(4, 0)) == :free
}

test "a margin can reach past the edge of the world" {
  var grid = new_grid(margin: 1000)
  (near, last) = each(((1 << 35) - 2, (1 << 35) - 1), (1 - (1 << 35), -(1 << 35)))
  _ = grid.add_sweep(middle(near, last), [hit_between((near, last), (last, last))])
  expect_marks(grid, full: [], light: [(near, last)], hits: [(last, last)])
}
