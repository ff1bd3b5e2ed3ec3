// What one sweep does to the cells that its rays reach.

import math { pi }
import rangemap { Change, Grid, Point, Weights }
import ./helpers { at, hit, middle, miss, picture }

test "rays clear their way, and only a hit marks an obstacle at its end" {
  var grid = Grid.new(7, 5, 1.0)
  _ = grid.add_rays([hit(0.0, 2.0), miss(pi, 2.0), hit(pi / 2.0, 1.0)])
  expect picture(grid) == [
    "???????",
    "???#???",
    "?....#?",
    "???????",
    "???????",
  ]
}

test "a cell is updated once, however many rays reach it" {
  var grid = Grid.new(7, 1, 1.0)
  _ = grid.add_rays(List.filled(50, hit(0.0, 2.0)))
  expect [0, 1, 2].map(x => grid.evidence(at(x, 0)) else 0) == [-8, -8, 17]
}

test "a hit wins over passing rays, in any order" {
  var rays = List.filled(4, miss(0.0, 3.0)), grid = Grid.new(7, 1, 1.0)
  rays.insert(each(0..5), hit(0.0, 2.0))
  _ = grid.add_rays(rays)
  expect grid.evidence(at(2, 0)) == 17
  expect picture(grid) == ["???..#."]
}

test "a ray of no length reaches only its own cell" {
  var grid = Grid.new(3, 1, 1.0)
  expect grid.add_rays([hit(1.0, 0.0)])
    == [Change { cell: at(0, 0), before: :unknown, after: :occupied }]
}

test "a hit outside the window marks no obstacle on its rim" {
  var grid = Grid.new(7, 1, 1.0)
  _ = grid.add_rays([hit(0.0, each(4.0, 3e10))])
  expect picture(grid) == ["???...."]
}

test "a ray can start outside the window" {
  var grid = Grid.new(7, 1, 1.0)
  _ = grid.add_rays([hit(0.0, 1e10, Point { x: 0.5 - 1e10, y: 0.5 })])
  expect picture(grid) == ["...#???"]
}

test "a grid uses its own cell size and weights" {
  var grid = Grid.new(9, 9, 0.25, Weights { hit: 3, pass: 1, occupied_limit: 4, free_limit: 2 })
  for _ in 0..3 { _ = grid.add_rays([hit(pi, 1.1)]) }
  expect grid.evidence(at(-3, 2)) == 4 and grid.evidence(at(-2, 2)) == -2
  expect grid.cell_at(Point { x: -0.6, y: 0.5 }) == at(-3, 2)
  expect grid.center_of(at(-3, 2)) == Point { x: -0.625, y: 0.625 }
}

test "a grid reports evidence up to the largest weights" {
  weights = Weights { hit: 20_000, pass: 30_000, occupied_limit: 32_767, free_limit: 32_767 }
  var grid = Grid.new(3, 1, 1.0, weights)
  for (free, occupied) in [(-30_000, 20_000), (-32_767, 32_767)] {
    _ = grid.add_sweep(middle(0, 0), [hit(0.0, 1.0)])
    expect grid.evidence(at(0, 0)) == free and grid.evidence(at(1, 0)) == occupied
  }
}
