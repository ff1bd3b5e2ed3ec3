import math { pi }
import sim
import tasks
import ./tests/helpers { at, hit, hit_between, middle, miss, picture }

test "rays clear their way, and only a hit marks an obstacle at its end" {
  var grid = Grid.new(7, 5, 1.0)
  _ = grid.add_rays([hit(0.0, 2.0), miss(pi, 2.0), hit(pi / 2.0, 1.0)])
  expect picture(grid) == [
    "???????",
    "???#???",
    "?....#?",
    "???????",
    "???????",
  ]
}

test "a cell is updated once, however many rays reach it" {
  var grid = Grid.new(7, 1, 1.0)
  _ = grid.add_rays(List.filled(50, hit(0.0, 2.0)))
  expect [0, 1, 2].map(x => grid.evidence(at(x, 0)) else 0) == [-8, -8, 17]
}

test "a hit wins over passing rays, in any order" {
  var rays = List.filled(4, miss(0.0, 3.0)), grid = Grid.new(7, 1, 1.0)
  rays.insert(each(0..5), hit(0.0, 2.0))
  _ = grid.add_rays(rays)
  expect grid.evidence(at(2, 0)) == 17
  expect picture(grid) == ["???..#."]
}

test "a ray of no length reaches only its own cell" {
  var grid = Grid.new(3, 1, 1.0)
  expect grid.add_rays([hit(1.0, 0.0)])
    == [Change { cell: at(0, 0), before: :unknown, after: :occupied }]
}

test "a hit outside the window marks no obstacle on its rim" {
  var grid = Grid.new(7, 1, 1.0)
  _ = grid.add_rays([hit(0.0, each(4.0, 3e10))])
  expect picture(grid) == ["???...."]
}

test "a ray can start outside the window" {
  var grid = Grid.new(7, 1, 1.0)
  _ = grid.add_rays([hit(0.0, 1e10, Point { x: 0.5 - 1e10, y: 0.5 })])
  expect picture(grid) == ["...#???"]
}

test "an obstacle that has moved is forgotten, however long it stood there" {
  var grid = Grid.new(7, 1, 1.0)
  for _ in 0..500 { _ = grid.add_rays([hit(0.0, 2.0), miss(0.0, 3.0)]) }
  for _ in 0..8 { expect grid.add_rays([miss(0.0, 3.0)]).is_empty() }
  expect grid.add_rays([miss(0.0, 3.0)])
    == [Change { cell: at(2, 0), before: :occupied, after: :free }]
}

// A sweep of one ray, from the middle of a cell to the middle of cell (0, 0).
fn look_from(edit grid: Grid, x: Int, y: Int, is_hit: Bool) {
  _ = grid.add_sweep(middle(x, y), [Ray { ..hit_between((x, y), (0, 0)), is_hit }])
}

test "a sensor that circles an obstacle forgets it on the ninth sweep that finds it gone" {
  var grid = Grid.new(7, 7, 1.0)
  circle = [(3, 0), (2, 2), (0, 3), (-2, 2), (-3, 0), (-2, -2), (0, -3), (2, -2)]
  for (x, y) in circle { look_from(edit grid, x, y, is_hit: true) }
  for done, (x, y) in circle {
    look_from(edit grid, x, y, is_hit: false)

    // A sweep that sees nothing doesn't count, and nor does one that's refused.
    _ = grid.add_sweep(middle(0, 0), [])
    refused = [miss(0.0, 1.0), miss(0.0, -1.0)]
    expect grid.add_sweep(middle(0, 0), refused) fails BadRay { index: 1, .. }
    expect grid.evidence(at(0, 0)) == 62 - 8 * done
  }

  expect grid.state(at(0, 0)) == :occupied
  look_from(edit grid, 3, 0, is_hit: false)
  expect grid.state(at(0, 0)) == :free
}

test "an obstacle that has left the view doesn't come back with the sensor" {
  var grid = Grid.new(7, 7, 1.0)
  for _ in 0..9 { look_from(edit grid, 3, 0, is_hit: true) }
  look_from(edit grid, each(4, 10, 1_000_000), 0, is_hit: true)
  expect grid.state(at(0, 0)) == :unknown
  look_from(edit grid, 3, 0, is_hit: false)
  expect grid.evidence(at(0, 0)) == -8
}

test "a grid uses its own cell size and weights" {
  var grid = Grid.new(9, 9, 0.25, Weights { hit: 3, pass: 1, occupied_limit: 4, free_limit: 2 })
  for _ in 0..3 { _ = grid.add_rays([hit(pi, 1.1)]) }
  expect grid.evidence(at(-3, 2)) == 4 and grid.evidence(at(-2, 2)) == -2
  expect grid.cell_at(Point { x: -0.6, y: 0.5 }) == at(-3, 2)
  expect grid.center_of(at(-3, 2)) == Point { x: -0.625, y: 0.625 }
}

test "a grid reports evidence up to the largest weights" {
  weights = Weights { hit: 20_000, pass: 30_000, occupied_limit: 32_767, free_limit: 32_767 }
  var grid = Grid.new(3, 1, 1.0, weights)
  for (free, occupied) in [(-30_000, 20_000), (-32_767, 32_767)] {
    _ = grid.add_sweep(middle(0, 0), [hit(0.0, 1.0)])
    expect grid.evidence(at(0, 0)) == free and grid.evidence(at(1, 0)) == occupied
  }
}

fn new_panics(width: Int, height: Int, cell_size: F64, pass: Int) -> Bool {
  tasks.isolated(() => { _ = Grid.new(width, height, cell_size, Weights { pass }) }) catch _ {
    return true
  }

  false
}

test "a size or a weight that's out of range panics" {
  sim.allow_panics(8)
  expect not new_panics(1, 1, 1.0, pass: 1) and not new_panics(1, 1, 1e-300, pass: 32_767)
  expect new_panics(0, 1, 1.0, pass: 1) and new_panics((1 << 24) + 1, 1, 1.0, pass: 1)
  expect new_panics(1, 1, 1.0, pass: 0) and new_panics(1, 1, 1.0, pass: 32_768)
  for size in [0.0, -1.0, F64.infinity(), F64.nan()] { expect new_panics(1, 1, size, pass: 1) }
}

fn margin_panics(margin: Int) -> Bool {
  tasks.isolated(() => { _ = Grid.new(1, 1, 1.0, margin: margin) }) catch _ { return true }
  false
}

test "a margin that's out of range panics" {
  sim.allow_panics(2)
  expect not margin_panics(0) and not margin_panics(1000)
  expect margin_panics(-1) and margin_panics(1001)
}

test "any cell can be asked about" (cell: Cell) {
  grid = Grid.new(3, 3, 1.0)
  expect grid.state(cell) == :unknown and grid.evidence(cell) is none
  expect not grid.is_frontier(cell)
}

test "a sweep with a bad ray is refused, and changes nothing" {
  cases: List<(Ray, Problem)> = [
    (hit(0.0, 1.0, Point { x: 0.0, y: F64.nan() }), :bad_origin),
    (hit(0.0, 1.0, Point { x: -4e10, y: 0.0 }), :bad_origin),
    (hit(F64.nan(), 1.0), :bad_angle),
    (hit(-1e16, 1.0), :bad_angle),
    (hit(0.0, -0.1), :bad_length),
    (hit(0.0, F64.nan()), :bad_length),
    (miss(0.0, F64.infinity()), :bad_length),
    (miss(0.0, 4e10), :too_long),
  ]

  var grid = Grid.new(3, 1, 1.0)
  for (ray, problem) in cases {
    expect grid.add_rays([hit(0.0, 1.0), ray]) fails BadRay { index: 1, problem }
    expect picture(grid) == ["???"]
  }
}

test "a refusal says which ray was bad, and why" {
  expect "{BadRay { index: 0, problem: :bad_origin }}"
    == "ray 0 has an origin that isn't a point within 2^35 cells of (0, 0)"
  expect "{BadRay { index: 1, problem: :bad_angle }}"
    == "ray 1 has an angle that isn't a number within 2^53 of 0"
  expect "{BadRay { index: 2, problem: :too_long }}"
    == "ray 2 has an end that isn't within 2^35 cells of (0, 0)"
  expect "{BadRay { index: 7, problem: :bad_length }}"
    == "ray 7 has a length that's negative or isn't finite"
}

test "the window follows the sensor, and keeps what's still in view" {
  var grid = Grid.new(5, 3, 1.0)
  _ = grid.add_sweep(middle(0, 0), [hit(0.0, 2.0), hit(pi, 2.0)])
  expect picture(grid) == ["?????", "#...#", "?????"]

  sensor = Point { x: 1.5, y: 1.5 }
  expect grid.add_sweep(sensor, [hit(0.0, 1.0, sensor)]) == [
    Change { cell: at(-2, 0), before: :occupied, after: :unknown },
    Change { cell: at(1, 1), before: :unknown, after: :free },
    Change { cell: at(2, 1), before: :unknown, after: :occupied },
  ]

  expect grid.window() == Window { left: -1, bottom: 0, width: 5, height: 3 }
  expect picture(grid) == ["?????", "??.#?", "...#?"]
}

test "a sensor that wobbles across an edge loses the outermost column" {
  var grid = Grid.new(4, 2, 1.0)
  _ = grid.add_sweep(middle(0, 0), [hit(0.0, 1.0), hit(pi, 2.0)])
  expect grid.add_sweep(Point { x: 1.0, y: 0.5 }, [])
    == [Change { cell: at(-2, 0), before: :occupied, after: :unknown }]
  expect grid.add_sweep(Point { x: 0.99, y: 0.5 }, []).is_empty()

  expect grid.window() == Window { left: -2, bottom: -1, width: 4, height: 2 }
  expect picture(grid) == ["?..#", "????"]
  expect [-1, 0, 1].map(x => grid.evidence(at(x, 0)) else 0) == [-8, -8, 17]
}

test "a sweep scrolls first, so a hit on a cell that has just left the view marks nothing" {
  var grid = Grid.new(5, 1, 1.0)
  _ = grid.add_sweep(middle(0, 0), [hit(pi, 2.0)])
  sensor = Point { x: 1.5, y: 0.5 }
  expect grid.add_sweep(sensor, [hit(pi, 3.0, sensor)]) == [
    Change { cell: at(-2, 0), before: :occupied, after: :unknown },
    Change { cell: at(1, 0), before: :unknown, after: :free },
  ]

  expect picture(grid) == ["...??"]
  expect [-1, 0, 1].map(x => grid.evidence(at(x, 0)) else 0) == [-16, -16, -8]
}

test "a refused sweep doesn't scroll the window" {
  var grid = Grid.new(3, 1, 1.0)
  _ = grid.add_rays([hit(0.0, 1.0)])
  expect grid.add_sweep(Point { x: 9.0, y: 9.0 }, [hit(0.0, -1.0)]) fails BadRay { index: 0, .. }
  expect grid.add_sweep(Point { x: F64.nan(), y: 0.0 }, [hit(pi, 1.0)]) fails BadCenter { .. }
  expect grid.add_sweep(Point { x: F64.nan(), y: 0.0 }, [hit(0.0, -1.0)]) fails BadRay { .. }
  expect grid.center_on(Point { x: 0.0, y: 4e10 }) fails BadCenter { .. }
  expect picture(grid) == ["?.#"]
  expect "{BadCenter { point: Point { x: F64.nan(), y: 1.5 } }}"
    == "(NaN, 1.5) isn't a point within 2^35 cells of (0, 0)"
}

test "the window can go to the corners of the world" {
  var grid = Grid.new(3, 3, 1.0)
  last = F64(1 << 35) - 0.5
  for sensor in [Point { x: last, y: -last }, Point { x: -last, y: last }] {
    _ = grid.add_sweep(sensor, [hit(0.0, 0.1, sensor)])
    expect picture(grid) == ["???", "?#?", "???"]
  }
}

test "states are listed row by row from the bottom left" {
  var grid = Grid.new(2, 2, 1.0)
  _ = grid.add_rays([hit(-pi / 2.0, 1.0)])
  expect grid.states() == [State.unknown, :occupied, :unknown, :free]
}

test "a closed room has no frontier until a door opens" {
  var grid = Grid.new(7, 7, 1.0)
  var walls = List.filled_by(4, side => hit(F64(side) * pi / 2.0, 1.0))
  _ = grid.add_rays(walls)
  expect grid.frontier().is_empty()  // The unknown corners can't be reached.

  walls[0] = miss(0.0, 2.0)
  for _ in 0..3 { _ = grid.add_rays(walls) }
  expect grid.frontier() == [at(1, 0), at(2, 0)]
}

test "free space that runs up to the window's rim is a frontier" {
  var grid = Grid.new(3, 3, 1.0)
  _ = grid.add_rays(List.filled_by(8, eighth => miss(F64(eighth) * pi / 4.0, 9.0)))
  expect picture(grid) == ["...", "...", "..."]
  expect grid.frontier().size == 8 and not grid.is_frontier(at(0, 0))
}
