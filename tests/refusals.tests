// Bad rays and sensor positions, which are refused, and bad settings, which panic.

import math { pi }
import rangemap { BadCenter, BadRay, Grid, Point, Problem, Ray, Weights }
import sim
import tasks
import ./helpers { hit, miss, picture }

test "a sweep with a bad ray is refused, and changes nothing" {
  cases: List<(Ray, Problem)> = [
    (hit(0.0, 1.0, Point { x: 0.0, y: F64.nan() }), :bad_origin),
    (hit(0.0, 1.0, Point { x: -4e10, y: 0.0 }), :bad_origin),
    (hit(F64.nan(), 1.0), :bad_angle),
    (hit(-1e16, 1.0), :bad_angle),
    (hit(0.0, -0.1), :bad_length),
    (hit(0.0, F64.nan()), :bad_length),
    (miss(0.0, F64.infinity()), :bad_length),
    (miss(0.0, 4e10), :too_long),
  ]

  var grid = Grid.new(3, 1, 1.0)
  for (ray, problem) in cases {
    expect grid.add_rays([hit(0.0, 1.0), ray]) fails BadRay { index: 1, problem }
    expect picture(grid) == ["???"]
  }
}

test "a refused sweep doesn't scroll the window" {
  var grid = Grid.new(3, 1, 1.0)
  _ = grid.add_rays([hit(0.0, 1.0)])
  expect grid.add_sweep(Point { x: 9.0, y: 9.0 }, [hit(0.0, -1.0)]) fails BadRay { index: 0, .. }
  expect grid.add_sweep(Point { x: F64.nan(), y: 0.0 }, [hit(pi, 1.0)]) fails BadCenter { .. }
  expect grid.add_sweep(Point { x: F64.nan(), y: 0.0 }, [hit(0.0, -1.0)]) fails BadRay { .. }
  expect grid.center_on(Point { x: 0.0, y: 4e10 }) fails BadCenter { .. }
  expect picture(grid) == ["?.#"]
  expect "{BadCenter { point: Point { x: F64.nan(), y: 1.5 } }}"
    == "(NaN, 1.5) isn't a point within 2^35 cells of (0, 0)"
}

test "a refusal says which ray was bad, and why" {
  expect "{BadRay { index: 0, problem: :bad_origin }}"
    == "ray 0 has an origin that isn't a point within 2^35 cells of (0, 0)"
  expect "{BadRay { index: 1, problem: :bad_angle }}"
    == "ray 1 has an angle that isn't a number within 2^53 of 0"
  expect "{BadRay { index: 2, problem: :too_long }}"
    == "ray 2 has an end that isn't within 2^35 cells of (0, 0)"
  expect "{BadRay { index: 7, problem: :bad_length }}"
    == "ray 7 has a length that's negative or isn't finite"
}

fn new_panics(width: Int, height: Int, cell_size: F64, pass: Int) -> Bool {
  tasks.isolated(() => { _ = Grid.new(width, height, cell_size, Weights { pass }) }) catch _ {
    return true
  }

  false
}

test "a size or a weight that's out of range panics" {
  sim.allow_panics(8)
  expect not new_panics(1, 1, 1.0, pass: 1) and not new_panics(1, 1, 1e-300, pass: 32_767)
  expect new_panics(0, 1, 1.0, pass: 1) and new_panics((1 << 24) + 1, 1, 1.0, pass: 1)
  expect new_panics(1, 1, 1.0, pass: 0) and new_panics(1, 1, 1.0, pass: 32_768)
  for size in [0.0, -1.0, F64.infinity(), F64.nan()] { expect new_panics(1, 1, size, pass: 1) }
}

fn margin_panics(margin: Int) -> Bool {
  tasks.isolated(() => { _ = Grid.new(1, 1, 1.0, margin: margin) }) catch _ { return true }
  false
}

test "a margin that's out of range panics" {
  sim.allow_panics(2)
  expect not margin_panics(0) and not margin_panics(1000)
  expect margin_panics(-1) and margin_panics(1001)
}
