// Rays along the axes, and whether a ray clears the mark that it made once the obstacle has gone.

import math { pi }
import random
import rangemap { Change, Grid, Point, Ray }
import ./draws { Scale, any_cell_size, number_within, one_of }
import ./helpers { at, degrees, hit, miss, zero }
import ./places { Place, Rectangle, centered }

// An angle as it is or once it has been through a 32-bit float.
fn either_width(angle: F64) -> F64 { each(angle, F64(F32(angle))) }

// The evidence in column 0, from row -1 down. All else has to be unknown.
fn expect_column(grid: Grid, amounts: [Int]) {
  for n, amount in amounts { expect grid.evidence(at(0, -1 - n)) == amount }
  expect grid.states().count(state => state != :unknown) == amounts.size
}

test "a ray straight down from a corner clears the cell that it hit" {
  var grid = Grid.new(21, 21, 1.0)
  ray = hit(either_width(degrees(each(270.0, -90.0))), 2.5, zero)
  _ = grid.add_rays([ray])
  expect_column(grid, [-8, -8, 17])

  for _ in 0..3 {
    _ = grid.add_rays([Ray { ..ray, length: 8.0, is_hit: false }])
  }

  expect_column(grid, [-32, -32, -7, -24, -24, -24, -24, -24])
}

test "a ray straight down from a corner clears the cell that it hit by light passes too" {
  var grid = Grid.new(21, 21, 1.0, margin: 2)
  near = hit(either_width(degrees(270.0)), 2.5, zero)
  _ = grid.add_rays([near])
  expect_column(grid, [-1, -1, 17])

  far = Ray { ..near, length: 4.5 }
  for _ in 0..17 { _ = grid.add_rays([far]) }
  expect grid.evidence(at(0, -3)) == 0 and grid.state(at(0, -3)) == :occupied
  expect grid.add_rays([far]) == [Change { cell: at(0, -3), before: :occupied, after: :free }]
  expect_column(grid, [-40, -40, -1, -18, 70])
}

test "a ray at any right angle keeps to the sensor's column or row, and leaves no obstacle" {
  var grid = Grid.new(401, 401, 0.05)
  (place, quarter) = (each(0.0, 1.0, 0.15, 0.3, 0.025), each(-4..=4))
  origin = Point { x: place, y: place }
  ray = hit(either_width(degrees(90.0 * F64(quarter))), 3.52, origin)
  var changes = grid.add_rays([ray])
  for _ in 0..3 {
    changes += grid.add_rays([Ray { ..ray, length: 8.0, is_hit: false }])
  }

  sensor = try grid.cell_at(origin)
  expect changes.size > 160
  for change in changes {
    expect grid.state(change.cell) == :free
    expect if quarter % 2 == 0 { change.cell.y == sensor.y } else { change.cell.x == sensor.x }
  }
}

fn sweep_from(edit grid: Grid, place: Place, y: F64) {
  sensor = Point { x: 0.0, y }
  _ = grid.add_sweep(sensor, place.scan(sensor, first: 0.0))
}

test "a scanner that's parked on a corner sees that a door has opened" {
  var grid = Grid.new(400, 400, 0.05, margin: 6)
  (open, goal) = (Place { floor: centered(0.32, 8.02) }, Point { x: 0.0, y: -4.0 })
  for y in [-4.0, -3.0, -2.0, -1.0] { sweep_from(edit grid, open, y) }
  expect grid.route(zero, goal, 0.2)?.cost == 400

  shut = Place { floor: Rectangle { ..open.floor, bottom: -3.52 } }
  for _ in 0..10 { sweep_from(edit grid, shut, 0.0) }
  expect grid.route(zero, goal, 0.2) is none

  for _ in 0..20 { sweep_from(edit grid, open, 0.0) }
  expect grid.route(zero, goal, 0.2)?.cost == 400
}

// Whether a hit leaves an obstacle that the same ray hasn't cleared after going past it 20 times.
fn stays(origin: Point, angle: F64, length: F64) -> Bool {
  var grid = Grid.new(21, 21, 1.0)
  _ = grid.add_rays([hit(angle, length, origin)])
  for _ in 0..20 { _ = grid.add_rays([miss(angle, 8.0, origin)]) }

  grid.states().has(:occupied)
}

test "a mark can stay if the ray only touches that cell, in the three ways that README.md gives" {
  expect stays(Point { x: 0.5, y: 0.5 }, degrees(135.0), 2.5 * 2.0.sqrt())
  expect stays(zero, -pi / 2.0 - 1e-5, 2.5)
  expect stays(zero, -pi / 2.0, 0.0)
}

// A number of cells that's whole, nearly whole, or anything.
fn awkward_number(scale: Scale, edit rng: random.Rng) -> F64 {
  offset = one_of([0.0, 0.0, 1e-9, 0.0001, 0.0003, 0.5, rng.float()], edit rng)
  F64(number_within(scale, edit rng)) + one_of([offset, -offset], edit rng)
}

// Returns a hit from anywhere, and a grid in which it has marked the middle cell.
fn any_hit(angle: F64, far: Scale, edit rng: random.Rng) -> (Ray, Grid) {
  size = any_cell_size(edit rng)
  origin = Point {
    x: awkward_number(far, edit rng) * size,
    y: awkward_number(far, edit rng) * size,
  }

  length = max(awkward_number(rng.below(far + 1), edit rng).abs(), 0.001) * size
  ray = hit(angle, length, origin)
  var grid = Grid.new(3, 3, size)
  _ = grid.add_sweep(ray.end(), [ray])
  expect grid.states()[4] == :occupied
  (ray, grid)
}

// Whether three sweeps of the same ray, which now goes well past its hit, leave no obstacle.
fn is_forgotten(ray: Ray, edit grid: Grid, edit rng: random.Rng) -> Bool {
  length =
    ray.length + one_of([1.0, 2.5, 1000.0, 1e9 * rng.float() + 1.0], edit rng) * grid.cell_size
  for _ in 0..3 { _ = grid.add_rays([Ray { ..ray, length, is_hit: false }]) }
  not grid.states().has(:occupied)
}

test "a ray along an axis clears its own mark, from anywhere and at any distance" (
  seed: u32,
  far: Scale,
) {
  var rng = random.new(seed)
  for quarter in -4..=4 {
    exact = degrees(90.0 * F64(quarter))
    near = exact + 0.999e-6 * (2.0 * rng.float() - 1.0)
    for angle in [exact, F64(F32(exact)), F64(F32(90 * quarter).to_radians()), near] {
      var (ray, grid) = any_hit(angle, far, edit rng)
      (start, end) = (try grid.cell_at(ray.origin), try grid.cell_at(ray.end()))
      expect if quarter % 2 == 0 { end.y == start.y } else { end.x == start.x }
      expect is_forgotten(ray, edit grid, edit rng)
    }
  }
}

test "a ray at any angle clears its own mark, if it hit 1/1,000 of a cell inside it" (
  seed: u32,
  far: Scale,
) {
  var rng = random.new(seed)
  for _ in 0..100 {
    slant = one_of([1.1e-6, 1e-5, 0.0002, 0.001, pi / 4.0, rng.float()], edit rng)
    angle = F64(rng.below(9) - 4) * pi / 2.0 + one_of([slant, -slant], edit rng)
    var (ray, grid) = any_hit(angle, far, edit rng)
    depths = [ray.end().x, ray.end().y].map(place => (place / grid.cell_size).floor_mod(1.0))
    if depths.all(depth => 0.001 <= depth <= 0.999) {
      expect is_forgotten(ray, edit grid, edit rng)
    }
  }
}
