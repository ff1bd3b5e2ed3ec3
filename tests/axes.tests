// Rays along the axes, and whether a ray clears the mark that it made once the obstacle has gone.

import rangemap { Grid, Point, Ray }
import ./pictures { at }
import ./places { Place, Rectangle, centered }

const zero = Point { x: 0.0, y: 0.0 }

// An angle in radians, as it is or once it has been through a 32-bit float.
fn either_width(degrees: F64) -> F64 {
  angle = degrees.to_radians()
  each(angle, F64(F32(angle)))
}

// The evidence in column 0, from row -1 down. All else has to be unknown.
fn expect_column(grid: Grid, amounts: [Int]) {
  for n, amount in amounts { expect grid.evidence(at(0, -1 - n)) == amount }
  expect grid.states().count(state => state != :unknown) == amounts.size
}

test "a ray straight down from a corner clears the cell that it hit" {
  var grid = Grid.new(21, 21, 1.0)
  hit = Ray { origin: zero, angle: either_width(each(270.0, -90.0)), length: 2.5, is_hit: true }
  _ = grid.add_rays([hit])
  expect_column(grid, [-8, -8, 17])

  for _ in 0..3 {
    _ = grid.add_rays([Ray { ..hit, length: 8.0, is_hit: false }])
  }

  expect_column(grid, [-32, -32, -7, -24, -24, -24, -24, -24])
}

test "a ray at any right angle keeps to the sensor's column or row, and leaves no obstacle" {
  var grid = Grid.new(401, 401, 0.05)
  (place, quarter) = (each(0.0, 1.0, 0.15, 0.3, 0.025), each(-4..=4))
  origin = Point { x: place, y: place }
  hit = Ray { origin, angle: either_width(90.0 * F64(quarter)), length: 3.52, is_hit: true }
  var changes = grid.add_rays([hit])
  for _ in 0..3 {
    changes += grid.add_rays([Ray { ..hit, length: 8.0, is_hit: false }])
  }

  sensor = try grid.cell_at(origin)
  expect changes.size > 160
  for change in changes {
    expect grid.state(change.cell) == :free
    expect if quarter % 2 == 0 { change.cell.y == sensor.y } else { change.cell.x == sensor.x }
  }
}

fn sweep_from(edit grid: Grid, place: Place, y: F64) {
  sensor = Point { x: 0.0, y }
  _ = grid.add_sweep(sensor, place.scan(sensor, first: 0.0))
}

test "a scanner that's parked on a corner sees that a door has opened" {
  var grid = Grid.new(400, 400, 0.05, margin: 6)
  (open, goal) = (Place { floor: centered(0.32, 8.02) }, Point { x: 0.0, y: -4.0 })
  for y in [-4.0, -3.0, -2.0, -1.0] { sweep_from(edit grid, open, y) }
  expect grid.route(zero, goal, 0.2)?.cost == 400

  shut = Place { floor: Rectangle { ..open.floor, bottom: -3.52 } }
  for _ in 0..10 { sweep_from(edit grid, shut, 0.0) }
  expect grid.route(zero, goal, 0.2) is none

  for _ in 0..20 { sweep_from(edit grid, open, 0.0) }
  expect grid.route(zero, goal, 0.2)?.cost == 400
}
