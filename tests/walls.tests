// How well a margin keeps a wall whole, when a noisy scanner drives along it and sees it at a
// slant.

import random
import rangemap { Cell, Grid, Margin, Point }
import ./places { Place, Rectangle, with_noise }
import ./split_hall { Drive, advised_margin }

const cell_size = 0.05

// The walls are in the columns and rows that are this far from cell (0, 0), so the hall is about
// 20 m by 3 m.
const half_length = 200
const half_width = 30

// The walls' faces are `depth` of the way through their cells, and the deeper they are, the more of
// those cells a ray passes through.
fn hall(depth: F64) -> Place {
  floor = Rectangle {
    left: (F64(1 - half_length) - depth) * cell_size,
    right: (F64(half_length) + depth) * cell_size,
    bottom: (F64(1 - half_width) - depth) * cell_size,
    top: (F64(half_width) + depth) * cell_size,
  }

  Place { floor }
}

fn has_obstacle_near(grid: Grid, x: Int, y: Int) -> Bool {
  [-1, 0, 1].any(dx => [-1, 0, 1].any(dy => grid.state(Cell { x: x + dx, y: y + dy }) == :occupied))
}

// Counts the walls' cells that have no obstacle within a cell, after 100 sweeps.
fn holes(margin: Margin, depth: F64) -> Int {
  var grid = Grid.new(420, 80, cell_size, margin: margin), rng = random.new(1), count = 0
  for n in 0..100 {
    rays = hall(depth).scan(Point { x: 0.1 * F64(n - 50), y: 0.0 })
    _ = grid.add_rays(with_noise(rays, 0.01, edit rng))
  }

  for y in -half_width..=half_width {
    for x in -half_length..=half_length {
      is_wall = x.abs() == half_length or y.abs() == half_width
      if is_wall and not has_obstacle_near(grid, x, y) { count += 1 }
    }
  }

  count
}

test "a margin of 6 keeps whole the walls that wear away without one" {
  expect holes(margin: 0, depth: 0.8) > 100
  for depth in [0.1, 0.5, 0.8, 0.9] { expect holes(6, depth) == 0 }
}

test "the advised margin leaves no route through a partition that the sensor drives close to" {
  expect not Drive { nearest: 0.3 }.opens_route(advised_margin(15.0, 0.3), radius: 0.2)
}

test "no margin keeps a thin wall from a body of no size, or from a sensor that's parked by it" {
  expect Drive { nearest: 0.3 }.opens_route(1000, radius: 0.0)
  expect Drive { nearest: 0.3, parked_sweeps: 200 }.opens_route(1000, radius: 0.2)
}

test "with the advised margin, no exact hit passes in full through a straight wall" (seed: u32) {
  var rng = random.new(seed)
  (nearest, half) = (0.05 + 1.5 * rng.float().powi(2), 2.0 + 8.0 * rng.float())
  sensor = Point { x: (half - nearest) * (2.0 * rng.float() - 1.0), y: cell_size * rng.float() }
  floor = Rectangle { left: -half, right: half, bottom: -1.6, top: sensor.y + nearest }
  rays = Place { floor }.scan(sensor, first: rng.float())
  reach = try rays.map(ray => ray.length).max()

  var grid = Grid.new(420, 80, cell_size, margin: advised_margin(reach, nearest))
  _ = grid.add_rays(rays)
  face = try grid.cell_at(Point { x: 0.0, y: floor.top })
  for x in -210..210 {
    expect grid.evidence(Cell { ..face, x }) is none | some(-1) | some(17)
  }
}
