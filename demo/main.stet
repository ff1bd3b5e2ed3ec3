// A robot with a noisy scanner drives down a hall. It passes a crate, which is then taken away.

import math { tau }
import random
import rangemap { Cell, Grid, Point, Ray }

const reach = 4.5  // How far the scanner sees, in meters.

// The hall is 4 m wide, and closed at its left end.
fn is_solid(point: Point, has_crate: Bool) -> Bool {
  is_crate = 2.1 < point.x < 3.1 and 0.6 < point.y < 1.35
  point.y.abs() > 2.1 or point.x < -2.1 or (has_crate and is_crate)
}

// Stands in for a real scanner, which measures a distance at each degree.
fn scan(origin: Point, has_crate: Bool, edit rng: random.Rng) -> List<Ray> {
  var rays = List<Ray>()
  for degree in 0..360 {
    var ray = Ray { origin, angle: tau * F64(degree) / 360.0, length: 0.0, is_hit: false }
    while ray.length < reach and not ray.is_hit {
      ray.length += 0.02
      ray.is_hit = is_solid(ray.end(), has_crate)
    }

    ray.length += 0.1 * (rng.float() - 0.5)
    rays.push(ray)
  }

  rays
}

fn draw(grid: Grid, robot: Point) {
  view = grid.window()
  for y in reverse view.bottom..view.top() {
    var line = ""
    for x in view.left..view.right() {
      cell = Cell { x, y }
      line.add(match grid.state(cell) {
        :unknown => " "
        :occupied => "#"
        :free if grid.cell_at(robot) == cell => "R"
        :free => if grid.is_frontier(cell) { "+" } else { "." }
      })
    }

    Console.print(line.trim_end())
  }
}

// Takes 12 sweeps on the way along 3 m of the hall, and draws the map at the end.
fn drive(edit grid: Grid, start: F64, has_crate: Bool, edit rng: random.Rng) {
  var robot = Point { x: start, y: 0.0 }, cleared = 0
  for _ in 0..12 {
    robot.x += 0.25
    changes = grid.add_sweep(robot, scan(robot, has_crate, edit rng))
    cleared += changes.count(change => change.before == :occupied and change.after == :free)
  }

  Console.print("At {robot.x} m, {cleared} cells cleared, {grid.frontier().size} on the frontier:")
  draw(grid, robot)
}

fn main() {
  var grid = Grid.new(width: 48, height: 18, cell_size: 0.25), rng = random.new(1)
  Console.print("R robot, # occupied, . free, + edge of unexplored space")
  drive(edit grid, -1.5, has_crate: true, rng: edit rng)
  Console.print("The crate is taken away.")
  drive(edit grid, 1.5, has_crate: false, rng: edit rng)
}
