// Times a sensor that moves one cell in each sweep, through a round room that nearly fills the
// view.

import math { tau }
import rangemap { Grid, Margin, Point, Ray, Side }

const cell_size = 0.05

fn scan(origin: Point, ray_count: Size, length: F64) -> List<Ray> {
  List.filled_by(ray_count, n => {
    Ray { origin, angle: tau * F64(n) / F64(ray_count), length, is_hit: n % 16 != 0 }
  })
}

fn measure(side: Side, ray_count: Size, sweep_count: Size, margin: Margin) {
  var grid = Grid.new(side, side, cell_size, margin: margin), change_count = 0
  start = Clock.monotonic()
  for n in 0..sweep_count {
    sensor = Point { x: F64(n) * cell_size, y: F64(n) * cell_size / 2.0 }
    rays = scan(sensor, ray_count, 0.45 * F64(side) * cell_size)
    change_count += grid.add_sweep(sensor, rays).size
  }

  swept = Clock.monotonic()
  frontier = grid.frontier()
  end = Clock.monotonic()
  Console.print(
    "{side} x {side} cells, {ray_count} rays, margin {margin}: "
      + "{(swept - start) / sweep_count} a sweep ({change_count} changes), "
      + "{end - swept} for the frontier ({frontier.size} cells)"
  )
}

fn main() {
  for margin in [0, 6, 1000] {
    measure(200, 360, 2000, margin)
    measure(1000, 8, 500, margin)
    measure(1000, 1080, 200, margin)
    measure(1000, 100_000, 5, margin)
    measure(8000, 4000, 5, margin)
  }
}
