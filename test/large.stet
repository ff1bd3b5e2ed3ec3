// Runs the built package on the widest window, and on a large sweep of rays that cross the world.

import math { pi, tau }
import rangemap { Cell, Grid, Point, Ray }

const far = 3.4e10  // Nearly the world's radius.

fn widest_window() {
  width = 1 << 24
  var grid = Grid.new(width, 1, 1.0)
  ray = Ray { origin: Point { x: -far, y: 0.5 }, angle: 0.0, length: 2.0 * far, is_hit: true }
  if grid.add_rays([ray]).size != width { panic("the ray didn't clear the whole row") }
  if grid.center_on(Point { x: 5.0, y: 0.0 }).size != 5 { panic("the wrong cells left the view") }
  if grid.frontier().size != width - 5 { panic("the frontier isn't the rest of the row") }
}

fn long_rays() {
  side = 1500
  var grid = Grid.new(side, side, 1.0)
  rays = List.filled_by(20_000, n => {
    angle = tau * F64(n) / 20_000.0
    origin = Point { x: far * angle.cos(), y: far * angle.sin() }
    Ray { origin, angle: angle + pi, length: 2.0 * far, is_hit: true }
  })

  if grid.add_rays(rays).size != side * side { panic("the rays didn't clear the whole window") }
  if grid.evidence(Cell { x: 0, y: 0 }) != -8 { panic("the middle wasn't updated just once") }
  if grid.frontier().size != 4 * (side - 1) { panic("the frontier isn't the window's rim") }
}

fn main() {
  widest_window()
  long_rays()
}
