// Runs the built package on the widest window, on a large sweep of rays that cross the world, on
// the largest margin, and on long routes and the largest body. It's a script, and stet only runs
// those from test/. The other tests are in tests/.

import math { pi, tau }
import rangemap { Cell, Grid, Point, Ray, Side }

const far = 3.4e10  // Nearly the world's radius.

fn widest_window() {
  width = 1 << 24
  var grid = Grid.new(width, 1, 1.0)
  ray = Ray { origin: Point { x: -far, y: 0.5 }, angle: 0.0, length: 2.0 * far, is_hit: true }
  if grid.add_rays([ray]).size != width { panic("the ray didn't clear the whole row") }
  if grid.center_on(Point { x: 5.0, y: 0.0 }).size != 5 { panic("the wrong cells left the view") }
  if grid.frontier().size != width - 5 { panic("the frontier isn't the rest of the row") }

  view = grid.window()
  start = grid.center_of(Cell { x: view.left, y: 0 })
  goal = grid.center_of(Cell { x: view.right() - 6, y: 0 })
  route = grid.route(start, goal, 0.0) else panic("there's no route along the row")
  if route.cost != 5 * (width - 6) { panic("the route isn't the rest of the row") }
  if grid.first_bad_step(route.cells, 0.0) is not none { panic("the route isn't good") }
  if grid.first_bad_step(route.cells, 0.0, width / 2) is not none { panic("its rest isn't good") }
  if grid.route(start, goal, 1000.0) is not none { panic("the largest body fits in one row") }
}

fn long_rays() {
  side = 1500
  var grid = Grid.new(side, side, 1.0)
  rays = List.filled_by(20_000, n => {
    angle = tau * F64(n) / 20_000.0
    origin = Point { x: far * angle.cos(), y: far * angle.sin() }
    Ray { origin, angle: angle + pi, length: 2.0 * far, is_hit: true }
  })

  if grid.add_rays(rays).size != side * side { panic("the rays didn't clear the whole window") }
  if grid.evidence(Cell { x: 0, y: 0 }) != -8 { panic("the middle wasn't updated just once") }
  if grid.frontier().size != 4 * (side - 1) { panic("the frontier isn't the window's rim") }
}

// Hits on a circle, from its middle.
fn largest_margin() {
  var grid = Grid.new(2500, 2500, 1.0, margin: 1000)
  origin = Point { x: 0.5, y: 0.5 }
  _ = grid.add_sweep(origin, List.filled_by(20_000, n => {
    Ray { origin, angle: tau * F64(n) / 20_000.0, length: 1200.0, is_hit: true }
  }))

  for x in -1200..=1200 {
    expected = if x.abs() < 200 { -8 } else if x.abs() < 1200 { -1 } else { 17 }
    if grid.evidence(Cell { x, y: 0 }) != expected { panic("the margin isn't 1,000 columns") }
    if grid.evidence(Cell { x: 0, y: x }) != expected { panic("the margin isn't 1,000 rows") }
  }
}

fn free_grid(side: Side) -> Grid {
  var grid = Grid.new(side, side, 1.0)
  view = grid.window()
  _ = grid.add_rays(List.filled_by(side, n => {
    origin = grid.center_of(Cell { x: view.left, y: view.bottom + n })
    Ray { origin, angle: 0.0, length: F64(side), is_hit: false }
  }))

  grid
}

// The body goes from the window's middle to a corner, and then to the nearest side.
fn routes_across(side: Side, radius: Size) {
  grid = free_grid(side)
  room = side / 2 - radius
  (start, goal) = (Point { x: 0.5, y: 0.5 }, grid.center_of(Cell { x: 1 - room, y: 1 - room }))
  route = grid.route(start, goal, F64(radius)) else panic("there's no route to the corner")
  if route.cost != 7 * (room - 1) { panic("the route isn't the diagonal") }
  if grid.first_bad_step(route.cells, F64(radius)) is not none { panic("the route isn't good") }

  opening = grid.route_to_unexplored(start, F64(radius)) else panic("the rim is no opening")
  if opening.cells.last() != Cell { x: room - 1, y: 0 } { panic("that isn't the first opening") }
}

// Every opening has been tried but the last, which is in the window's top right corner.
fn last_opening(side: Side) {
  grid = free_grid(side)
  (start, corner) = (Point { x: 0.5, y: 0.5 }, Cell { x: side / 2 - 1, y: side / 2 - 1 })
  var tried = Set<Cell>()
  for y in -side / 2..side / 2 {
    for x in -side / 2..side / 2 { tried.add(Cell { x, y }) }
  }

  if grid.route_to_unexplored(start, 0.0, tried) is not none { panic("an opening was tried again") }
  tried.swap_remove(corner)
  route = grid.route_to_unexplored(start, 0.0, tried) else panic("the last opening wasn't found")
  if route.cells.last() != corner { panic("that isn't the last opening") }
}

// The largest body has got to where all the cells under it are unknown.
fn far_from_the_start() {
  cells = [Cell { x: -5000, y: 0 }, Cell { x: 0, y: 0 }, Cell { x: 1, y: 1 }]
  if Grid.new(3, 3, 1.0).first_bad_step(cells, 1000.0, 1) != 2 { panic("the step isn't bad") }
}

fn main() {
  widest_window()
  long_rays()
  largest_margin()
  routes_across(1000, radius: 10)
  routes_across(2100, radius: 1000)
  last_opening(2000)
  far_from_the_start()
}
