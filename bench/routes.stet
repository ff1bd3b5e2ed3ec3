// Times the questions about routes, in a free room that fills the view. Neither search finds
// anything, so each has to try every cell that the body can get to.

import rangemap { Cell, Grid, Point, Ray, Side }

fn walled_room(side: Side) -> Grid {
  var grid = Grid.new(side, side, 1.0), rays = List<Ray>()
  view = grid.window()
  for n in 0..side {
    left = grid.center_of(Cell { x: view.left, y: view.bottom + n })
    rays.push(Ray { origin: left, angle: 0.0, length: F64(side - 1), is_hit: true })
    rays.push(Ray { origin: left, angle: 0.0, length: 0.0, is_hit: true })
    for y in [view.bottom, view.top() - 1] {
      origin = grid.center_of(Cell { x: view.left + n, y })
      rays.push(Ray { origin, angle: 0.0, length: 0.0, is_hit: true })
    }
  }

  _ = grid.add_rays(rays)
  grid
}

fn measure(side: Side, radius: Size) {
  grid = walled_room(side)
  (origin, corner) = (Point { x: 0.5, y: 0.5 }, F64(side / 2 - radius - 2))
  route = grid.route(origin, Point { x: corner, y: corner }, F64(radius)) else panic("no route")

  start = Clock.monotonic()
  to_wall = grid.route(origin, Point { x: F64(-side / 2), y: 0.5 }, F64(radius))
  searched = Clock.monotonic()
  to_opening = grid.route_to_unexplored(origin, F64(radius))
  explored = Clock.monotonic()
  bad_step = grid.first_bad_step(route.cells, F64(radius))
  end = Clock.monotonic()

  if to_wall is not none or to_opening is not none or bad_step is not none { panic("wrong answer") }
  Console.print(
    "{side} x {side} cells, radius {radius}: {searched - start} for a goal, "
      + "{explored - searched} for an opening, {end - explored} to check {route.cells.size} cells"
  )
}

fn main() {
  measure(200, 4)
  measure(1000, 0)
  measure(1000, 10)
  measure(1000, 100)
}
