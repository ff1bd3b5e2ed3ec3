// The route to a goal.

import rangemap { Cell, Grid, Point, Route }
import ./helpers { along, at, dot, middle, pictured }

fn wall() -> Grid { pictured([".....", "..#..", "..#.."]) }

test "a route goes around a wall" {
  route = try wall().route(middle(0, 0), middle(4, 0), each(0.0, 0.5))
  expect route.cost == 34 and route.cells.size == 7
  expect route.cells[0] == at(0, 0) and route.cells[6] == at(4, 0)
  expect route.cells[2..5] == along(1, 3, 2)
}

test "a route within one cell is that cell, at no cost" {
  x = each(0, 2, 5)  // Free, occupied and unknown.
  expect wall().route(middle(x, 0), Point { x: F64(x), y: 0.9 }, each(0.0, 0.5))
    == Route { cells: [at(x, 0)], cost: 0 }
}

test "there's no route to a goal that's occupied, unknown or out of view" {
  expect wall().route(middle(0, 0), middle(each(2, 5, 50), 0), each(0.0, 0.5)) is none
}

test "a route doesn't cut a corner" {
  expect pictured(["#.", ".#"]).route(middle(0, 0), middle(1, 1), 0.0) is none

  grid = pictured(["..", ".#"])
  expect grid.route(middle(0, 0), middle(1, 1), 0.0)
    == Route { cells: [at(0, 0), at(0, 1), at(1, 1)], cost: 10 }
}

test "a body fits through a door that's exactly as wide as it is" {
  (side, door) = ("....#....", ".........")
  grid = pictured([side, side, door, door, door, side, side], cell_size: 0.25)
  (start, goal) = (grid.center_of(at(2, 3)), grid.center_of(at(6, 3)))
  expect grid.route(start, goal, 0.375) == Route { cells: along(2, 6, 3), cost: 20 }
  expect grid.route(start, goal, 0.4) is none
}

test "a route backs away from an obstacle under the body, and never crosses it" {
  grid = pictured([".........", ".........", "...#.....", ".........", "........."])
  expect grid.route(middle(4, 2), middle(6, 2), 2.5) == Route { cells: along(4, 6, 2), cost: 10 }
  expect grid.route(middle(4, 2), middle(2, 2), 2.5) is none
}

test "a route crosses an unknown cell only if the body started on it" {
  grid = pictured([".........", ".........", "...?.....", ".........", "........."])
  expect grid.route(middle(4, 2), middle(2, 2), 2.5) == Route { cells: along(4, 2, 2), cost: 10 }
  expect grid.route(middle(6, 2), middle(4, 2), 2.5) is none
}

test "a route ends on an unknown cell only if the body started on it" {
  (clear, goal) = (".......", middle(4, 3))
  grid = pictured([clear, clear, clear, "....?..", clear, clear, clear])
  expect grid.route(middle(3, 3), goal, 0.6) == Route { cells: along(3, 4, 3), cost: 5 }
  expect grid.route(middle(3, 3), goal, 0.5) is none
  expect grid.route(middle(2, 3), goal, 0.6) is none
}

test "a route comes and goes with the map" {
  var grid = pictured(["......"])
  (start, goal) = (middle(0, 0), middle(5, 0))
  route = Route { cells: along(0, 5, 0), cost: 25 }
  expect grid.route(start, goal, 0.0) == route

  _ = grid.add_rays([dot(grid, at(3, 0), is_hit: true)])
  expect grid.route(start, goal, 0.0) is none
  _ = grid.add_rays([dot(grid, at(3, 0), is_hit: false)])
  expect grid.route(start, goal, 0.0) is none
  _ = grid.add_rays([dot(grid, at(3, 0), is_hit: false)])
  expect grid.route(start, goal, 0.0) == route

  _ = grid.center_on(middle(-6, 0))
  expect grid.route(start, goal, 0.0) is none
}

test "the same states give the same route, whatever their evidence and however the window lies" {
  grid = pictured([".......", ".......", "...#...", ".......", "......."])
  var other = Grid.new(each(21, 30), 16, 1.0)
  _ = other.center_on(middle(each(-3, 9), each(0, 7)))
  cells = [0, 1, 2, 3, 4].flat_map(y => along(0, 6, y))
  for _ in 0..3 {
    _ = other.add_rays(cells.map(cell => dot(other, cell, cell == at(3, 2))))
  }

  for cell in cells {
    (start, goal) = (middle(0, 2), middle(cell.x, cell.y))
    expect other.route(start, goal, 0.0) == grid.route(start, goal, 0.0)
  }
}

test "a route can run along the world's edge" {
  last = (1 << 35) - 1
  var grid = Grid.new(5, 1, 1.0)
  _ = grid.center_on(middle(last, last))
  cells = along(last - 2, last, last)
  _ = grid.add_rays(cells.map(cell => dot(grid, cell, is_hit: false)))
  expect grid.route(middle(last - 2, last), middle(last, last), 0.0) == Route { cells, cost: 10 }
}

test "a bad radius, start or goal is refused, and asking changes nothing" {
  grid = wall()
  (start, goal, nowhere) = (middle(0, 0), middle(4, 0), Point { x: 0.0 / 0.0, y: 0.5 })
  for radius in [-1.0, 0.0 / 0.0, 1001.0, F64.infinity()] {
    expect grid.route(start, goal, radius) fails :bad_radius
    expect grid.route_to_unexplored(start, radius) fails :bad_radius
  }

  expect grid.route(start, goal, 1000.0) is none
  expect grid.route(middle(11, 0), goal, 0.0) fails :bad_start
  expect grid.route_to_unexplored(middle(11, 0), 0.0) fails :bad_start
  expect grid.first_bad_step([at(11, 0)], 0.0) fails :bad_start
  expect grid.first_bad_step([], 0.0) fails :no_cells
  expect grid.route(start, nowhere, 0.0) fails :bad_goal
  expect grid.route(start, middle(0, 1 << 35), 0.0) fails :bad_goal
  expect grid.route(nowhere, nowhere, 0.0) fails :bad_start
  expect grid.route(nowhere, nowhere, -1.0) fails :bad_radius

  before = wall()
  expect grid.window() == before.window()
  for y in -10..=10 {
    expect along(-10, 10, y).all(cell => grid.evidence(cell) == before.evidence(cell))
  }
}
