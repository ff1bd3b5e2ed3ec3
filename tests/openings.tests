// The route to unexplored space.

import rangemap { Cell, Grid, Route }
import ./helpers { along, at, dot, middle, pictured }

// It has a gap of one cell on the left, and a door of three on the right.
fn room() -> Grid {
  pictured([
    "#########",
    "#.......#",
    "#........",
    ".........",
    "#........",
    "#.......#",
    "#########",
  ])
}

test "a body goes to the nearest opening that it fits" {
  expect room().route_to_unexplored(middle(2, 3), 0.0) == Route { cells: along(2, 0, 3), cost: 10 }
  expect room().route_to_unexplored(middle(2, 3), 1.5) == Route { cells: along(2, 7, 3), cost: 25 }
}

test "a frontier that the body can't get to leaves nothing to explore" {
  var grid = room()
  _ = grid.add_rays([dot(grid, at(8, 3), is_hit: true)])
  expect grid.route_to_unexplored(middle(2, 3), 1.5) is none
  expect grid.frontier().size == 3
}

test "the start can be the opening" {
  expect pictured([]).route_to_unexplored(middle(0, 0), each(0.0, 2.0, 1000.0))
    == Route { cells: [at(0, 0)], cost: 0 }
}

test "a tie goes to the lowest y, and then to the lowest x" {
  expect pictured(["...", "...", "..."]).route_to_unexplored(middle(1, 1), 0.0)
    == Route { cells: [at(1, 1), at(1, 0)], cost: 5 }
  expect pictured(["...", "...", "###"]).route_to_unexplored(middle(1, 1), 0.0)
    == Route { cells: [at(1, 1), at(0, 1)], cost: 5 }
}

test "a route ends at no opening that has been tried, but can go through one" {
  (grid, start) = (pictured(["#?#?#", "#...#", "#####"]), middle(1, 1))
  expect grid.route_to_unexplored(start, 0.0, Set.of([at(3, 1), at(50, 0)]))?.cost == 0
  expect grid.route_to_unexplored(middle(3, 1), 0.0, Set.of([at(3, 1), at(2, 1)]))
    == Route { cells: along(3, 1, 1), cost: 10 }
  expect grid.route_to_unexplored(start, 0.0, Set.of([at(1, 1), at(3, 1)])) is none
}

test "each opening comes up once, by its cost, then its y and then its x" {
  grid = pictured(["...", "...", "..."])
  (sides, corners) = ([(1, 0), (0, 1), (2, 1), (1, 2)], [(0, 0), (2, 0), (0, 2), (2, 2)])
  var tried = Set<Cell>()
  for (ends, cost) in [(sides, 5), (corners, 7)] {
    for (x, y) in ends {
      expect grid.route_to_unexplored(middle(1, 1), 0.0, tried)
        == Route { cells: [at(1, 1), at(x, y)], cost }
      tried.add(at(x, y))
    }
  }

  expect grid.route_to_unexplored(middle(1, 1), 0.0, tried) is none
}

test "an obstacle that a step backs away from doesn't hide an opening" {
  grid = pictured(["#..", "#..", "#.."])
  expect grid.route_to_unexplored(middle(1, 1), 1.0) == Route { cells: [at(1, 1)], cost: 0 }
}

test "an unknown cell that the body started on is no opening" {
  grid = pictured(["#####", "#.?.#", "#####"])
  expect grid.route_to_unexplored(middle(2, 1), 0.0) is none
  expect grid.route_to_unexplored(middle(1, 1), 0.0) == Route { cells: [at(1, 1)], cost: 0 }
}

test "the window's rim is an opening" {
  var grid = pictured(["######", "#....#", "######"])
  expect grid.route_to_unexplored(middle(1, 1), 0.0) is none
  _ = grid.center_on(middle(-6, 0))
  expect grid.route_to_unexplored(middle(1, 1), 0.0) == Route { cells: along(1, 4, 1), cost: 15 }
}
