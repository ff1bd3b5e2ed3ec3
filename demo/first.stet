// README.md's example, which goes from sweeps to a route.

import rangemap { Grid, Point, Ray }

const range = 4.0  // How far the scanner sees, in meters.

// Stands in for a real scanner, in a room of about 6 m by 4 m.
fn scan(origin: Point) -> List<Ray> {
  List.filled_by(360, degree => {
    angle = (F64(degree) + 0.5).to_radians()
    (cos, sin) = (angle.cos(), angle.sin())
    to_wall = min((3.02 * cos.sign() - origin.x) / cos, (2.02 * sin.sign() - origin.y) / sin)
    Ray { origin, angle, length: min(to_wall, range), is_hit: to_wall <= range }
  })
}

fn main() {
  // 10 m by 10 m, in cells of 5 cm. The margin slows the wear on walls. This sensor sees 4 m and
  // keeps 0.2 m from them, so it's 4 / 0.2. Choose your own, as "Choosing a margin" says.
  var grid = Grid.new(width: 200, height: 200, cell_size: 0.05, margin: 20)

  var robot = Point { x: -2.0, y: 0.0 }
  for _ in 0..3 {
    robot.x += 0.5
    changes = grid.add_sweep(robot, scan(robot))
    Console.print("{changes.size} cells changed")
  }

  // The second goal is behind a wall.
  for goal in [Point { x: 2.0, y: 1.0 }, Point { x: 4.0, y: 1.0 }] {
    if grid.route(robot, goal, radius: 0.2) is some(route) {
      Console.print("There's a route of {route.cells.size} cells to ({goal.x}, {goal.y})")
    } else {
      Console.print("There's no route to ({goal.x}, {goal.y})")
    }
  }
}
