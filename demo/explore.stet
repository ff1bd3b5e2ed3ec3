// A robot explores a house until nothing is left that it can get to. One door is too narrow for it.

import math { tau }
import rangemap { Cell, Grid, Point, Ray, Window }

const cell_size = 0.25

const plan: List<Text> = [
  "####################################",
  "#...........#............#.........#",
  "#...........#............#.........#",
  "#........................#.........#",
  "#........................#.........#",
  "#........................#.........#",
  "#...........#......................#",
  "#...........#............#.........#",
  "#######...######...###########.#####",
  "#...........#............#.........#",
  "#...........#............#.........#",
  "#...........#............#.........#",
  "#...........#............#.........#",
  "####################################",
]

// The tests give the robot other places and other scanners through this.
port Scanner {
  scan(origin: Point) -> List<Ray>
}

// Stands in for a real robot.
type Robot { position: Point, radius: F64, steps: Int = 0 }

fn Robot.drive_to(edit self, point: Point) {
  @position = point
  @steps += 1
}

fn Robot.scan(self) -> List<Ray> { Scanner.scan(@position) }

// A scanner in the house. `range` is how far it sees, in meters.
type InHouse { range: F64 }

InHouse is Scanner {
  fn scan(self, origin: Point) -> List<Ray> {
    steps = (@range / 0.02).ceil().to_int() else panic("the range is too long")
    List.filled_by(120, n => {
      angle = tau * (F64(n) + 0.5) / 120.0
      var ray = Ray { origin, angle, length: 0.0, is_hit: false }
      for _ in 0..steps {
        ray.length += 0.02
        ray.is_hit = is_solid(ray.end())
        if ray.is_hit { break }
      }

      ray
    })
  }
}

// The plan's middle is at (0, 0).
fn is_solid(point: Point) -> Bool {
  x = (point.x / cell_size).floor().to_int() else panic("x is too far")
  y = (point.y / cell_size).floor().to_int() else panic("y is too far")
  row = plan.get(plan.size / 2 - 1 - y) else return true
  row.get(row.size / 2 + x) != '.'
}

// Returns true if no opening is left that the robot can get to, or false if it has tried all those.
fn explore(edit grid: Grid, edit robot: Robot) -> Bool {
  claim terminates  // Whatever the scanner reports.

  spec view = grid.window()
  var tried = Set<Cell>()
  loop {
    invariant grid.window() == view and every cell in tried { view.has(cell) }
    decreases max(view.width * view.height - tried.size, 0)

    _ = grid.add_rays(robot.scan())
    route = grid.route_to_unexplored(robot.position, robot.radius, tried) else break
    tried.add(route.cells[route.cells.size - 1])
    proof a_window_holds_only_so_many(view, tried)

    for at in 1..route.cells.size {
      robot.drive_to(grid.center_of(route.cells[at]))
      if grid.add_rays(robot.scan()).is_empty() { continue }
      if grid.first_bad_step(route.cells, robot.radius, reached: at) is not none { break }
    }
  }

  grid.route_to_unexplored(robot.position, robot.radius) is none
}

proof fn a_window_holds_only_so_many(view: Window, cells: Set<Cell>) {
  require every cell in cells { view.has(cell) }
  claim cells.size <= view.width * view.height

  pigeonhole_in_range(
    cells.keys(),
    cell => (cell.y - view.bottom) * view.width + cell.x - view.left,
    0,
    view.width * view.height,
  )
}

fn blank_grid() -> Grid { Grid.new(width: plan[0].size, height: plan.size, cell_size) }

fn draw(grid: Grid) {
  view = grid.window()
  for y in reverse view.bottom..view.top() {
    var line = ""
    for x in view.left..view.right() {
      line.add(match grid.state(Cell { x, y }) {
        :unknown => " "
        :occupied => "#"
        :free => "."
      })
    }

    Console.print(line.trim_end())
  }
}

fn main() {
  var grid = blank_grid()
  var robot = Robot { position: grid.center_of(Cell { x: -13, y: 3 }), radius: 0.3 }
  is_done = with Scanner = InHouse { range: 1.5 } { explore(edit grid, edit robot) }
  outcome = if is_done { "Nothing is left to explore" } else { "The scanner can't see the way on" }
  Console.print("{outcome}, after {robot.steps} steps:")
  draw(grid)
}
