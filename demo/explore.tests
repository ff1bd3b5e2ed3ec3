import random
import rangemap { Margin, Weights }
import /tests/helpers { at, cells_in_view, dot }
import /tests/places { Place, Rectangle, centered }

fn robot_in(grid: Grid, radius: F64) -> Robot {
  Robot { position: grid.center_of(Cell { x: -13, y: 3 }), radius }
}

// The floor that's still unknown, from left to right.
fn unseen_floor(grid: Grid) -> List<Cell> {
  view = grid.window()
  var cells = List<Cell>()
  for x in view.left..view.right() {
    for y in view.bottom..view.top() {
      cell = Cell { x, y }
      if grid.state(cell) == :unknown and not is_solid(grid.center_of(cell)) { cells.push(cell) }
    }
  }

  cells
}

test "the robot maps each room that it can get into, and then stops"
    with Scanner = InHouse { range: 1.5 } {
  var grid = blank_grid()
  var robot = robot_in(grid, radius: 0.3)
  expect explore(edit grid, edit robot)

  narrow_door = Cell { x: 7, y: 0 }
  expect unseen_floor(grid).first() is some(cell) and cell.x > narrow_door.x
  expect not grid.frontier().is_empty()
}

test "a smaller robot maps the whole house" with Scanner = InHouse { range: 1.5 } {
  var grid = blank_grid()
  var robot = robot_in(grid, radius: 0.1)
  expect explore(edit grid, edit robot)
  expect unseen_floor(grid).is_empty()
}

test "the loop stops if the scanner can't see past the robot's rim"
    with Scanner = InHouse { range: 0.2 } {
  var grid = blank_grid()
  var robot = robot_in(grid, radius: 0.3)
  expect not explore(edit grid, edit robot)
}

// A scanner with no noise. It sees `view` degrees around `heading`, with a ray for each, and unless
// that's all the way round, it turns to face the way of each step.
type InPlace {
  place: Place,
  view: Size = 360,
  heading: F64 = 0.0,
  last: Point? = none,
  sweeps: Int = 0,
}

InPlace is Scanner {
  fn scan(edit self, origin: Point) -> List<Ray> {
    @sweeps += 1
    if @sweeps > 5000 { panic("the loop is still going after 5,000 sweeps") }
    if not @place.has_floor_at(origin) { panic("the robot has driven into a wall") }
    if @view < 360 and @last is some(last) and last != origin {
      @heading = (origin.y - last.y).atan2(origin.x - last.x).to_degrees()
    }

    @last = origin
    @place.scan(origin, first: @heading + 0.5 - F64(@view / 2), count: @view)
  }
}

fn expect_mapped(take scanner: InPlace, margin: Margin, radius: F64) {
  var grid = Grid.new(200, 200, 0.05, margin: margin)
  var robot = Robot { position: Point { x: 0.025, y: 0.025 }, radius }
  place = scanner.place
  is_done = with Scanner = take scanner { explore(edit grid, edit robot) }
  expect is_done == (grid.route_to_unexplored(robot.position, radius) is none)

  for y in -100..100 {
    for x in -100..100 {
      cell = Cell { x, y }
      if place.has_floor_at(grid.center_of(cell), clearance: 0.1) {
        expect grid.state(cell) != :unknown
      }
    }
  }
}

// The wall between them has a door of 60 cm.
fn two_rooms() -> Place {
  wall = Rectangle { left: 1.01, right: 1.11, bottom: -2.01, top: 2.01 }
  solids: List<Rectangle> = [Rectangle { ..wall, top: 0.2 }, Rectangle { ..wall, bottom: 0.8 }]
  Place { floor: centered(4.01, 2.01), solids }
}

test "the loop maps a corridor and stops, though its far walls keep wearing away" {
  expect_mapped(InPlace { place: Place { floor: centered(4.02, 0.52) } }, margin: 6, radius: 0.1)
}

test "the loop maps a room and stops, with no margin and a body of no size" {
  expect_mapped(InPlace { place: Place { floor: centered(3.01, 3.01) } }, margin: 0, radius: 0.0)
}

test "the loop maps two rooms and stops, with no margin" {
  expect_mapped(InPlace { place: two_rooms() }, margin: 0, radius: 0.15)
}

test "the loop maps two rooms with a scanner that can't see behind the robot" {
  expect_mapped(InPlace { place: two_rooms(), view: 270 }, margin: 6, radius: 0.2)
}

// A scanner that gives the same sweep each time.
type Fixed { rays: List<Ray>, sweeps: Int = 0 }

Fixed is Scanner {
  fn scan(edit self, _origin: Point) -> List<Ray> {
    @sweeps += 1
    @rays
  }
}

test "a robot that sees nothing gives up where it stands, and one that's walled in is done" {
  origin = Point { x: 0.5, y: 0.5 }
  walls =
    List.filled_by(4, n => Ray { origin, angle: F64(n) * tau / 4.0, length: 1.0, is_hit: true })
  (rays, is_done, sweeps) = each((List<Ray>(), false, 2), (walls, true, 1))

  var grid = Grid.new(21, 21, 1.0), scanner = Fixed { rays }
  var robot = Robot { position: origin, radius: 0.0 }
  outcome = with Scanner = edit scanner { explore(edit grid, edit robot) }
  expect outcome == is_done and scanner.sweeps == sweeps and robot.steps == 0
}

type Eighths = Int where 0 <= it <= 12

// A scanner that reports obstacles coming and going all over the window.
type Erratic { blank: Grid, rng: random.Rng, sweeps: Int = 0 }

Erratic is Scanner {
  fn scan(edit self, _origin: Point) -> List<Ray> {
    // That's enough for a route to each of the 49 cells, by way of all the others.
    @sweeps += 1
    if @sweeps > 50 * 49 { panic("the loop is still going") }
    cells_in_view(@blank).map(cell => dot(@blank, cell, is_hit: @rng.below(4) == 0))
  }
}

test "the loop ends whatever the scanner reports, and says whether an opening is left" (
  seed: u32,
  eighths: Eighths,
) {
  // With these weights, a cell's state is whatever the latest sweep said.
  var grid = Grid.new(7, 7, 1.0, Weights { hit: 2, pass: 2, occupied_limit: 1, free_limit: 1 })
  var robot = Robot { position: grid.center_of(at(0, 0)), radius: F64(eighths) / 8.0 }
  scanner = Erratic { blank: grid, rng: random.new(seed) }
  is_done = with Scanner = take scanner { explore(edit grid, edit robot) }
  expect is_done == (grid.route_to_unexplored(robot.position, robot.radius) is none)
}

// A scanner that sees nothing, and remembers where it has been.
type Blind { origins: List<Point> = [] }

Blind is Scanner {
  fn scan(edit self, origin: Point) -> List<Ray> {
    @origins.push(origin)
    []
  }
}

test "on a map that never changes, the loop goes to each opening that it can before it gives up" (
  seed: u32,
  eighths: Eighths,
) {
  // The body starts on free cells, so it has the same openings wherever it's asked from.
  var grid = Grid.new(9, 9, 1.0), rng = random.new(seed), rays = List<Ray>()
  for cell in cells_in_view(grid) {
    draw = if max(cell.x.abs(), cell.y.abs()) <= 1 { 2 } else { rng.below(8) }
    if draw != 0 { rays.push(dot(grid, cell, is_hit: draw == 1)) }
  }

  _ = grid.add_rays(rays)
  (start, radius) = (grid.center_of(at(0, 0)), F64(eighths) / 8.0)
  openings = cells_in_view(grid).map(cell => grid.center_of(cell)).filter(point => {
    grid.route(start, point, radius) is not none
      and grid.route_to_unexplored(point, radius)?.cost == 0
  })

  var robot = Robot { position: start, radius }, scanner = Blind {}
  is_done = with Scanner = edit scanner { explore(edit grid, edit robot) }
  expect is_done == openings.is_empty()
  expect openings.all(point => scanner.origins.has(point))
}
