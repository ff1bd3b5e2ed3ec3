fn robot_in(grid: Grid, radius: F64, range: F64) -> Robot {
  Robot { position: grid.center_of(Cell { x: -13, y: 3 }), radius, range }
}

// The floor that's still unknown, from left to right.
fn unseen_floor(grid: Grid) -> List<Cell> {
  view = grid.window()
  var cells = List<Cell>()
  for x in view.left..view.right() {
    for y in view.bottom..view.top() {
      cell = Cell { x, y }
      if grid.state(cell) == :unknown and not is_solid(grid.center_of(cell)) { cells.push(cell) }
    }
  }

  cells
}

test "the robot maps each room that it can get into, and then stops" {
  var grid = blank_grid()
  var robot = robot_in(grid, radius: 0.3, range: 1.5)
  expect explore(edit grid, edit robot)

  narrow_door = Cell { x: 7, y: 0 }
  expect unseen_floor(grid).first() is some(cell) and cell.x > narrow_door.x
  expect not grid.frontier().is_empty()
}

test "a smaller robot maps the whole house" {
  var grid = blank_grid()
  var robot = robot_in(grid, radius: 0.1, range: 1.5)
  expect explore(edit grid, edit robot)
  expect unseen_floor(grid).is_empty()
}

test "the loop stops if the scanner can't see past the robot's rim" {
  var grid = blank_grid()
  var robot = robot_in(grid, radius: 0.3, range: 0.2)
  expect not explore(edit grid, edit robot)
}
