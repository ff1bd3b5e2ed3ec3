// Why a segment's cells join up, although it skips those whose corners it only grazes.

part of segment

// How far a cell's middle is to the right of the line, times the segment's length.
spec fn Segment.offset(self, cell: Cell) -> Int {
  half = units_per_cell / 2
  @side(cell.x * units_per_cell + half, cell.y * units_per_cell + half)
}

// Whether the line has a point in a cell, or on its outline.
spec fn Segment.touches(self, cell: Cell) -> Bool {
  @offset(cell).abs() <= units_per_cell / 2 * (@run().abs() + @rise().abs())
}

spec fn Segment.gets_halfway_across(self, cell: Cell) -> Bool {
  @offset(cell).abs() <= units_per_cell / 2 * max(@run().abs(), @rise().abs())
}

// The cells that the segment crosses, and those that its ends are in even if they only touch them.
spec fn Segment.path_has(self, cell: Cell) -> Bool { @crosses(cell) or @has_end_in(cell) }

proof fn its_path_is_touched(segment: Segment, cell: Cell) {
  require segment.path_has(cell)
  claim segment.touches(cell)

  if segment.has_end_in(cell) {
    spec spot = if cell == segment.start.cell() { segment.start } else { segment.end }
    spec half = units_per_cell / 2
    spec dx = cell.x * units_per_cell + half - spot.x
    spec dy = cell.y * units_per_cell + half - spot.y
    product_is_bounded(dx, half, segment.rise(), segment.rise().abs())
    product_is_bounded(dy, half, segment.run(), segment.run().abs())
  }
}

proof fn halfway_is_on_its_path(segment: Segment, cell: Cell) {
  claim if segment.spans(cell) and segment.gets_halfway_across(cell) { segment.path_has(cell) }
}

// A line that touches two cells of a row or a column goes right across those between them.
proof fn goes_straight_on(segment: Segment, cell: Cell, next: Cell, goal: Cell) {
  require segment.touches(cell), segment.touches(goal)
  require cell.x == goal.x or cell.y == goal.y, is_step_toward(cell, next, goal), next != goal
  claim segment.gets_halfway_across(next)

  spec step = segment.offset(next) - segment.offset(cell)
  spec steps_left = (goal.x - next.x).abs() + (goal.y - next.y).abs()
  prove step.abs()
    == units_per_cell * if cell.x == goal.x { segment.run().abs() } else { segment.rise().abs() }
  prove segment.offset(goal) == segment.offset(next) + steps_left * step
  prove if step >= 0 { steps_left * step >= step } else { steps_left * step <= step }
}

// If the line only grazes the cells on either side of a corner, it goes on into the one beyond.
proof fn goes_around_a_corner(segment: Segment, cell: Cell, next: Cell) {
  require segment.touches(cell)
  require next.x == cell.x + segment.run().sign(), next.y == cell.y + segment.rise().sign()
  claim segment.gets_halfway_across(next)
    or segment.gets_halfway_across(Cell { ..cell, x: next.x })
    or segment.gets_halfway_across(Cell { ..cell, y: next.y })
}

// `next` is one cell nearer to the end on each axis that isn't there yet.
proof fn a_neighbor_is_on_its_path(segment: Segment, cell: Cell, next: Cell) {
  spec end = segment.end.cell()

  require segment.path_has(cell), cell != end
  require next.x == cell.x + (end.x - cell.x).sign(), next.y == cell.y + (end.y - cell.y).sign()

  claim segment.path_has(next)
    or (next.x != cell.x and segment.path_has(Cell { ..cell, x: next.x }))
    or (next.y != cell.y and segment.path_has(Cell { ..cell, y: next.y }))

  its_path_is_touched(segment, cell)
  its_path_is_touched(segment, end)  // This keeps the line in its last row or column.
  halfway_is_on_its_path(segment, next)
  if cell.x != end.x and cell.y != end.y {
    goes_around_a_corner(segment, cell, next)
  } else if next != end {
    goes_straight_on(segment, cell, next, end)
  }
}
