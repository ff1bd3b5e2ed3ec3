// Which steps a round body may take, on its way from one start.

import ./body { Body }
import ./cell_set { CellSet }
import ./evidence { State, state_of }
import ./ring { Ring }
import ./window { Cell }

// What a side step is stopped by. If there are cells of both kinds, it's an obstacle.
pub type Stop = unknown | obstacle

pub type Walker {
  pub readonly ring: read Ring,
  pub readonly body: Body,
  pub readonly start: Cell,
  obstacles: CellSet,  // The occupied cells that the body covers at the start.
}

pub fn Walker.new(ring: Ring, take body: Body, start: Cell) -> Walker {
  require ring.window.has(start)

  var obstacles = CellSet.new(ring.window)
  for dy in -body.reach..body.reach + 1 {
    half_width = body.half_width(dy)
    for dx in -half_width..half_width + 1 {
      cell = Cell { x: start.x + dx, y: start.y + dy }
      if state_of(ring.get(cell)) == :occupied { obstacles.add(cell) }
    }
  }

  Walker { ring, body, start, obstacles }
}

// Returns the position of the first cell that isn't an allowed step from the one before.
pub fn Walker.first_bad_step(self, cells: [Cell]) -> Size? {
  for at in 1..cells.size {
    if not @can_step(cells[at - 1], cells[at]) { return at }
  }

  none
}

// Allowed steps have to lead to `from`, but `to` can be any cell.
pub fn Walker.can_step(self, from: Cell, to: Cell) -> Bool {
  is_near = from.x - 1 <= to.x <= from.x + 1 and from.y - 1 <= to.y <= from.y + 1
  if not is_near or to == from { return false }
  if to.x == from.x or to.y == from.y { return @stop(from, to) is none }
  @can_step_by_way_of(from, Cell { ..from, x: to.x }, to)
    and @can_step_by_way_of(from, Cell { ..from, y: to.y }, to)
}

fn Walker.can_step_by_way_of(self, from: Cell, corner: Cell, to: Cell) -> Bool {
  @stop(from, corner) is none and @stop(corner, to) is none
}

// Returns what stops a side step, or none if it's allowed. Allowed steps have to lead to `from`,
// so the only cells under the body there that can stop it are obstacles that it started on. That
// leaves just its leading edge to read.
pub fn Walker.stop(self, from: Cell, to: Cell) -> Stop? {
  (dx, dy) = (to.x - from.x, to.y - from.y)
  if @has_obstacle_ahead(to, dx, dy) { return :obstacle }

  var is_unknown = false
  for across in -@body.reach..@body.reach + 1 {
    ahead = @body.half_width(across)
    cell = if dy == 0 {
      Cell { x: to.x + dx * ahead, y: to.y + across }
    } else {
      Cell { x: to.x + across, y: to.y + dy * ahead }
    }

    match @state(cell) {
      :free => {}
      :occupied => return :obstacle
      :unknown => if not @covers(@start, cell) { is_unknown = true }
    }
  }

  if is_unknown { :unknown } else { none }
}

// Whether an obstacle that the body started on is under its front half, once it has stepped to
// `to`. That half has the row or column of its middle, and the step backs away from all the rest.
fn Walker.has_obstacle_ahead(self, to: Cell, dx: Int, dy: Int) -> Bool {
  reach = @body.reach
  if (to.x - @start.x).abs() > 2 * reach or (to.y - @start.y).abs() > 2 * reach { return false }

  bottom = if dy > 0 { 0 } else { -reach }
  top = if dy < 0 { 0 } else { reach }
  for row in bottom..top + 1 {
    left = if dx > 0 { 0 } else { -@body.half_width(row) }
    right = if dx < 0 { 0 } else { @body.half_width(row) }
    if @obstacles.has_any_in_run(to.y + row, to.x + left, to.x + right) { return true }
  }

  false
}

fn Walker.covers(self, middle: Cell, cell: Cell) -> Bool {
  @body.covers(cell.x - middle.x, cell.y - middle.y)
}

fn Walker.state(self, cell: Cell) -> State { state_of(@ring.get(cell)) }
