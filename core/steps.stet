// Which steps a round body may take, on its way along one route.

import ./body { Body, is_round }
import ./cell_set { CellSet }
import ./evidence { State, state_of }
import ./ring { Ring }
import ./rules {
  Rules, a_side_step_keeps_standing, a_step_keeps_standing, distance, is_behind, is_side_step,
  lane_of, only_the_edge_is_new, what_a_step_leaves_behind,
}
import ./window { Cell }

// What a side step is stopped by. If there are cells of both kinds, it's an obstacle.
pub type Stop = unknown | obstacle

pub type Walker {
  pub readonly ring: read Ring,
  pub readonly body: Body,
  pub readonly start: Cell,  // This can be anywhere, since the window may have moved on.
  pub readonly here: Cell,   // Where the steps begin, which may be partway along the route.
  obstacles: CellSet,        // The occupied cells that the body covers here.
  unexplored: List<Cell>,    // The unknown ones that it covers here, and didn't at the start.
}
  claim @ring.window.has(@here)
  claim every cell: Cell { @obstacles.has(cell) == @rules().stands_on(cell, @here) }
  claim every cell: Cell { @unexplored.has(cell) == @rules().is_unexplored(cell, @here) }

pub spec fn Walker.rules(self) -> Rules { Rules { ring: @ring, body: @body, start: @start } }

pub spec fn Walker.can_stand(self, middle: Cell) -> Bool { @rules().can_stand(middle, @here) }

pub fn Walker.new(ring: Ring, take body: Body, start: Cell, here: Cell) -> Walker {
  require ring.window.has(here)
  claim identical(result.rules(), Rules { ring, body, start }) and result.here == here

  spec rules = Rules { ring, body, start }
  prove every cell: Cell {
    rules.covers(here, cell)
      == ((cell.y - here.y).abs() <= body.reach
        and (cell.x - here.x).abs() <= body.half_width(cell.y - here.y))
  }

  var obstacles = CellSet.new(ring.window), unexplored = List<Cell>()
  for dy in -body.reach..body.reach + 1 {
    half_width = body.half_width(dy)
    for dx in -half_width..half_width + 1 {
      invariant every other: Cell {
        obstacles.has(other)
          == (window.is_before(other, here.x + dx, here.y + dy) and rules.stands_on(other, here))
      }

      invariant every other: Cell {
        unexplored.has(other)
          == (window.is_before(other, here.x + dx, here.y + dy)
            and rules.is_unexplored(other, here))
      }

      cell = Cell { x: here.x + dx, y: here.y + dy }
      match state_of(ring.get(cell)) {
        :free => {}
        :occupied => obstacles.add(cell)
        :unknown => if not covers(body, start, cell) { unexplored.push(cell) }
      }
    }
  }

  Walker { ring, body, start, here, obstacles, unexplored }
}

// Returns the first position after `reached` whose cell isn't an allowed step from the one before.
pub fn Walker.first_bad_step(self, cells: [Cell], reached: Size) -> Size? {
  proved require cells.get(reached) == @here
  claim @rules().is_first_bad_step(result, cells, reached)

  for at in reached + 1..cells.size {
    if not @can_step(cells[at - 1], cells[at]) { return at }
    proof a_step_keeps_standing(@rules(), cells[at - 1], cells[at], @here)
  }

  none
}

// `to` can be any cell.
pub fn Walker.can_step(self, from: Cell, to: Cell) -> Bool {
  proved require @can_stand(from)
  claim result == @rules().allows(from, to)

  is_near = from.x - 1 <= to.x <= from.x + 1 and from.y - 1 <= to.y <= from.y + 1
  if not is_near or to == from { return false }
  if to.x == from.x or to.y == from.y { return @stop(from, to) is none }
  @can_step_by_way_of(from, Cell { ..from, x: to.x }, to)
    and @can_step_by_way_of(from, Cell { ..from, y: to.y }, to)
}

fn Walker.can_step_by_way_of(self, from: Cell, corner: Cell, to: Cell) -> Bool {
  proved require @can_stand(from), is_side_step(from, corner), is_side_step(corner, to)
  claim result == @rules().allows_by_way_of(from, corner, to)

  if @stop(from, corner) is not none { return false }
  proof a_side_step_keeps_standing(@rules(), from, corner, @here)
  @stop(corner, to) is none
}

// Returns what stops a side step, or none if it's allowed. Allowed steps have to lead to `from`,
// so the only cells under the body there that can stop it are those that were noted at `here`. That
// leaves just its leading edge to read.
pub fn Walker.stop(self, from: Cell, to: Cell) -> Stop? {
  spec rules = @rules()

  proved require @can_stand(from), is_side_step(from, to)
  claim (result == :obstacle) == rules.meets_obstacle(from, to)
  claim (result is none) == rules.allows_side_step(from, to)

  proof only_the_edge_is_new(rules, from, to)
  if @has_obstacle_ahead(from, to) { return :obstacle }

  var is_unknown = @has_unexplored_under(to)
  for across in -@body.reach..@body.reach + 1 {
    invariant every other: Cell {
      if rules.is_on_edge(other, from, to) and lane_of(other, from, to) < across {
        rules.state(other) != :occupied and (is_unknown or not rules.is_unexplored(other, to))
      }
    }

    cell = @edge_cell(from, to, across)
    match @state(cell) {
      :free => {}
      :occupied => return :obstacle
      :unknown => if not covers(@body, @start, cell) { is_unknown = true }
    }
  }

  // An unknown cell that stops the step is on the leading edge, or was under the body at `here`.
  prove every cell: Cell {
    if rules.is_unexplored(cell, to) { is_unknown }
  }

  if is_unknown { :unknown } else { none }
}

// The foremost cell under the body after a side step, in the row or column that's `across` from
// its middle's.
fn Walker.edge_cell(self, from: Cell, to: Cell, across: Int) -> Cell {
  proved require @rules().is_in_bounds(from), is_side_step(from, to), across.abs() <= @body.reach
  claim @rules().is_on_edge(result, from, to) and lane_of(result, from, to) == across
  claim (result.x - to.x).abs() <= 1000 and (result.y - to.y).abs() <= 1000
  claim every cell: Cell {
    if @rules().is_on_edge(cell, from, to) and lane_of(cell, from, to) == across { cell == result }
  }

  ahead = @body.half_width(across)
  if to.y == from.y {
    Cell { x: to.x + (to.x - from.x) * ahead, y: to.y + across }
  } else {
    Cell { x: to.x + across, y: to.y + (to.y - from.y) * ahead }
  }
}

// Whether an obstacle that the body covers at `here` is under its front half, once it has stepped
// to `to`. That half has the row or column of its middle, and the step backs away from all the
// rest.
fn Walker.has_obstacle_ahead(self, from: Cell, to: Cell) -> Bool {
  spec rules = @rules()

  proved require @rules().is_in_bounds(from), is_side_step(from, to)
  claim result == any cell: Cell {
    rules.stands_on(cell, @here) and rules.is_obstacle(cell, from, to)
  }

  prove every cell: Cell {
    rules.is_obstacle(cell, from, to)
      == (rules.state(cell) == :occupied
        and not is_behind(cell, from, to)
        and (cell.y - to.y).abs() <= @body.reach
        and (cell.x - to.x).abs() <= @body.half_width(cell.y - to.y))
  } by {
    is_round(@body, cell.x - to.x, cell.y - to.y)
    what_a_step_leaves_behind(from, to, cell)
  }

  prove every cell: Cell {
    if rules.stands_on(cell, @here) {
      (cell.x - @here.x).abs() <= @body.reach and (cell.y - @here.y).abs() <= @body.reach
    }
  }

  reach = @body.reach
  if (to.x - @here.x).abs() > 2 * reach or (to.y - @here.y).abs() > 2 * reach { return false }

  bottom = if to.y > from.y { 0 } else { -reach }
  top = if to.y < from.y { 0 } else { reach }
  for row in bottom..top + 1 {
    left = if to.x > from.x { 0 } else { -@body.half_width(row) }
    right = if to.x < from.x { 0 } else { @body.half_width(row) }
    if @obstacles.has_any_in_run(to.y + row, to.x + left, to.x + right) { return true }
  }

  false
}

// Whether an unknown cell that the body covers at `here` stops a step to `to`.
fn Walker.has_unexplored_under(self, to: Cell) -> Bool {
  spec rules = @rules()

  claim result == any cell: Cell { rules.is_unexplored(cell, @here) and rules.covers(to, cell) }

  for cell in @unexplored {
    if covers(@body, to, cell) { return true }
  }

  false
}

// `middle` can be any cell, so it's only subtracted once it's known to be near.
fn covers(body: Body, middle: Cell, cell: Cell) -> Bool {
  proved require cell.x.abs() <= 1 << 40, cell.y.abs() <= 1 << 40
  claim result == (distance(middle, cell) <= body.farthest)

  cell.x - body.reach <= middle.x <= cell.x + body.reach
    and cell.y - body.reach <= middle.y <= cell.y + body.reach
    and body.covers(cell.x - middle.x, cell.y - middle.y)
}

fn Walker.state(self, cell: Cell) -> State { state_of(@ring.get(cell)) }
