// Finds the cells that a straight line crosses. It works in whole numbers, so rounding can't make
// it skip a cell or overrun the line's end.

part proofs/axes, proofs/ends, proofs/gaps, proofs/lines, proofs/rounding, proofs/trace

import ./cell_set { CellSet }
import ./window { Cell, Coordinate, Window, is_outside, is_step_toward, world_radius }

const units_per_cell = 1 << 13

// A segment has to get this many units inside a cell to cross it. Rounding its ends moves it by up
// to one unit, and the other allows for errors in floating point.
const hair = 2

// A position along one axis. It's never on the edge between two cells, so a segment can't run along
// one.
pub type Position = Int
  where it % units_per_cell != 0
    and -world_radius * units_per_cell < it < world_radius * units_per_cell

pub data Spot { x: Position, y: Position }
pub data Segment { start: Spot, end: Spot, course: Course }

// The axis that a segment is almost parallel to, if there's one.
pub type Course = along_x | along_y | neither

// Takes how far a segment goes on each axis, in cells. That has to be before its ends are rounded,
// since a short one that leaves an edge can then look like one that follows it.
pub fn Course.of(run: F64, rise: F64) -> Course {
  if is_along(run, rise) { :along_x } else if is_along(rise, run) { :along_y } else { :neither }
}

fn is_along(forward: F64, sideways: F64) -> Bool {
  forward.abs() >= 1.0 / 4096.0 and forward.abs() >= 4096.0 * sideways.abs()
}

// Takes a distance from 0 in cells, and returns the nearest position in the same cell, so a middle
// that's slightly off becomes exact. Returns none if it's outside the world, or isn't a number.
pub fn position_of(cells: F64) -> Position? {
  claim (result is not none) == (-F64(world_radius) <= cells < F64(world_radius))
  claim if result is some(position) { is_rounded_from(position, cells) }

  edge = (try cells.floor().to_int(-world_radius, world_radius - 1)) * units_per_cell
  half_units = try (cells * F64(2 * units_per_cell)).floor().to_int()
  half_units.ceil_div(2).clamp(edge + 1, edge + units_per_cell - 1)
}

// Whether a position is in the same cell as a distance from 0, and within 1/7,000 of a cell of it.
// Rounding really stays within one unit, but the prover allows for an error even in exact products.
// A distance that's within 1/10,000 of a cell of an edge stays less than a hair from it.
pub spec fn is_rounded_from(position: Position, cells: F64) -> Bool {
  F64(position.floor_div(units_per_cell)) == cells.floor()
    and (F64(position) - cells * F64(units_per_cell)).abs() <= F64(units_per_cell) / 7000.0
    and (if cells - cells.floor() <= 0.0001 { position.floor_mod(units_per_cell) < hair })
    and (if cells - cells.floor() >= 0.9999 {
      position.floor_mod(units_per_cell) > units_per_cell - hair
    })
}

pub fn Spot.cell(self) -> Cell {
  Cell { x: @x.floor_div(units_per_cell), y: @y.floor_div(units_per_cell) }
}

// Whether a cell is in the rectangle of cells that has the segment's ends in opposite corners.
pub spec fn Segment.spans(self, cell: Cell) -> Bool {
  min(@start.cell().x, @end.cell().x) <= cell.x <= max(@start.cell().x, @end.cell().x)
    and min(@start.cell().y, @end.cell().y) <= cell.y <= max(@start.cell().y, @end.cell().y)
}

// Whether the segment passes through a cell, and doesn't just graze a corner or touch it with an
// end.
pub spec fn Segment.crosses(self, cell: Cell) -> Bool {
  if @has_end_in(cell) { @enters(cell) } else { @spans(cell) and @splits(cell.x, cell.y) }
}

spec fn Segment.has_end_in(self, cell: Cell) -> Bool {
  cell == @start.cell() or cell == @end.cell()
}

// Whether the segment does more than touch a cell that it has an end in. It has to get a hair into
// the cell's column and its row, except that one that runs along an edge can stay on that edge.
fn Segment.enters(self, cell: Cell) -> Bool {
  proved require @has_end_in(cell)

  (@course == :along_y or gets_into(cell.x, @start.x, @end.x))
    and (@course == :along_x or gets_into(cell.y, @start.y, @end.y))
}

// Whether some position between two others is a hair inside a column or a row.
fn gets_into(at: Coordinate, from: Position, to: Position) -> Bool {
  max(from, to) >= at * units_per_cell + hair and min(from, to) <= (at + 1) * units_per_cell - hair
}

// Whether the line that the segment is part of gets 1/4096 of a cell inside a cell, or halfway
// across it. A line that runs beside an edge only does the second.
spec fn Segment.splits(self, x: Int, y: Int) -> Bool {
  opaque
  (left, right) = (x * units_per_cell, (x + 1) * units_per_cell)
  (bottom, top) = (y * units_per_cell, (y + 1) * units_per_cell)
  half = units_per_cell / 2
  inset = units_per_cell / 4096  // This isn't `hair`, so that the proofs check that too.
  @meets(left + inset, right - inset, bottom + inset, top - inset)
    or @meets(left + half, left + half, bottom, top)
    or @meets(left, right, bottom + half, bottom + half)
}

// Whether the line has a point in a rectangle, or on its outline.
spec fn Segment.meets(self, left: Int, right: Int, bottom: Int, top: Int) -> Bool {
  (a, b, c, d) = (@side(left, bottom), @side(right, bottom), @side(left, top), @side(right, top))
  min(min(a, b), min(c, d)) <= 0 <= max(max(a, b), max(c, d))
}

// Positive if a point is to the right of the line, and negative if it's to the left.
spec fn Segment.side(self, x: Int, y: Int) -> Int {
  (x - @start.x) * (@end.y - @start.y) - (y - @start.y) * (@end.x - @start.x)
}

// A cell that's wholly on one side of the line, or that only touches it, is left alone unless the
// segment has an end there.
pub proof fn a_touch_is_no_crossing(segment: Segment, cell: Cell) {
  spec (left, right) = (cell.x * units_per_cell, (cell.x + 1) * units_per_cell)
  spec (bottom, top) = (cell.y * units_per_cell, (cell.y + 1) * units_per_cell)
  spec (a, b) = (segment.side(left, bottom), segment.side(right, bottom))
  spec (c, d) = (segment.side(left, top), segment.side(right, top))

  require min(min(a, b), min(c, d)) >= 0 or max(max(a, b), max(c, d)) <= 0

  claim if segment.crosses(cell) { segment.has_end_in(cell) }

  if segment.spans(cell) and segment.start != segment.end {
    prove if segment.start.y == segment.end.y { bottom < segment.start.y < top }
    prove if segment.start.x == segment.end.x { left < segment.start.x < right }
    prove segment.start.x != segment.end.x and segment.start.y != segment.end.y
  }
}

// From the cell that a segment starts in, and any that it crosses, there's a step to the one that
// it ends in, or to a nearer one that it crosses. So its cells join up from end to end.
pub proof fn crossed_cells_join_up(segment: Segment, cell: Cell) {
  require segment.crosses(cell) or cell == segment.start.cell(), cell != segment.end.cell()
  claim any next: Cell {
    is_step_toward(cell, next, segment.end.cell())
      and (segment.crosses(next) or next == segment.end.cell())
  }

  spec end = segment.end.cell()
  spec x = cell.x + (end.x - cell.x).sign()
  spec y = cell.y + (end.y - cell.y).sign()
  a_neighbor_is_on_its_path(segment, cell, Cell { x, y })
}

// Adds each cell of the set's window that the segment crosses, if it's in the area and not in the
// hole. Those two are for the grid's margin. A sweep traces a ray with the square around its hit as
// the hole, for its full passes, and then with that square as the area, for its light ones.
//
// The work depends on how much of the area is in the window, however long the segment is.
pub fn Segment.trace(self, edit crossed: CellSet, area: Window, hole: Window? = none) {
  claim crossed.window == old crossed.window
  claim every cell: Cell {
    crossed.has(cell)
      == ((old crossed).has(cell)
        or (is_wanted(cell, crossed.window, area, hole) and @crosses(cell)))
  }

  (low, high) = if @start.y <= @end.y { (@start, @end) } else { (@end, @start) }
  spec upward = Segment { ..self, start: low, end: high }
  prove every cell: Cell { @crosses(cell) == upward.crosses(cell) }

  // Only the cells between the two ends can be crossed.
  left = max(min(low.cell().x, high.cell().x), max(crossed.window.left, area.left))
  right = min(max(low.cell().x, high.cell().x) + 1, min(crossed.window.right(), area.right()))
  bottom = max(low.cell().y, max(crossed.window.bottom, area.bottom))
  top = min(high.cell().y + 1, min(crossed.window.top(), area.top()))
  if left >= right or bottom >= top { return }

  // The ends' cells have their own rule, so the runs below leave them out.
  (west, east) = if low.x <= high.x { (low.cell(), high.cell()) } else { (high.cell(), low.cell()) }
  if is_wanted(west, crossed.window, area, hole) and @enters(west) { crossed.add(west) }
  if is_wanted(east, crossed.window, area, hole) and @enters(east) { crossed.add(east) }
  spec with_ends = crossed

  after_west = max(west.x + 1, left)
  before_east = min(east.x, right)
  rise = high.y - low.y
  if rise == 0 {
    prove every cell: Cell {
      if upward.spans(cell) { upward.splits(cell.x, cell.y) }
    } by {
      level_segment_splits_its_span(upward, cell)
    }

    crossed.add_run_outside(hole, bottom, after_west, before_east)
    return
  }

  // In each row, the line covers the columns between where it meets the lower and the upper edge,
  // except for one that it gets less than `min_depth` into. That's where it only grazes a corner.
  // These are all numbers of columns, times the denominator.
  run = high.x - low.x
  denominator = rise * units_per_cell
  min_depth = min(hair * (run.abs() + rise), units_per_cell / 2 * min(run.abs(), rise))
  lower = i128(low.x) * rise + i128(bottom * units_per_cell - low.y) * run
  to_first = min(run, 0) * units_per_cell + min_depth - 1
  to_last = max(run, 0) * units_per_cell - min_depth

  proof line_stays_in_range(upward, bottom)
  step = Fraction.of(i128(run) * units_per_cell, denominator)
  var first = Fraction.of(lower + to_first, denominator)
  var last = Fraction.of(lower + to_last, denominator)
  for y in bottom..top {
    // Adding up steps never drifts from where the line really meets each row, on the left.
    invariant first.equals(upward.numerator(y) + to_first, denominator)

    // Nor does it drift on the right.
    invariant last.equals(upward.numerator(y) + to_last, denominator)
    invariant every cell: Cell {
      crossed.has(cell)
        == (with_ends.has(cell)
          or (cell.y < y and is_wanted(cell, crossed.window, area, hole) and upward.crosses(cell)))
    }

    proof floor_stays_in_range(first, upward.numerator(y) + to_first, denominator)
    proof floor_stays_in_range(last, upward.numerator(y) + to_last, denominator)
    prove every x: Int { upward.splits(x, y) == (first.floor <= x <= last.floor) } by {
      splits_between_crossings(upward, x, y, first, last, min_depth)
    }

    from = if y == west.y { after_west } else { left }
    to = if y == east.y { before_east } else { right }
    crossed.add_run_outside(hole, y, max(first.floor, from), min(last.floor + 1, to))
    first = first.plus(step, denominator)
    last = last.plus(step, denominator)
  }
}

fn is_wanted(cell: Cell, window: Window, area: Window, hole: Window?) -> Bool {
  window.has(cell) and area.has(cell) and is_outside(cell, hole)
}

// The flattest line gets no further than this from column 0, within the rows of its segment.
const max_columns = 1 << 51

// A number of columns, `floor + remainder / denominator`. Adding these saves a division in each
// row.
type Fraction { floor: Int, remainder: Int }

fn Fraction.of(numerator: i128, denominator: Int) -> Fraction {
  require denominator > 0
  proved require -max_columns * denominator <= numerator <= max_columns * denominator
  claim result.equals(numerator, denominator) and result.floor.abs() <= max_columns

  floor = numerator.floor_div(denominator)
  Fraction { floor: Int(floor), remainder: Int(numerator - floor * denominator) }
}

fn Fraction.plus(self, other: Fraction, denominator: Int) -> Fraction {
  proved require 0 <= @remainder < denominator <= 1 << 62, 0 <= other.remainder < denominator
  proved require @floor.abs() <= max_columns, other.floor.abs() <= max_columns

  remainder = @remainder + other.remainder
  carry = Int(remainder >= denominator)
  Fraction { floor: @floor + other.floor + carry, remainder: remainder - carry * denominator }
}
