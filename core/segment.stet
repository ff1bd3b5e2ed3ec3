// Finds the cells that a straight line crosses. It works in whole numbers, so rounding can't make
// it skip a cell or overrun the line's end.

part proofs/segment

import ./cell_set { CellSet }
import ./window { Cell, world_radius }

const units_per_cell = 1 << 13

// A position along one axis. It's odd, so it's never on the edge between two cells, and a segment
// can't run along one.
pub type Position = Int
  where it % 2 != 0 and -world_radius * units_per_cell < it < world_radius * units_per_cell

pub data Spot { x: Position, y: Position }
pub data Segment { start: Spot, end: Spot }

// Takes a distance from 0 in cells, and returns a position in the same cell, within 1/8192 of a
// cell of it. Returns none if it's outside the world, or isn't a number.
pub fn position_of(cells: F64) -> Position? {
  limit = world_radius * units_per_cell / 2
  pairs = try (cells * F64(units_per_cell / 2)).floor().to_int(-limit, limit - 1)
  2 * pairs + 1
}

pub fn Spot.cell(self) -> Cell {
  Cell { x: @x.floor_div(units_per_cell), y: @y.floor_div(units_per_cell) }
}

// Whether a cell is in the rectangle of cells that has the segment's ends in opposite corners.
pub spec fn Segment.spans(self, cell: Cell) -> Bool {
  min(@start.cell().x, @end.cell().x) <= cell.x <= max(@start.cell().x, @end.cell().x)
    and min(@start.cell().y, @end.cell().y) <= cell.y <= max(@start.cell().y, @end.cell().y)
}

// Whether the segment has a point inside a cell.
pub spec fn Segment.crosses(self, cell: Cell) -> Bool {
  @spans(cell) and (@start == @end or @splits(cell.x, cell.y))
}

// Whether a cell has corners on both sides of the line that the segment is part of.
spec fn Segment.splits(self, x: Int, y: Int) -> Bool {
  opaque
  (@side(x, y) < 0 or @side(x + 1, y) < 0 or @side(x, y + 1) < 0 or @side(x + 1, y + 1) < 0)
    and (@side(x, y) > 0 or @side(x + 1, y) > 0 or @side(x, y + 1) > 0 or @side(x + 1, y + 1) > 0)
}

// Positive if a cell's bottom left corner is to the right of the line, and negative to its left.
spec fn Segment.side(self, x: Int, y: Int) -> Int {
  (x * units_per_cell - @start.x) * (@end.y - @start.y)
    - (y * units_per_cell - @start.y) * (@end.x - @start.x)
}

pub proof fn crosses_its_end(segment: Segment) {
  claim segment.crosses(segment.end.cell())

  end_splits_its_cell(segment)
}

// Adds each cell of the set's window that the segment crosses. A cell that it only touches at a
// corner isn't crossed. The work depends on the window's size, however long the segment is.
pub fn Segment.trace(self, edit crossed: CellSet) {
  claim crossed.window == old crossed.window
  claim every cell: Cell {
    crossed.has(cell) == ((old crossed).has(cell) or (crossed.window.has(cell) and @crosses(cell)))
  }

  (low, high) = if @start.y <= @end.y { (@start, @end) } else { (@end, @start) }
  spec upward = Segment { start: low, end: high }
  prove every cell: Cell { @crosses(cell) == upward.crosses(cell) }

  // Only the cells between the two ends can be crossed.
  left = max(min(low.cell().x, high.cell().x), crossed.window.left)
  right = min(max(low.cell().x, high.cell().x) + 1, crossed.window.right())
  bottom = max(low.cell().y, crossed.window.bottom)
  top = min(high.cell().y + 1, crossed.window.top())
  if left >= right or bottom >= top { return }

  rise = high.y - low.y
  if rise == 0 {
    prove every cell: Cell { upward.crosses(cell) == upward.spans(cell) } by {
      level_segment_crosses_its_span(upward, cell)
    }

    crossed.add_run(bottom, left, right)
    return
  }

  // In each row, the line covers the columns between where it meets the lower and the upper edge.
  run = high.x - low.x
  denominator = rise * units_per_cell
  proof line_stays_in_range(upward, bottom)
  step = Fraction.of(i128(run) * units_per_cell, denominator)
  var lower =
    Fraction.of(i128(low.x) * rise + i128(bottom * units_per_cell - low.y) * run, denominator)

  for y in bottom..top {
    // Adding up steps never drifts from where the line really meets each row.
    invariant lower.equals(upward.numerator(y), denominator)
    invariant every cell: Cell {
      crossed.has(cell)
        == ((old crossed).has(cell)
          or (cell.y < y and crossed.window.has(cell) and upward.crosses(cell)))
    }

    proof floor_stays_in_range(lower, upward.numerator(y), denominator)
    upper = lower.plus(step, denominator)
    from = min(lower.floor, upper.floor)
    to = max(lower.ceiling(), upper.ceiling())
    prove every x: Int { upward.splits(x, y) == (from <= x < to) } by {
      splits_between_crossings(upward, x, y, lower, upper)
    }

    crossed.add_run(y, max(from, left), min(to, right))
    lower = upper
  }
}

// The flattest line gets no further than this from column 0, within the rows of its segment.
const max_columns = 1 << 51

// A number of columns, `floor + remainder / denominator`. Adding these saves a division in each
// row.
type Fraction { floor: Int, remainder: Int }

fn Fraction.of(numerator: i128, denominator: Int) -> Fraction {
  require denominator > 0
  proved require -max_columns * denominator <= numerator <= max_columns * denominator
  claim result.equals(numerator, denominator) and result.floor.abs() <= max_columns

  floor = numerator.floor_div(denominator)
  Fraction { floor: Int(floor), remainder: Int(numerator - floor * denominator) }
}

fn Fraction.plus(self, other: Fraction, denominator: Int) -> Fraction {
  proved require 0 <= @remainder < denominator <= 1 << 62, 0 <= other.remainder < denominator
  proved require @floor.abs() <= max_columns, other.floor.abs() <= max_columns

  remainder = @remainder + other.remainder
  carry = Int(remainder >= denominator)
  Fraction { floor: @floor + other.floor + carry, remainder: remainder - carry * denominator }
}

fn Fraction.ceiling(self) -> Int {
  proved require @floor < Int.max_value()

  @floor + Int(@remainder > 0)
}
