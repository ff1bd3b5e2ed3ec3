// A set of a window's cells, with one bit for each.

import bitset { BitSet }
import ./window { Cell, Window, is_outside }

pub type CellSet { pub readonly window: Window, rows: List<BitSet> }
  claim @rows.size == @window.height
  claim every row in @rows {
    every offset: Int {
      if row.has(offset) { offset < @window.width }
    }
  }

pub fn CellSet.new(window: Window) -> CellSet {
  claim result.window == window
  claim every cell: Cell { not result.has(cell) }

  CellSet { window, rows: List.filled_by(window.height, _ => BitSet.new()) }
}

pub fn CellSet.has(self, cell: Cell) -> Bool {
  @window.has(cell) and @rows[cell.y - @window.bottom].has(cell.x - @window.left)
}

// Whether it has a cell of row y in the columns `from..=to`, which can be outside the window.
pub fn CellSet.has_any_in_run(self, y: Int, from: Int, to: Int) -> Bool {
  proved require from.abs() <= 1 << 40
  claim result == any cell: Cell { cell.y == y and from <= cell.x <= to and @has(cell) }

  if not (@window.bottom <= y < @window.top()) { return false }
  offset = @rows[y - @window.bottom].first_from(from - @window.left) else return false
  prove @has(Cell { x: @window.left + offset, y })
  @window.left + offset <= to
}

// Adds the cells of row y in the columns `from..to`, which have to be in the window if there are
// any.
pub fn CellSet.add_run(edit self, y: Int, from: Int, to: Int) {
  require @window.bottom <= y < @window.top(), @window.left <= from, to <= @window.right()
  claim @window == old @window
  claim every cell: Cell {
    @has(cell) == ((old self).has(cell) or (cell.y == y and from <= cell.x < to))
  }

  edit row = @rows[y - @window.bottom]
  for x in from..to { row.add(x - @window.left) }
}

// Adds the cells of a run that aren't in the hole.
pub fn CellSet.add_run_outside(edit self, hole: Window?, y: Int, from: Int, to: Int) {
  require @window.bottom <= y < @window.top(), @window.left <= from, to <= @window.right()
  claim @window == old @window
  claim every cell: Cell {
    @has(cell)
      == ((old self).has(cell) or (cell.y == y and from <= cell.x < to and is_outside(cell, hole)))
  }

  if hole is some(area) and area.bottom <= y < area.top() {
    @add_run(y, from, min(to, area.left))
    @add_run(y, max(from, area.right()), to)
  } else {
    @add_run(y, from, to)
  }
}

pub fn CellSet.add(edit self, cell: Cell) {
  require @window.has(cell)
  claim @window == old @window
  claim every other: Cell { @has(other) == ((old self).has(other) or other == cell) }

  @rows[cell.y - @window.bottom].add(cell.x - @window.left)
}

// Returns the cells of row y in order, as their distances from the window's left side.
pub fn CellSet.offsets_in_row(self, y: Int) -> List<Size> {
  require @window.bottom <= y < @window.top()
  claim every offset in result {
    offset < @window.width and @has(Cell { x: @window.left + offset, y })
  }

  claim every cell: Cell {
    if cell.y == y and @has(cell) { result.has(cell.x - @window.left) }
  }

  claim every i in 0..result.size {
    every j in 0..i { result[j] < result[i] }
  }

  @rows[y - @window.bottom].list()
}
