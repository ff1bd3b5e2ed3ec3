// The evidence for the cells in view. Rows and columns wrap around in memory, so a cell stays where
// it is when the window scrolls, and only the cells that leave are touched.

import ./evidence { Evidence }
import ./window { Cell, Coordinate, Side, Window, is_before, precedes, world_radius }

pub type Ring {
  pub readonly window: Window,
  anchor: Cell,  // The cell in view that's stored at rows[0][0].
  rows: List<List<Evidence?>>,
}
  claim @window.has(@anchor) and @rows.size == @window.height
  claim every row in @rows { row.size == @window.width }

pub fn Ring.new(window: Window) -> Ring {
  claim result.window == window
  claim every cell: Cell { result.get(cell) is none }

  Ring {
    window,
    anchor: Cell { x: window.left, y: window.bottom },
    rows: List.filled(window.height, List<Evidence?>.filled(window.width, none)),
  }
}

// Returns none for a cell that has no evidence, or is out of view.
pub fn Ring.get(self, cell: Cell) -> Evidence? {
  if not @window.has(cell) { return none }
  @rows[slot(cell.y, @anchor.y, @window.height)][slot(cell.x, @anchor.x, @window.width)]
}

pub fn Ring.set(edit self, cell: Cell, evidence: Evidence?) {
  require @window.has(cell)
  claim @window == old @window
  claim every other: Cell {
    @get(other) == if other == cell { evidence } else { (old self).get(other) }
  }

  @rows[slot(cell.y, @anchor.y, @window.height)][slot(cell.x, @anchor.x, @window.width)] = evidence
}

// Whether a list has each cell that lost its evidence between two rings, once, and no other cell.
// They have to go row by row.
pub spec fn are_forgotten(forgotten: [(Cell, Evidence)], before: Ring, after: Ring) -> Bool {
  (every entry in forgotten {
    before.get(entry.0) == entry.1 and after.get(entry.0) is none
  })
    and (every cell: Cell {
      before.get(cell) is none
        or after.get(cell) is not none
        or any entry in forgotten { entry.0 == cell }
    })
    and every i in 0..forgotten.size {
      every j in 0..i { precedes(forgotten[j].0, forgotten[i].0) }
    }
}

// Moves the window's corner. Returns the cells that left the view with evidence, row by row.
pub fn Ring.scroll(edit self, left: Coordinate, bottom: Coordinate) -> List<(Cell, Evidence)> {
  claim @window == Window { ..old @window, left, bottom }
  claim every cell: Cell {
    @get(cell) == if @window.has(cell) { (old self).get(cell) } else { none }
  }

  claim are_forgotten(result, old self, self)

  from = @window
  to = Window { ..from, left, bottom }
  var forgotten = List<(Cell, Evidence)>()
  for y in from.bottom..from.top() {
    invariant every cell: Cell {
      @get(cell) == if cell.y < y and not to.has(cell) { none } else { (old self).get(cell) }
    }

    (start, end) = leaving_columns(from, to, y)
    for x in start..end {
      invariant are_forgotten(forgotten, old self, self)
      invariant every other: Cell {
        @get(other)
          == if is_before(other, x, y) and not to.has(other) { none } else { (old self).get(other) }
      }

      cell = Cell { x, y }
      if @get(cell) is some(evidence) {
        forgotten.push((cell, evidence))
        @set(cell, none)
      }
    }
  }

  // The cells that enter take over the slots that were just emptied.
  spec emptied = self
  @anchor = Cell {
    x: moved_anchor(@anchor.x, left, to.width),
    y: moved_anchor(@anchor.y, bottom, to.height),
  }

  @window = to
  prove every cell: Cell {
    if to.has(cell) {
      @get(cell) == emptied.get(emptied.cell_in_slot_of(cell, self))
    }
  }

  forgotten
}

// Where a row or a column is stored.
fn slot(at: Int, anchor: Int, size: Side) -> Int {
  proved require -size < at - anchor < size

  if at >= anchor { at - anchor } else { at - anchor + size }
}

// Returns the range of the cells in row y that are in `from` and not in `to`.
fn leaving_columns(from: Window, to: Window, y: Int) -> (Int, Int) {
  if not (to.bottom <= y < to.top()) { return (from.left, from.right()) }
  if to.left >= from.left { return (from.left, min(to.left, from.right())) }
  (max(to.right(), from.left), from.right())
}

// Returns the row or column from `start` on that shares the old anchor's slot.
fn moved_anchor(anchor: Int, start: Coordinate, size: Side) -> Int {
  proved require -4 * world_radius < anchor < 4 * world_radius
  claim start <= result < start + size
  claim if start - size <= anchor < start + 2 * size {
    result == anchor or result == anchor + size or result == anchor - size
  }

  start + (anchor - start).floor_mod(size)
}

// The cell that this ring keeps where another of the same size keeps `cell`.
spec fn Ring.cell_in_slot_of(self, cell: Cell, other: Ring) -> Cell {
  x = @anchor.x + slot(cell.x, other.anchor.x, @window.width)
  y = @anchor.y + slot(cell.y, other.anchor.y, @window.height)
  Cell {
    x: if x < @window.right() { x } else { x - @window.width },
    y: if y < @window.top() { y } else { y - @window.height },
  }
}
