// What it costs to get to each cell that a search has reached.

import ./window { Cell, Window }

// The largest window has 2^48 cells, so no cheapest route costs this much.
pub const max_cost = 1 << 51

pub type Cost = Int where 0 <= it <= max_cost

// A row stays empty until it's needed, so a short search doesn't pay for the whole window.
pub type CostMap { pub readonly window: Window, rows: List<List<Cost?>> }
  claim @rows.size == @window.height
  claim every row in @rows { row.size == 0 or row.size == @window.width }

pub fn CostMap.new(window: Window) -> CostMap {
  claim result.window == window
  claim every cell: Cell { result.get(cell) is none }

  CostMap { window, rows: List.filled(window.height, List<Cost?>()) }
}

pub fn CostMap.get(self, cell: Cell) -> Cost? {
  if not @window.has(cell) { return none }
  try @rows[cell.y - @window.bottom].get(cell.x - @window.left)
}

pub fn CostMap.set(edit self, cell: Cell, cost: Cost) {
  require @window.has(cell)
  claim @window == old @window
  claim every other: Cell {
    @get(other) == if other == cell { cost } else { (old self).get(other) }
  }

  claim @count() == (old self).count() + Int((old self).get(cell) is none)
  claim @total() == (old self).total() + cost - ((old self).get(cell) else 0)

  edit row = @rows[cell.y - @window.bottom]
  if row.is_empty() { row = List<Cost?>.filled(@window.width, none) }
  row[cell.x - @window.left] = cost
}

// How many cells have a cost.
pub spec fn CostMap.count(self) -> Int {
  opaque

  claim 0 <= result <= 1 << 48

  prove every row in @rows { row.count(cost => cost is not none) <= 1 << 24 }

  @rows.sum(row => row.count(cost => cost is not none))
}

pub spec fn CostMap.total(self) -> Int {
  opaque

  claim result >= 0

  @rows.sum(row => row.sum(cost => cost else 0))
}
