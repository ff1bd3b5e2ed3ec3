// What it costs to get to each cell that a search has reached.

import ./window { Cell, Window }

// A cheapest route has no more steps than the largest window has cells.
pub type Cost = Int where 0 <= it <= 7 << 48

// A row stays empty until it's needed, so a short search doesn't pay for the whole window.
pub type CostMap { pub readonly window: Window, rows: List<List<Cost?>> }

pub fn CostMap.new(window: Window) -> CostMap {
  CostMap { window, rows: List.filled(window.height, List<Cost?>()) }
}

pub fn CostMap.get(self, cell: Cell) -> Cost? {
  if not @window.has(cell) { return none }
  try @rows[cell.y - @window.bottom].get(cell.x - @window.left)
}

pub fn CostMap.set(edit self, cell: Cell, cost: Cost) {
  require @window.has(cell)

  edit row = @rows[cell.y - @window.bottom]
  if row.is_empty() { row = List<Cost?>.filled(@window.width, none) }
  row[cell.x - @window.left] = cost
}
