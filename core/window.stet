// Cells, and the rectangle of them that's in view.

// The sensor and its rays stay within this many cells of (0, 0), which keeps the arithmetic on rays
// exact in 64 bits. That's 34,000 km with cells of a millimeter.
pub const world_radius = 1 << 35

const max_side = 1 << 24  // A square of this side has as many cells as a list can hold.

// A window that's centered on the world's last cell reaches past it.
pub type Coordinate = Int where -2 * world_radius <= it <= 2 * world_radius
pub type Side = Int where 1 <= it <= max_side

// Cells are numbered in the world and not in the window, so scrolling never renames one.
pub data Cell { x: Int, y: Int }

pub data Window { left: Coordinate, bottom: Coordinate, width: Side, height: Side }

// The first column past the window.
pub fn Window.right(self) -> Int { @left + @width }

// The first row past the window.
pub fn Window.top(self) -> Int { @bottom + @height }

pub fn Window.has(self, cell: Cell) -> Bool {
  @left <= cell.x < @right() and @bottom <= cell.y < @top()
}

pub fn is_outside(cell: Cell, hole: Window?) -> Bool { not (hole is some(area) and area.has(cell)) }

// Whether `next` shares a side or a corner with `cell`, and is between it and `goal` on both axes.
pub spec fn is_step_toward(cell: Cell, next: Cell, goal: Cell) -> Bool {
  max((next.x - cell.x).abs(), (next.y - cell.y).abs()) == 1
    and min(cell.x, goal.x) <= next.x <= max(cell.x, goal.x)
    and min(cell.y, goal.y) <= next.y <= max(cell.y, goal.y)
}

// Whether a cell comes before (x, y) when cells are listed row by row.
pub spec fn is_before(cell: Cell, x: Int, y: Int) -> Bool {
  cell.y < y or (cell.y == y and cell.x < x)
}

pub spec fn precedes(cell: Cell, other: Cell) -> Bool { is_before(cell, other.x, other.y) }

// Where a cell comes in a list of the whole view.
pub spec fn index_of(x: Int, y: Int, view: Window) -> Int {
  (y - view.bottom) * view.width + x - view.left
}

// The order is strict, so no cell is repeated.
pub spec fn is_row_by_row(cells: [Cell]) -> Bool {
  every i in 0..cells.size {
    every j in 0..i { precedes(cells[j], cells[i]) }
  }
}
