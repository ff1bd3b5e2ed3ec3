// The cells that a round body covers when it stands at a cell's middle.

pub const max_radius = 1000  // In cells.

// Distances are counted in half cells, so that their squares are whole numbers.
pub type SquaredDistance = Int where 0 <= it <= 4 * max_radius * max_radius

pub type Body {
  pub readonly farthest: SquaredDistance,  // It covers the cells whose nearest point is this near.
  pub readonly reach: Int,                 // How many rows it covers on each side of its own.
  half_widths: List<Int>,
}
  claim 0 <= @reach <= max_radius and is_last_within(@reach, @farthest)
  claim @half_widths.size == @reach + 1
  claim every row, half_width in @half_widths {
    0 <= half_width <= @reach and is_last_within(half_width, @farthest - gap_squared(row))
  }

// Takes a radius in cells. Returns none if it isn't a number from 0 to `max_radius`.
pub fn Body.of(radius: F64) -> Body? {
  claim (result is not none) == (0.0 <= radius <= 1000.0)
  claim if result is some(body) { body.farthest == farthest_within(radius) }

  if not (0.0 <= radius <= F64(max_radius)) { return none }
  farthest = farthest_within(radius)
  reach = cells_within(farthest)
  half_widths = List.filled_by(reach + 1, row => cells_within(farthest - squared_gap(row)))
  Body { farthest, reach, half_widths }
}

// Whether it covers the cell that's this many columns and rows from its own.
pub fn Body.covers(self, dx: Int, dy: Int) -> Bool {
  claim result == (squared_distance(dx, dy) <= @farthest)

  -@reach <= dy <= @reach and -@half_width(dy) <= dx <= @half_width(dy)
}

// How many cells it covers on each side of its own column, in the row that's `dy` from its own.
// It's round, so the same goes with rows and columns swapped.
pub fn Body.half_width(self, dy: Int) -> Int {
  require -@reach <= dy <= @reach
  claim 0 <= result <= @reach <= max_radius

  @half_widths[dy.abs()]
}

// Returns the greatest squared distance that's less than the radius's, or 0 for the body's own
// cell. Squaring a float would round, and could leave out a cell that's only just within the
// radius. One of half a cell or more is a whole number of 2^-53 cells, so this is exact.
fn farthest_within(radius: F64) -> SquaredDistance {
  proved require 0.0 <= radius <= F64(max_radius)

  units = i128((radius * F64(1 << 53)).to_int(0, max_radius << 53) else panic("a bad radius"))
  Int(max(units * units - 1, 0) >> 104)
}

// From a cell's middle to the nearest edge of the row or column that's `offset` away.
fn squared_gap(offset: Int) -> Int {
  proved require 0 <= offset <= max_radius
  claim result == gap_squared(offset)

  gap = max(2 * offset - 1, 0)
  gap * gap
}

// The greatest offset whose squared gap is no more than this.
fn cells_within(squared: SquaredDistance) -> Int {
  claim 0 <= result <= max_radius and is_last_within(result, squared)

  (squared.isqrt() + 1) / 2
}

// From a cell's middle to the nearest point of the cell that's this many columns and rows away.
pub spec fn squared_distance(dx: Int, dy: Int) -> Int {
  opaque
  gap_squared(dx.abs()) + gap_squared(dy.abs())
}

spec fn gap_squared(offset: Int) -> Int {
  opaque

  claim result >= 0

  if offset <= 0 { 0 } else { (2 * offset - 1) * (2 * offset - 1) }
}

spec fn is_last_within(offset: Int, squared: Int) -> Bool {
  gap_squared(offset) <= squared < gap_squared(offset + 1)
}

proof fn gaps_grow(a: Int, b: Int) {
  about gap_squared(a), gap_squared(b)
  claim if 0 <= a < b { gap_squared(a) < gap_squared(b) }
}

// The half widths say which cells are covered, by rows and by columns.
pub proof fn is_round(body: Body, dx: Int, dy: Int) {
  spec is_covered = squared_distance(dx, dy) <= body.farthest

  claim is_covered == (dy.abs() <= body.reach and dx.abs() <= body.half_width(dy))
  claim is_covered == (dx.abs() <= body.reach and dy.abs() <= body.half_width(dx))
  claim body.half_width(0) == body.reach
}

// This holds however far away a cell is, even if that doesn't fit in an Int.
pub proof fn covers_only_within_reach(body: Body, dx: Int, dy: Int) {
  claim if squared_distance(dx, dy) <= body.farthest {
    dx.abs() <= body.reach and dy.abs() <= body.reach
  }
}
