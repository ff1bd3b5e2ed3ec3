// Why the columns that `trace` works out for a row are the ones that the segment crosses.

part of segment

spec fn Fraction.equals(self, numerator: Int, denominator: Int) -> Bool {
  0 <= @remainder < denominator and @floor * denominator + @remainder == numerator
}

// The line meets the lower edge of row y at this many columns, over its rise times units_per_cell.
spec fn Segment.numerator(self, y: Int) -> Int {
  @start.x * (@end.y - @start.y) + (y * units_per_cell - @start.y) * (@end.x - @start.x)
}

proof fn level_segment_crosses_its_span(segment: Segment, cell: Cell) {
  require segment.start.y == segment.end.y
  claim segment.crosses(cell) == segment.spans(cell)

  if segment.spans(cell) and segment.start != segment.end {
    prove cell.y * units_per_cell < segment.start.y < (cell.y + 1) * units_per_cell
  }
}

// A corner is on one side of the line or the other, as it's before or after the crossing.
proof fn side_by_crossing(segment: Segment, x: Int, y: Int, crossing: Fraction) {
  spec denominator = (segment.end.y - segment.start.y) * units_per_cell

  require crossing.equals(segment.numerator(y), denominator)

  claim (segment.side(x, y) > 0) == (x > crossing.floor)
  claim (segment.side(x, y) < 0) == (x < crossing.floor + Int(crossing.remainder > 0))
}

proof fn splits_between_crossings(
  segment: Segment,
  x: Int,
  y: Int,
  lower: Fraction,
  upper: Fraction,
) {
  spec denominator = (segment.end.y - segment.start.y) * units_per_cell

  require lower.equals(segment.numerator(y), denominator)
  require upper.equals(segment.numerator(y + 1), denominator)

  claim segment.splits(x, y)
    == (min(lower.floor, upper.floor) <= x
      and x < max(lower.floor + Int(lower.remainder > 0), upper.floor + Int(upper.remainder > 0)))

  side_by_crossing(segment, x, y, lower)          // The bottom left corner.
  side_by_crossing(segment, x + 1, y, lower)      // The bottom right.
  side_by_crossing(segment, x, y + 1, upper)      // The top left.
  side_by_crossing(segment, x + 1, y + 1, upper)  // The top right.
}

proof fn end_splits_its_cell(segment: Segment) {
  spec end = segment.end
  claim segment.start == end or segment.splits(end.cell().x, end.cell().y)

  spec x = end.cell().x
  spec y = end.cell().y
  spec run = end.x - segment.start.x
  spec rise = end.y - segment.start.y
  spec left = x * units_per_cell - end.x
  spec below = y * units_per_cell - end.y
  corners_surround_zero(left, below, run, rise)
}

proof fn corners_surround_zero(left: Int, below: Int, run: Int, rise: Int) {
  require -units_per_cell < left < 0, -units_per_cell < below < 0
  claim if rise > 0 { left * rise < 0 < (left + units_per_cell) * rise }
  claim if rise < 0 { left * rise > 0 > (left + units_per_cell) * rise }
  claim if run > 0 { below * run < 0 < (below + units_per_cell) * run }
  claim if run < 0 { below * run > 0 > (below + units_per_cell) * run }
}

proof fn line_stays_in_range(segment: Segment, y: Int) {
  spec rise = segment.end.y - segment.start.y
  spec limit = max_columns * rise * units_per_cell

  require rise > 0, segment.start.cell().y <= y <= segment.end.cell().y

  claim -limit <= segment.numerator(y) <= limit

  spec run = segment.end.x - segment.start.x
  spec height = y * units_per_cell - segment.start.y
  product_is_bounded(height, rise * units_per_cell, run, 1 << 49)
  product_is_bounded(rise, rise, segment.start.x, 1 << 48)
}

proof fn floor_stays_in_range(fraction: Fraction, numerator: Int, denominator: Int) {
  require fraction.equals(numerator, denominator)
  require -max_columns * denominator <= numerator <= max_columns * denominator
  claim -max_columns <= fraction.floor <= max_columns
}

proof fn product_is_bounded(a: Int, a_limit: Int, b: Int, b_limit: Int) {
  require -a_limit <= a <= a_limit, -b_limit <= b <= b_limit
  claim -a_limit * b_limit <= a * b <= a_limit * b_limit
}
