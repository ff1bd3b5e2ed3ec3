// Why the columns that `trace` works out for a row are the ones that the segment crosses.

part of segment

spec fn Fraction.equals(self, numerator: Int, denominator: Int) -> Bool {
  0 <= @remainder < denominator and @floor * denominator + @remainder == numerator
}

// The line meets the lower edge of row y at this many columns, over its rise times units_per_cell.
spec fn Segment.numerator(self, y: Int) -> Int {
  @start.x * @rise() + (y * units_per_cell - @start.y) * @run()
}

proof fn splits_between_crossings(
  segment: Segment,
  x: Int,
  y: Int,
  first: Fraction,
  last: Fraction,
  min_depth: Int,
) {
  spec (run, rise) = (segment.run(), segment.rise())
  spec denominator = rise * units_per_cell
  spec leftmost = segment.numerator(y) + min(run, 0) * units_per_cell
  spec rightmost = segment.numerator(y) + max(run, 0) * units_per_cell

  require min_depth == min(hair * (run.abs() + rise), units_per_cell / 2 * min(run.abs(), rise))
  require first.equals(leftmost + min_depth - 1, denominator)
  require last.equals(rightmost - min_depth, denominator)

  claim segment.splits(x, y) == (first.floor <= x <= last.floor)

  prove segment.splits(x, y)
    == (leftmost + min_depth <= (x + 1) * denominator and x * denominator <= rightmost - min_depth)
}

proof fn line_stays_in_range(segment: Segment, y: Int) {
  spec rise = segment.rise()
  spec limit = max_columns / 2 * rise * units_per_cell  // The rest is room for a step and a depth.

  require rise > 0, segment.start.cell().y <= y <= segment.end.cell().y

  claim -limit <= segment.numerator(y) <= limit

  spec height = y * units_per_cell - segment.start.y
  product_is_bounded(height, rise * units_per_cell, segment.run(), 1 << 49)
}

proof fn floor_stays_in_range(fraction: Fraction, numerator: Int, denominator: Int) {
  require fraction.equals(numerator, denominator)
  require -max_columns * denominator <= numerator <= max_columns * denominator
  claim -max_columns <= fraction.floor <= max_columns
}
