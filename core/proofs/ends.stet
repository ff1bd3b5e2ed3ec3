// Why rounding a ray's ends can't turn a touch of a cell into a crossing.

part of segment

// Whether a ray gets at most 1/10,000 of a cell into a column or a row, and has a slope of at least
// 1/1,000 to it. It goes from `from` to `to` across it, and a distance of `along` in line with it.
pub spec fn stays_out(from: F64, to: F64, at: Int, along: F64) -> Bool {
  stays_below = from - F64(at) <= 0.0001 and to - F64(at) <= 0.0001
  stays_above = from - F64(at) >= 0.9999 and to - F64(at) >= 0.9999
  (stays_below or stays_above) and along.abs() <= 1000.0 * (to - from).abs()
}

// The segment is rounded from a ray that goes from (x0, y0) to (x1, y1), in cells.
pub proof fn a_crossing_gets_inside(
  segment: Segment,
  cell: Cell,
  x0: F64,
  y0: F64,
  x1: F64,
  y1: F64,
) {
  require is_rounded_from(segment.start.x, x0), is_rounded_from(segment.start.y, y0)
  require is_rounded_from(segment.end.x, x1), is_rounded_from(segment.end.y, y1)
  require segment.course == Course.of(x1 - x0, y1 - y0), segment.crosses(cell)

  claim not stays_out(x0, x1, cell.x, y1 - y0) and not stays_out(y0, y1, cell.y, x1 - x0)

  a_course_is_almost_parallel(x1 - x0, y1 - y0)
  if stays_out(x0, x1, cell.x, y1 - y0) {
    rounding_stays_out(segment.start.x, segment.end.x, x0, x1, cell.x, y1 - y0)
    if not segment.has_end_in(cell) {
      follows_its_column(segment, cell)
      was_almost_parallel(segment.start, segment.end, x0, y0, x1, y1)
    }
  }

  // A row is a column once x and y are swapped.
  if stays_out(y0, y1, cell.y, x1 - x0) {
    rounding_stays_out(segment.start.y, segment.end.y, y0, y1, cell.y, x1 - x0)
    if not segment.has_end_in(cell) {
      follows_its_column(segment.flipped(), Cell { x: cell.y, y: cell.x })
      was_almost_parallel(segment.start.flipped(), segment.end.flipped(), y0, x0, y1, x1)
    }
  }
}

// To get halfway up a cell without getting into its column, a segment has to be almost upright.
proof fn follows_its_column(segment: Segment, cell: Cell) {
  require segment.crosses(cell), not segment.has_end_in(cell)
  require not gets_into(cell.x, segment.start.x, segment.end.x)
  claim segment.rise().abs() >= 4096 * max(segment.run().abs(), 1)

  // One of its ends is in the cell's column, and the lemma wants that to be the start.
  spec reversed = Segment { ..segment, start: segment.end, end: segment.start }
  leaves_its_column_slowly(if segment.start.cell().x == cell.x { segment } else { reversed }, cell)
}

proof fn leaves_its_column_slowly(segment: Segment, cell: Cell) {
  require segment.spans(cell), segment.splits(cell.x, cell.y), not segment.has_end_in(cell)
  require segment.start.cell().x == cell.x, not gets_into(cell.x, segment.start.x, segment.end.x)
  claim segment.rise().abs() >= 4096 * max(segment.run().abs(), 1)

  // The start is one unit into the column, and this far from the cell.
  spec near = if segment.rise() > 0 {
    cell.y * units_per_cell - segment.start.y
  } else {
    segment.start.y - (cell.y + 1) * units_per_cell
  }

  prove near * segment.run().abs() >= 0
  spec inset = segment.start.x - cell.x * units_per_cell
  if inset != 1 { prove inset == units_per_cell - 1 and segment.run() >= 0 }
}

proof fn a_course_is_almost_parallel(run: F64, rise: F64) {
  require run.abs() <= 1e12, rise.abs() <= 1e12
  claim if Course.of(run, rise) == :along_x { run.abs() > 1000.0 * rise.abs() }
  claim if Course.of(run, rise) == :along_y { rise.abs() > 1000.0 * run.abs() }
}

proof fn was_almost_parallel(start: Spot, end: Spot, x0: F64, y0: F64, x1: F64, y1: F64) {
  require is_rounded_from(start.x, x0), is_rounded_from(start.y, y0)
  require is_rounded_from(end.x, x1), is_rounded_from(end.y, y1)
  require (end.y - start.y).abs() >= 4096 * max((end.x - start.x).abs(), 1)
  claim (y1 - y0).abs() > 1000.0 * (x1 - x0).abs()

  // Rounding changes the distance on each axis by up to 3 units, so 1/4096 may have been 1/1,000.
  rounding_keeps_distance(start.x, end.x, x0, x1)
  rounding_keeps_distance(start.y, end.y, y0, y1)
  slope_has_room(end.x - start.x, end.y - start.y, x1 - x0, y1 - y0)
}

proof fn slope_has_room(run: Int, rise: Int, dx: F64, dy: F64) {
  require is_near(run, dx), is_near(rise, dy), rise.abs() >= 4096 * max(run.abs(), 1)
  claim dy.abs() > 1000.0 * dx.abs()

  spec sideways = F64(max(run.abs(), 1))
  prove dx.abs() * 8192.0 <= 4.01 * sideways
}
