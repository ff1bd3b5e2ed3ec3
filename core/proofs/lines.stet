// Terms and lemmas about straight lines, which the other proofs on segments share.

part of segment

spec fn Segment.run(self) -> Int { @end.x - @start.x }
spec fn Segment.rise(self) -> Int { @end.y - @start.y }

// With x and y swapped, what's proved of a row goes for a column, and the other way round.
spec fn Segment.flipped(self) -> Segment {
  Segment { ..self, start: @start.flipped(), end: @end.flipped() }
}

spec fn Spot.flipped(self) -> Spot { Spot { x: @y, y: @x } }

proof fn level_segment_splits_its_span(segment: Segment, cell: Cell) {
  require segment.start.y == segment.end.y
  claim if segment.spans(cell) { segment.splits(cell.x, cell.y) }

  if segment.spans(cell) {
    spec middle = cell.x * units_per_cell + units_per_cell / 2
    level_line_meets(segment, middle, cell.y * units_per_cell, (cell.y + 1) * units_per_cell)
  }
}

proof fn level_line_meets(segment: Segment, x: Int, bottom: Int, top: Int) {
  require segment.start.y == segment.end.y, bottom < segment.start.y < top
  claim segment.meets(x, x, bottom, top)
}

proof fn product_is_bounded(a: Int, a_limit: Int, b: Int, b_limit: Int) {
  require -a_limit <= a <= a_limit, -b_limit <= b <= b_limit
  claim -a_limit * b_limit <= a * b <= a_limit * b_limit
}
