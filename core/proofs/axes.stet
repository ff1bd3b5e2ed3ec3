// Why a ray along an axis crosses each cell that it gets well into, even if it runs along an edge.

part of segment

pub proof fn a_straight_segment_crosses(segment: Segment, cell: Cell) {
  spec (start, end) = (segment.start, segment.end)

  require cell.x.abs() <= world_radius, cell.y.abs() <= world_radius
  require match segment.course {
    :along_x => start.y == end.y and start.cell().y == cell.y and gets_into(cell.x, start.x, end.x)
    :along_y => start.x == end.x and start.cell().x == cell.x and gets_into(cell.y, start.y, end.y)
    :neither => false
  }

  claim segment.crosses(cell)

  // A column is a row once x and y are swapped.
  if segment.course == :along_x {
    level_segment_splits_its_span(segment, cell)
  } else {
    level_segment_splits_its_span(segment.flipped(), Cell { x: cell.y, y: cell.x })
  }
}
