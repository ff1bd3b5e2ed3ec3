// Why a ray along an axis crosses each cell that it gets well into, even if it runs along an edge.

part of segment

// Whether a ray that goes from `from` to `to` is at least 1/1,000 of a cell long, and gets that far
// into a column or a row.
pub spec fn gets_well_into(from: F64, to: F64, at: Int) -> Bool {
  (to - from).abs() >= 0.001
    and (from - F64(at) >= 0.001 or to - F64(at) >= 0.001)
    and (from - F64(at) <= 0.999 or to - F64(at) <= 0.999)
}

pub proof fn rounding_gets_into(
  start: Position,
  end: Position,
  from: F64,
  to: F64,
  at: Coordinate,
) {
  require is_rounded_from(start, from), is_rounded_from(end, to), gets_well_into(from, to, at)
  claim gets_into(at, start, end)

  rounding_stays_past(start, from, at)
  rounding_stays_past(end, to, at)
}

proof fn rounding_stays_past(position: Position, cells: F64, at: Coordinate) {
  require is_rounded_from(position, cells)
  claim if cells - F64(at) >= 0.001 { position >= at * units_per_cell + hair }
  claim if cells - F64(at) <= 0.999 { position <= (at + 1) * units_per_cell - hair }

  spec depth = position - at * units_per_cell
  prove if cells - F64(at) >= 0.001 { F64(position) - F64(at) * F64(units_per_cell) >= 2.0 }
  prove if cells - F64(at) <= 0.999 { F64(position) - F64(at) * F64(units_per_cell) <= 8190.0 }
  prove if cells - F64(at) >= 0.001 { F64(depth) >= 1.5 }
  prove if cells - F64(at) <= 0.999 { F64(depth) <= 8190.5 }
}

pub proof fn a_straight_segment_crosses(segment: Segment, cell: Cell) {
  spec (start, end) = (segment.start, segment.end)

  require cell.x.abs() <= world_radius, cell.y.abs() <= world_radius
  require match segment.course {
    :along_x => start.y == end.y and start.cell().y == cell.y and gets_into(cell.x, start.x, end.x)
    :along_y => start.x == end.x and start.cell().x == cell.x and gets_into(cell.y, start.y, end.y)
    :neither => false
  }

  claim segment.crosses(cell)

  // A column is a row once x and y are swapped.
  if segment.course == :along_x {
    level_segment_splits_its_span(segment, cell)
  } else {
    level_segment_splits_its_span(
      Segment { ..segment, start: start.flipped(), end: end.flipped() },
      Cell { x: cell.y, y: cell.x },
    )
  }
}
