// What rounding a ray's ends keeps, along one axis: how deep they are in a column or a row, and how
// far apart they are.

part of segment

// Whether a distance from 0 is at least 1/1,000 of a cell inside a column or a row.
pub spec fn is_well_inside(cells: F64, at: Int) -> Bool { 0.001 <= cells - F64(at) <= 0.999 }

// An end that's 1/1,000 of a cell past a face is still a hair past it.
pub proof fn rounding_stays_past(position: Position, cells: F64, at: Int) {
  require at.abs() <= 4 * world_radius
  require is_rounded_from(position, cells)
  claim if cells - F64(at) >= 0.001 { position >= at * units_per_cell + hair }
  claim if cells - F64(at) <= 0.999 { position <= (at + 1) * units_per_cell - hair }

  spec depth = position - at * units_per_cell
  prove if cells - F64(at) >= 0.001 { F64(position) - F64(at) * F64(units_per_cell) >= 2.0 }
  prove if cells - F64(at) <= 0.999 { F64(position) - F64(at) * F64(units_per_cell) <= 8190.0 }
  prove if cells - F64(at) >= 0.001 { F64(depth) >= 1.5 }
  prove if cells - F64(at) <= 0.999 { F64(depth) <= 8190.5 }
}

// Whether a ray that goes from `from` to `to` is at least 1/1,000 of a cell long, and gets that far
// into a column or a row.
pub spec fn gets_well_into(from: F64, to: F64, at: Int) -> Bool {
  (to - from).abs() >= 0.001
    and (from - F64(at) >= 0.001 or to - F64(at) >= 0.001)
    and (from - F64(at) <= 0.999 or to - F64(at) <= 0.999)
}

pub proof fn rounding_gets_into(
  start: Position,
  end: Position,
  from: F64,
  to: F64,
  at: Coordinate,
) {
  require is_rounded_from(start, from), is_rounded_from(end, to), gets_well_into(from, to, at)
  claim gets_into(at, start, end)

  rounding_stays_past(start, from, at)
  rounding_stays_past(end, to, at)
}

proof fn rounding_stays_out(
  start: Position,
  end: Position,
  from: F64,
  to: F64,
  at: Coordinate,
  along: F64,
) {
  require is_rounded_from(start, from), is_rounded_from(end, to), stays_out(from, to, at, along)
  claim not gets_into(at, start, end)

  rounding_keeps_depth(start, from, at)
  rounding_keeps_depth(end, to, at)
}

// An end that's at most 1/10,000 of a cell past a face is still less than a hair past it.
proof fn rounding_keeps_depth(position: Position, cells: F64, at: Coordinate) {
  require is_rounded_from(position, cells)
  claim if cells - F64(at) <= 0.0001 { position < at * units_per_cell + hair }
  claim if cells - F64(at) >= 0.9999 { position > (at + 1) * units_per_cell - hair }

  spec depth = position - at * units_per_cell
  prove -F64(world_radius) <= cells <= F64(world_radius)
  if 0 <= depth < units_per_cell {
    prove cells.floor() == F64(at)
  } else if depth < 0 {
    prove cells.floor() <= F64(at - 1)
  } else {
    prove cells.floor() >= F64(at + 1)
  }
}

proof fn rounding_keeps_distance(start: Position, end: Position, from: F64, to: F64) {
  require is_rounded_from(start, from), is_rounded_from(end, to)
  claim is_near(end - start, to - from)
}

spec fn is_near(units: Int, cells: F64) -> Bool {
  units.abs() <= 1 << 49
    and cells.abs() <= 1e11
    and (F64(units) - cells * F64(units_per_cell)).abs() <= 3.0
}
