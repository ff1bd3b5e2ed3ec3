// What a ray does and doesn't cross, going by its ends before they're rounded. These terms and
// lemmas only serve proved.stet.

part of rays

import ../segment {
  a_crossing_gets_inside, a_straight_segment_crosses, crossed_cells_join_up, gets_well_into,
  is_well_inside, rounding_gets_into, rounding_stays_past, stays_out,
}
import ../window { Window, is_step_toward }

// From the cell that a ray starts in, and any that it crosses, there's a step to the one that it
// ends in, or to a nearer one that it crosses.
pub proof fn a_ray_joins_up(ray: Ray, cell: Cell, end: Cell, cell_size: CellSize) {
  require crosses(ray, cell, cell_size) or spot_at(ray.origin, cell_size)?.cell() == cell
  require spot_at(ray.end(), cell_size)?.cell() == end, cell != end
  claim any next: Cell {
    is_step_toward(cell, next, end) and (crosses(ray, next, cell_size) or next == end)
  }

  if spot_at(ray.origin, cell_size) is some(first) and spot_at(ray.end(), cell_size) is some(last) {
    spec course = course_of(ray.origin, ray.end(), cell_size)
    crossed_cells_join_up(Segment { start: first, end: last, course }, cell)
  }
}

// Whether a ray gets at most 1/10,000 of a cell past one of a cell's faces, and doesn't run along
// it.
pub spec fn at_most_touches(ray: Ray, cell: Cell, cell_size: CellSize) -> Bool {
  (x0, y0) = (ray.origin.x / cell_size, ray.origin.y / cell_size)
  (x1, y1) = (ray.end().x / cell_size, ray.end().y / cell_size)
  stays_out(x0, x1, cell.x, y1 - y0) or stays_out(y0, y1, cell.y, x1 - x0)
}

pub proof fn a_crossing_is_no_touch(ray: Ray, cell: Cell, cell_size: CellSize) {
  claim if crosses(ray, cell, cell_size) { not at_most_touches(ray, cell, cell_size) }

  if crosses(ray, cell, cell_size)
      and spot_at(ray.origin, cell_size) is some(start)
      and spot_at(ray.end(), cell_size) is some(end) {
    a_crossing_gets_inside(
      Segment { start, end, course: course_of(ray.origin, ray.end(), cell_size) },
      cell,
      ray.origin.x / cell_size,
      ray.origin.y / cell_size,
      ray.end().x / cell_size,
      ray.end().y / cell_size,
    )
  }
}

// Whether a point is at least 1/1,000 of a cell inside a cell.
pub spec fn is_inside(point: Point, cell: Cell, cell_size: CellSize) -> Bool {
  is_well_inside(point.x / cell_size, cell.x) and is_well_inside(point.y / cell_size, cell.y)
}

pub proof fn an_end_inside_is_a_crossing(ray: Ray, cell: Cell, view: Window, cell_size: CellSize) {
  require is_good(ray, cell_size), view.has(cell)
  claim if is_inside(ray.origin, cell, cell_size) or is_inside(ray.end(), cell, cell_size) {
    crosses(ray, cell, cell_size)
  }

  spec point = if is_inside(ray.origin, cell, cell_size) { ray.origin } else { ray.end() }
  if is_inside(point, cell, cell_size) and spot_at(point, cell_size) is some(spot) {
    rounding_stays_past(spot.x, point.x / cell_size, cell.x)
    rounding_stays_past(spot.y, point.y / cell_size, cell.y)
  }
}

// Whether a ray's angle is within a millionth of a radian of the y axis.
pub spec fn is_upright(ray: Ray) -> Bool { ray.angle.cos().abs() <= 1e-6 }

// The same for the x axis. No angle is both, but the prover doesn't know that.
pub spec fn is_level(ray: Ray) -> Bool { ray.angle.sin().abs() <= 1e-6 and not is_upright(ray) }

// Whether a level ray gets 1/1,000 of a cell into a cell's column, or an upright one into its row.
pub spec fn goes_through(ray: Ray, cell: Cell, cell_size: CellSize) -> Bool {
  (from, to) = (ray.origin, ray.end())
  (is_level(ray) and gets_well_into(from.x / cell_size, to.x / cell_size, cell.x))
    or (is_upright(ray) and gets_well_into(from.y / cell_size, to.y / cell_size, cell.y))
}

pub proof fn a_ray_along_an_axis_crosses_its_hit(
  hit: Ray,
  miss: Ray,
  cell: Cell,
  cell_size: CellSize,
) {
  require identical(miss.origin, hit.origin), identical(miss.angle, hit.angle)
  require spot_at(hit.end(), cell_size) is some(mark) and mark.cell() == cell
  require is_good(miss, cell_size), goes_through(miss, cell, cell_size)
  claim crosses(miss, cell, cell_size)

  spec (from, to) = (miss.origin, miss.end())
  if spot_at(from, cell_size) is some(start) and spot_at(to, cell_size) is some(end) {
    spec segment = Segment { start, end, course: course_of(from, to, cell_size) }
    if is_level(miss) {
      rounding_gets_into(start.x, end.x, from.x / cell_size, to.x / cell_size, cell.x)
    } else {
      rounding_gets_into(start.y, end.y, from.y / cell_size, to.y / cell_size, cell.y)
    }

    a_straight_segment_crosses(segment, cell)
  }
}
