// Rays as a user gives them, and how they're checked and placed on the grid.

part proofs/rays

import ./segment { Course, Segment, Spot, is_rounded_from, position_of }
import ./sweep { Beam, Margin }
import ./window { Cell }

// A place in the world, in the same unit as rays' lengths and the cell size.
pub data Point { x: F64, y: F64 }

pub data Ray {
  origin: Point,
  angle: F64,   // In radians, from the x axis toward the y axis.
  length: F64,  // How far away the obstacle is, or if there's none, how far the sensor can see.
  is_hit: Bool,
}

// A right angle can't be exact, and its last digits mustn't choose the side of an edge. A 32-bit
// float puts one of up to 360° out by about a quarter of this, in radians.
const axis_tolerance = 1e-6

// A ray whose angle is within a millionth of a radian of an axis goes exactly along it.
pub fn Ray.end(self) -> Point {
  (cos, sin) = (@angle.cos(), @angle.sin())
  if cos.abs() <= axis_tolerance {
    return Point { ..@origin, y: @origin.y + @length * sin.sign() }
  }

  if sin.abs() <= axis_tolerance {
    return Point { ..@origin, x: @origin.x + @length * cos.sign() }
  }

  Point { x: @origin.x + @length * cos, y: @origin.y + @length * sin }
}

// A ray that can't be placed on the grid. `index` is its position in the sweep.
pub data BadRay { index: Size, problem: Problem }

pub type Problem = bad_origin | bad_angle | bad_length | too_long

pub BadRay is Shown {
  fn text(self) -> Text {
    what = match @problem {
      :bad_origin => "an origin that isn't a point within 2^35 cells of (0, 0)"
      :bad_angle => "an angle that isn't a number within 2^53 of 0"
      :bad_length => "a length that's negative or isn't finite"
      :too_long => "an end that isn't within 2^35 cells of (0, 0)"
    }

    "ray {@index} has {what}"
  }
}

pub type CellSize = F64 where it > 0.0 and it.is_finite()

pub fn spot_at(point: Point, cell_size: CellSize) -> Spot? {
  claim if result is some(spot) {
    is_rounded_from(spot.x, point.x / cell_size) and is_rounded_from(spot.y, point.y / cell_size)
  }

  Spot { x: try position_of(point.x / cell_size), y: try position_of(point.y / cell_size) }
}

// Checks each ray of a sweep, and places it on the grid.
pub fn beams_of(rays: [Ray], cell_size: CellSize) -> List<Beam> fails BadRay {
  claim succeeds == every ray in rays { is_good(ray, cell_size) }
  claim if fails bad { is_first_bad(bad, rays, cell_size) }
  claim if succeeds {
    every cell: Cell {
      sweep.is_hit(cell, result) == (any ray in rays { hits(ray, cell, cell_size) })
        and sweep.is_crossed(cell, result) == (any ray in rays { crosses(ray, cell, cell_size) })
    }
  }

  claim if succeeds {
    every cell: Cell {
      every margin: Margin {
        sweep.is_crossed_in_full(cell, result, margin)
          == any ray in rays { crosses_in_full(ray, cell, cell_size, margin) }
      }
    }
  }

  var beams = List<Beam>()
  for index, ray in rays {
    invariant beams.size == index
    invariant every i in 0..index {
      is_good(rays[i], cell_size) and is_placed(rays[i], beams[i], cell_size)
    }

    beams.push(beam_of(ray, cell_size) catch problem { fail BadRay { index, problem } })
  }

  beams
}

fn beam_of(ray: Ray, cell_size: CellSize) -> Beam fails Problem {
  claim succeeds == is_good(ray, cell_size)
  claim if fails problem { has_problem(ray, problem, cell_size) }
  claim if succeeds { is_placed(ray, result, cell_size) }

  start = spot_at(ray.origin, cell_size) else fail :bad_origin
  if not (ray.angle.abs() <= F64(1 << 53)) { fail :bad_angle }  // It would have no sine.

  // Sensors report a lost echo as infinity or NaN. Only the caller knows how far that ray saw.
  if not (ray.length >= 0.0 and ray.length.is_finite()) { fail :bad_length }
  tip = ray.end()
  end = spot_at(tip, cell_size) else fail :too_long
  course = course_of(ray.origin, tip, cell_size)
  Beam { segment: Segment { start, end, course }, is_hit: ray.is_hit }
}

fn course_of(from: Point, to: Point, cell_size: CellSize) -> Course {
  Course.of(to.x / cell_size - from.x / cell_size, to.y / cell_size - from.y / cell_size)
}

// The claims on sweeps, here and on a grid's calls, are written in these terms.

pub spec fn is_good(ray: Ray, cell_size: CellSize) -> Bool {
  spot_at(ray.origin, cell_size) is not none
    and spot_at(ray.end(), cell_size) is not none
    and ray.angle.abs() <= F64(1 << 53)
    and ray.length >= 0.0
    and ray.length.is_finite()
}

spec fn has_problem(ray: Ray, problem: Problem, cell_size: CellSize) -> Bool {
  has_origin = spot_at(ray.origin, cell_size) is not none
  has_angle = ray.angle.abs() <= F64(1 << 53)
  has_length = ray.length >= 0.0 and ray.length.is_finite()
  match problem {
    :bad_origin => not has_origin
    :bad_angle => not has_angle
    :bad_length => not has_length
    :too_long => has_origin and has_angle and has_length and spot_at(ray.end(), cell_size) is none
  }
}

// Whether a failure names the first bad ray of a sweep, and a problem that it has.
pub spec fn is_first_bad(bad: BadRay, rays: [Ray], cell_size: CellSize) -> Bool {
  bad.index < rays.size
    and has_problem(rays[bad.index], bad.problem, cell_size)
    and every i in 0..bad.index { is_good(rays[i], cell_size) }
}

pub spec fn hits(ray: Ray, cell: Cell, cell_size: CellSize) -> Bool {
  ray.is_hit and spot_at(ray.end(), cell_size) is some(end) and end.cell() == cell
}

pub spec fn crosses(ray: Ray, cell: Cell, cell_size: CellSize) -> Bool {
  spot_at(ray.origin, cell_size) is some(start)
    and spot_at(ray.end(), cell_size) is some(end)
    and Segment { start, end, course: course_of(ray.origin, ray.end(), cell_size) }.crosses(cell)
}

pub spec fn crosses_in_full(ray: Ray, cell: Cell, cell_size: CellSize, margin: Margin) -> Bool {
  crosses(ray, cell, cell_size)
    and spot_at(ray.end(), cell_size) is some(end)
    and not (ray.is_hit and sweep.is_within(margin, cell, end.cell()))
}

spec fn is_placed(ray: Ray, beam: Beam, cell_size: CellSize) -> Bool {
  spot_at(ray.origin, cell_size) == beam.segment.start
    and spot_at(ray.end(), cell_size) == beam.segment.end
    and course_of(ray.origin, ray.end(), cell_size) == beam.segment.course
    and ray.is_hit == beam.is_hit
}
