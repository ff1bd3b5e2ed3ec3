// Checks where a ray ends, which the proofs take on trust. A robot's heading grows with each turn
// that it makes, so these go up to the largest angle that's accepted.

import math { tau }
import random
import rangemap { BadRay, Cell, Grid, Point, Ray }
import ./draws { Run, number_within }

const origin = Point { x: 0.5, y: 0.5 }

// An angle has up to 2^TurnScale whole turns added.
type TurnScale = Int where 0 <= it <= 36

fn obstacles_after(angle: F64, length: F64) -> List<Cell> {
  var grid = Grid.new(31, 31, 1.0)
  changes = grid.add_rays([Ray { origin, angle, length, is_hit: true }])
  changes.filter(change => change.after == :occupied).map(change => change.cell)
}

test "a hit marks the cell that it's aimed at, however many whole turns are added" (
  seed: u32,
  scale: TurnScale,
  x: Run,
  y: Run,
) {
  var rng = random.new(seed)
  turns = number_within(scale, edit rng)
  angle = F64(y).atan2(F64(x)) + tau * F64(turns)
  expect obstacles_after(angle, F64(x).hypot(F64(y))) == [Cell { x, y }]
}

// The cosines and sines come from the C library.
test "a ray ends where another library puts it, for small and large angles" {
  (angle, cos, sin) = each(
    (1.01e-6, 0.99999999999949, 1.0099999999998283e-6),
    (1.0, 0.5403023058681398, 0.8414709848078965),
    (-4.0, -0.6536436208636119, 0.7568024953079282),
    (1000.0, 0.5623790762907029, 0.8268795405320025),
    (-1e9, 0.8378871813639024, -0.5458434494486996),
    (1e13, 0.95736371690084, -0.2888852948175251),
    (F64(1 << 53), -0.5285117844130887, -0.848925964814655),
  )

  end = Ray { origin: Point { x: 3.0, y: -7.0 }, angle, length: 100.0, is_hit: true }.end()
  expect (end.x - (3.0 + 100.0 * cos)).abs() < 1e-13
  expect (end.y - (-7.0 + 100.0 * sin)).abs() < 1e-13
}

test "a ray within a millionth of a radian of an axis ends on it, at its whole length" {
  (quarter, off) = (each(-4..=4), each(0.0, 1e-9, 0.99e-6, -0.99e-6))
  ray = Ray { origin, angle: F64(quarter) * tau / 4.0 + off, length: 100.0, is_hit: true }
  (x, y) = [(100.5, 0.5), (0.5, 100.5), (-99.5, 0.5), (0.5, -99.5)][quarter.floor_mod(4)]
  expect ray.end() == Point { x, y }

  beside = Ray { ..ray, angle: F64(quarter) * tau / 4.0 + each(1.01e-6, -1.01e-6) }.end()
  expect beside.x != origin.x and beside.y != origin.y
}

test "an angle of 2^53 is the last that's accepted" {
  last = F64(1 << 53)
  expect obstacles_after(last, 10.0) == [Cell { x: -5, y: -8 }]
  expect obstacles_after(-last, 10.0) == [Cell { x: -5, y: 8 }]

  next = each(last + 2.0, -last - 2.0)
  expect obstacles_after(next, 10.0) fails BadRay { index: 0, problem: :bad_angle }
}
