// Checks that a ray's cells join up, without using the rule for which cells it reaches. The rays
// start and end on or near corners, edges and middles, where that rule drops the most cells.

import random
import rangemap { Cell, Grid, Point, Ray }
import ./draws { one_of }

const offsets = [0.0, 1e-9, 0.0001, 0.0002, 0.0003, 0.001, 0.4999, 0.5]

type Reach = Int where 0 <= it <= 30

fn coordinate(reach: Reach, edit rng: random.Rng) -> F64 {
  offset = one_of(offsets, edit rng)
  F64(rng.below(2 * reach + 1) - reach) + if rng.below(2) == 0 { offset } else { -offset }
}

fn expect_steps_toward(goal: Cell, cells: Set<Cell>) {
  for cell in cells {
    if cell == goal { continue }
    (x, y) = (cell.x + (goal.x - cell.x).sign(), cell.y + (goal.y - cell.y).sign())
    steps = [Cell { x, y }, Cell { ..cell, x }, Cell { ..cell, y }]
    expect steps.any(next => next != cell and cells.has(next))
  }
}

test "each cell that a ray reaches is joined to both of its ends" (
  seed: u32,
  wide: Reach,
  tall: Reach,
) {
  var rng = random.new(seed)
  for _ in 0..30 {
    origin = Point { x: coordinate(wide, edit rng), y: coordinate(tall, edit rng) }
    run = coordinate(wide, edit rng) - origin.x
    rise = coordinate(tall, edit rng) - origin.y
    ray = Ray { origin, angle: rise.atan2(run), length: run.hypot(rise), is_hit: rng.below(2) == 0 }

    var grid = Grid.new(2 * wide + 3, 2 * tall + 3, 1.0)
    cells = grid.add_rays([ray]).map(change => change.cell)
    start = grid.cell_at(origin) else panic("the ray starts outside the world")
    end = grid.cell_at(ray.end()) else panic("the ray leaves the world")
    if ray.is_hit { expect grid.state(end) == :occupied }

    // The ray may only touch the cells that its ends are in, but the rest have to lead to them.
    for goal in [start, end] { expect_steps_toward(goal, Set.of(cells + [start, end])) }

    // They also have to join up without the help of those two.
    way = cells.sorted_by(cell => (cell.x - start.x).abs() + (cell.y - start.y).abs())
    for i in 1..way.size {
      expect max((way[i].x - way[i - 1].x).abs(), (way[i].y - way[i - 1].y).abs()) == 1
    }
  }
}
