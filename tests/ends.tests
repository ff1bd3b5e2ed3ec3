// Checks rays that start or end on a cell's outline, or just inside it. They're given as users give
// them, by numbers that can't be exact, and the right answer comes from where each was aimed.

import math { pi }
import random
import rangemap { Cell, Grid, Point, Ray, State }
import ./draws { Scale, any_cell_size, cell_within, one_of }

// A new grid around some cell, which is seen after a number of quarter turns about its middle.
type Scene { grid: Grid, cell: Cell, turns: Int }

fn Scene.new(far: Scale, edit rng: random.Rng) -> Scene {
  var grid = Grid.new(15, 15, any_cell_size(edit rng))
  cell = cell_within(far, edit rng)
  _ = grid.center_on(grid.center_of(cell))
  Scene { grid, cell, turns: rng.below(4) }
}

// Takes a place in cells from the bottom left of the scene's cell, as it's seen.
fn Scene.point(self, x: F64, y: F64) -> Point {
  (right, up) = [(x, y), (1.0 - y, x), (1.0 - x, 1.0 - y), (y, 1.0 - x)][@turns]
  Point { x: (F64(@cell.x) + right) * @grid.cell_size, y: (F64(@cell.y) + up) * @grid.cell_size }
}

fn Scene.cell_at(self, point: Point) -> Cell {
  @grid.cell_at(point) else panic("the point is outside the world")
}

fn Scene.send(edit self, x: F64, y: F64, angle: F64, length: F64, is_hit: Bool) -> Ray {
  ray = Ray {
    origin: @point(x, y),
    angle: angle + F64(@turns) * pi / 2.0,
    length: length * @grid.cell_size,
    is_hit,
  }

  _ = @grid.add_rays([ray])
  ray
}

// Sends a ray between the point (along, -depth) and one that's higher, in either direction. So it
// gets `depth` of a cell into the top of the cell below. Then checks that cell.
fn expect_below(edit scene: Scene, along: F64, depth: F64, state: State, edit rng: random.Rng) {
  slant = one_of([0.001, 0.01, pi / 4.0, pi / 2.0, 0.001 + 1.5 * rng.float()], edit rng)
  angle = one_of([slant, pi - slant], edit rng)
  length = one_of([0.0, 1e-9, 0.0001, 0.01, 0.5, 2.0, 3000.0, 0.01 + 9.0 * rng.float()], edit rng)
  is_hit = rng.below(2) == 0
  ray = if rng.below(2) == 0 {
    scene.send(along, -depth, angle, length, is_hit)
  } else {
    (x, y) = (along + length * angle.cos(), length * angle.sin() - depth)
    scene.send(x, y, angle - pi, length, is_hit)
  }

  (end, below) = (scene.cell_at(ray.end()), scene.cell_at(scene.point(0.5, -0.5)))
  if is_hit and scene.grid.window().has(end) { expect scene.grid.state(end) == :occupied }
  if not (is_hit and end == below) { expect scene.grid.state(below) == state }
}

test "a ray leaves alone a cell that its start or end only touches, on any face or corner" (
  seed: u32,
  far: Scale,
) {
  var rng = random.new(seed)
  for _ in 0..100 {
    var scene = Scene.new(far, edit rng)
    along = one_of([0.0, 0.0001, 0.4999, 0.5, 0.999, 1.0, rng.float()], edit rng)
    depth = one_of([0.0, 0.0, 1e-9, 0.0001], edit rng)
    expect_below(edit scene, along, depth, :unknown, edit rng)
  }
}

test "a ray clears a cell that its start or end is 1/1,000 inside, whichever way it points" (
  seed: u32,
  far: Scale,
) {
  var rng = random.new(seed)
  for _ in 0..100 {
    var scene = Scene.new(far, edit rng)
    along = one_of([0.001, 0.5, 0.999, 0.001 + 0.998 * rng.float()], edit rng)
    expect_below(edit scene, along, depth: 0.001, state: :free, rng: edit rng)
  }
}

fn thousandths(edit rng: random.Rng) -> Int {
  1000 * (rng.below(7) - 3) + [0, 0, 1, -1, 500, rng.below(1000)][rng.below(6)]
}

test "a ray along an edge clears beside all of its length, and nothing past its ends" (
  seed: u32,
  far: Scale,
) {
  var rng = random.new(seed)
  for _ in 0..50 {
    // It goes along y = 0, between two places that are given in thousandths of a cell.
    (from, to) = (thousandths(edit rng), thousandths(edit rng))
    var scene = Scene.new(far, edit rng)
    angle = if to < from { pi } else { 0.0 }
    _ = scene.send(F64(from) / 1000.0, 0.0, angle, F64((to - from).abs()) / 1000.0, is_hit: false)

    for x in -5..=5 {
      is_beside = max(min(from, to), 1000 * x) < min(max(from, to), 1000 * (x + 1))
      sides = [0.5, -0.5].map(y => scene.cell_at(scene.point(F64(x) + 0.5, y)))
      expect sides.any(cell => scene.grid.state(cell) == :free) == is_beside
    }
  }
}
