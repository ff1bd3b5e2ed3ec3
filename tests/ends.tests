// A ray leaves alone a cell that it only touches with its start or its end, and clears one that it
// gets just inside. The rays are given as users give them, by numbers that can't be exact.

import math { pi }
import random
import rangemap { Cell, Grid, Point, Ray, State }
import ./draws { Scale, any_cell_size, cell_within, one_of }
import ./helpers { at, cells_that_are, degrees, expect_known, hit, miss, on_wall, walls_left, zero }

const cross = [(0, 0), (1, 0), (2, 0), (-1, 0), (-2, 0), (0, 1), (0, 2), (0, -1), (0, -2)]

test "misses that end on edges leave the cells beyond them alone" {
  var grid = Grid.new(9, 9, 1.0)
  _ = grid.add_rays([0.0, 90.0, 180.0, 270.0].map(angle => miss(degrees(angle), 2.5)))
  expect_known(grid, free: cross, occupied: [])
}

test "misses that end on the edges of small cells leave the cells beyond them alone" {
  var grid = Grid.new(9, 9, 0.05)
  sensor = Point { x: 0.525, y: 0.525 }
  rays = [0.0, 90.0, 180.0, 270.0].map(angle => miss(degrees(angle), 0.125, sensor))
  _ = grid.add_sweep(sensor, rays)
  expect_known(grid, free: cross.map(((x, y)) => (10 + x, 10 + y)), occupied: [])
}

test "misses that end on corners leave the cells around them alone" {
  var grid = Grid.new(9, 9, 1.0)
  angles = [45.0, 135.0, 225.0, 315.0]
  _ = grid.add_rays(angles.map(angle => miss(degrees(angle), 1.5 * 2.0.sqrt())))
  expect_known(grid, free: [(0, 0), (1, 1), (-1, 1), (-1, -1), (1, -1)], occupied: [])
}

test "a ray that starts or ends on a corner clears only the cells on its way" {
  var grid = Grid.new(9, 9, 1.0)
  angle = degrees(each(45.0, 135.0, 225.0, 315.0))
  (dx, dy) = (if angle.cos() > 0.0 { 1 } else { -1 }, if angle.sin() > 0.0 { 1 } else { -1 })
  ray = Ray { origin: zero, angle, length: 2.0 * 2.0.sqrt(), is_hit: each(false, true) }
  _ = grid.add_rays([ray])

  end = grid.cell_at(ray.end()) else panic("the ray leaves the world")
  way = [((dx - 1) / 2, (dy - 1) / 2), ((3 * dx - 1) / 2, (3 * dy - 1) / 2)]
  if ray.is_hit {
    expect_known(grid, way.filter(cell => cell != (end.x, end.y)), occupied: [(end.x, end.y)])
  } else {
    expect_known(grid, way, occupied: [])
  }
}

test "a ray that starts or ends on a wall's face leaves it alone, whichever cell that point is in" {
  (left, right) = (Cell { x: -3, y: 0 }, Cell { x: 3, y: 0 })
  expect walls_left([left, right], miss(0.0, 2.5)) == [left, right]
  expect walls_left([left, right], miss(pi, 2.5, on_wall)) == [left, right]
  expect walls_left([left, right], miss(pi, 2.5)) == [left, right]
  expect walls_left([left, right], miss(0.0, 2.5, Point { x: -2.0, y: 0.5 })) == [left, right]

  // So does a ray that keeps off the faces.
  expect walls_left([left, right], miss(0.0, 2.499)) == [left, right]
  expect walls_left([left, right], miss(pi, 2.5, Point { x: 2.999, y: 0.5 })) == [left, right]
}

test "a wall isn't worn away by a guard whose sight stops at its face" {
  var grid = Grid.new(9, 9, 1.0)
  _ = grid.add_rays([hit(0.0, 3.0)])
  for _ in 0..10 { _ = grid.add_rays([miss(0.0, 2.5)]) }
  expect_known(grid, free: [(0, 0), (1, 0), (2, 0)], occupied: [(3, 0)])
  expect [0, 1, 2, 3].map(x => grid.evidence(at(x, 0)) else 0) == [-40, -40, -40, 17]
}

test "a scanner that's mounted on a wall leaves it alone" {
  var grid = Grid.new(9, 9, 1.0)
  _ = grid.add_rays(List.filled_by(179, n => miss(degrees(F64(91 + n)), 2.0, on_wall)))

  expect grid.state(at(2, 0)) == :free and grid.evidence(at(2, 0)) == -8
  expect cells_that_are(grid, :unknown).count(((x, _)) => x >= 3) == 2 * 9
}

// What a new grid makes of one ray.
fn grid_after(ray: Ray) -> Grid {
  var grid = Grid.new(9, 9, 1.0)
  _ = grid.add_rays([ray])
  grid
}

test "a ray along an edge leaves the cells past its ends alone" {
  right = grid_after(miss(0.0, 3.0, zero))
  expect_known(right, free: [(0, 0), (1, 0), (2, 0)], occupied: [])

  left = grid_after(miss(degrees(180.0), 3.0, zero))
  expect_known(left, free: [(-1, 0), (-2, 0), (-3, 0)], occupied: [])
}

test "a ray that ends or starts 1/1,000 of a cell inside a cell clears it" {
  expect_known(grid_after(miss(0.0, 2.501)), free: [(0, 0), (1, 0), (2, 0), (3, 0)], occupied: [])

  ray = miss(degrees(180.0), 1.5, Point { x: 3.001, y: 0.5 })
  expect_known(grid_after(ray), free: [(3, 0), (2, 0), (1, 0)], occupied: [])
}

test "a hit marks a cell that its end touches, and leaves alone one that its start touches" {
  expect_known(grid_after(hit(0.0, 2.5)), free: [(0, 0), (1, 0), (2, 0)], occupied: [(3, 0)])

  ray = hit(degrees(180.0), 1.5, on_wall)
  expect_known(grid_after(ray), free: [(2, 0)], occupied: [(1, 0)])
}

test "a ray of no length on an edge or a corner changes nothing, unless it's a hit" {
  origin = each(on_wall, Point { x: 3.5, y: 0.0 }, Point { x: 3.0, y: 0.0 })
  angle = degrees(45.0 * F64(each(0..8)))
  expect_known(grid_after(miss(angle, 0.0, origin)), free: [], occupied: [])
  expect_known(grid_after(hit(angle, 0.0, origin)), free: [], occupied: [(3, 0)])
}

// The rest are generated, and work out the right answer from where each ray was aimed.

// A new grid around some cell, which is seen after a number of quarter turns about its middle.
type Scene { grid: Grid, cell: Cell, turns: Int }

fn Scene.new(far: Scale, edit rng: random.Rng) -> Scene {
  var grid = Grid.new(15, 15, any_cell_size(edit rng))
  cell = cell_within(far, edit rng)
  _ = grid.center_on(grid.center_of(cell))
  Scene { grid, cell, turns: rng.below(4) }
}

// Takes a place in cells from the bottom left of the scene's cell, as it's seen.
fn Scene.point(self, x: F64, y: F64) -> Point {
  (right, up) = [(x, y), (1.0 - y, x), (1.0 - x, 1.0 - y), (y, 1.0 - x)][@turns]
  Point { x: (F64(@cell.x) + right) * @grid.cell_size, y: (F64(@cell.y) + up) * @grid.cell_size }
}

fn Scene.cell_at(self, point: Point) -> Cell {
  @grid.cell_at(point) else panic("the point is outside the world")
}

fn Scene.send(edit self, x: F64, y: F64, angle: F64, length: F64, is_hit: Bool) -> Ray {
  ray = Ray {
    origin: @point(x, y),
    angle: angle + F64(@turns) * pi / 2.0,
    length: length * @grid.cell_size,
    is_hit,
  }

  _ = @grid.add_rays([ray])
  ray
}

// Sends a ray between the point (along, -depth) and one that's higher, in either direction. So it
// gets `depth` of a cell into the top of the cell below. Then checks that cell.
fn expect_below(edit scene: Scene, along: F64, depth: F64, state: State, edit rng: random.Rng) {
  slant = one_of([0.001, 0.01, pi / 4.0, pi / 2.0, 0.001 + 1.5 * rng.float()], edit rng)
  angle = one_of([slant, pi - slant], edit rng)
  length = one_of([0.0, 1e-9, 0.0001, 0.01, 0.5, 2.0, 3000.0, 0.01 + 9.0 * rng.float()], edit rng)
  is_hit = rng.below(2) == 0
  ray = if rng.below(2) == 0 {
    scene.send(along, -depth, angle, length, is_hit)
  } else {
    (x, y) = (along + length * angle.cos(), length * angle.sin() - depth)
    scene.send(x, y, angle - pi, length, is_hit)
  }

  (end, below) = (scene.cell_at(ray.end()), scene.cell_at(scene.point(0.5, -0.5)))
  if is_hit and scene.grid.window().has(end) { expect scene.grid.state(end) == :occupied }
  if not (is_hit and end == below) { expect scene.grid.state(below) == state }
}

test "a ray leaves alone a cell that its start or end only touches, on any face or corner" (
  seed: u32,
  far: Scale,
) {
  var rng = random.new(seed)
  for _ in 0..100 {
    var scene = Scene.new(far, edit rng)
    along = one_of([0.0, 0.0001, 0.4999, 0.5, 0.999, 1.0, rng.float()], edit rng)
    depth = one_of([0.0, 0.0, 1e-9, 0.0001], edit rng)
    expect_below(edit scene, along, depth, :unknown, edit rng)
  }
}

test "a ray clears a cell that its start or end is 1/1,000 inside, whichever way it points" (
  seed: u32,
  far: Scale,
) {
  var rng = random.new(seed)
  for _ in 0..100 {
    var scene = Scene.new(far, edit rng)
    along = one_of([0.001, 0.5, 0.999, 0.001 + 0.998 * rng.float()], edit rng)
    expect_below(edit scene, along, depth: 0.001, state: :free, rng: edit rng)
  }
}

fn thousandths(edit rng: random.Rng) -> Int {
  1000 * (rng.below(7) - 3) + [0, 0, 1, -1, 500, rng.below(1000)][rng.below(6)]
}

test "a ray along an edge clears beside all of its length, and nothing past its ends" (
  seed: u32,
  far: Scale,
) {
  var rng = random.new(seed)
  for _ in 0..50 {
    // It goes along y = 0, between two places that are given in thousandths of a cell.
    (from, to) = (thousandths(edit rng), thousandths(edit rng))
    var scene = Scene.new(far, edit rng)
    angle = if to < from { pi } else { 0.0 }
    _ = scene.send(F64(from) / 1000.0, 0.0, angle, F64((to - from).abs()) / 1000.0, is_hit: false)

    for x in -5..=5 {
      is_beside = max(min(from, to), 1000 * x) < min(max(from, to), 1000 * (x + 1))
      sides = [0.5, -0.5].map(y => scene.cell_at(scene.point(F64(x) + 0.5, y)))
      expect sides.any(cell => scene.grid.state(cell) == :free) == is_beside
    }
  }
}
