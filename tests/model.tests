// Compares the package, as its users see it, with a slow model that's written from the spec's
// words. The model keeps a Map, and tests each ray against each cell in floating point.

import math { tau }
import random
import rangemap { Cell, Change, Grid, Point, Ray, State, Weights }

const cell_size = 0.25
const hair = 1.0 / 4096.0

type Model {
  width: Int,
  height: Int,
  center: Cell,
  weights: Weights,
  margin: Int,
  evidence: Map<Cell, Int>,
}

fn Model.cells_in_view(self) -> List<Cell> {
  List.filled_by(@width * @height, n => Cell {
    x: @center.x - @width / 2 + n % @width,
    y: @center.y - @height / 2 + n / @width,
  })
}

fn Model.state(self, cell: Cell) -> State {
  amount = @evidence.get(cell) else return :unknown
  if amount < 0 { :free } else { :occupied }
}

fn Model.follow(edit self, sensor: Point) -> List<Change> {
  before = @cells_in_view()
  @center = cell_of(sensor)
  after = @cells_in_view()
  var changes = List<Change>()
  for cell in before {
    if after.has(cell) or not @evidence.has(cell) { continue }
    changes.push(Change { cell, before: @state(cell), after: :unknown })
    _ = @evidence.swap_remove(cell)
  }

  changes
}

fn Model.fold(edit self, rays: [Ray]) -> List<Change> {
  var changes = List<Change>()
  for cell in @cells_in_view() {
    before = @state(cell)
    amount = @evidence.get(cell) else 0
    if rays.any(ray => ray.is_hit and cell_of(end_of(ray)) == cell) {
      @evidence[cell] = min(amount + @weights.hit, @weights.occupied_limit)
    } else if rays.any(ray => enters(ray, cell) and not @is_near_hit(ray, cell)) {
      @evidence[cell] = max(amount - @weights.pass, -@weights.free_limit)
    } else if rays.any(ray => enters(ray, cell)) {
      eighth = @weights.pass / 8 + Int(@weights.pass % 8 > 0)
      @evidence[cell] = max(amount - eighth, -@weights.free_limit)
    }

    if @state(cell) != before { changes.push(Change { cell, before, after: @state(cell) }) }
  }

  changes
}

fn Model.is_near_hit(self, ray: Ray, cell: Cell) -> Bool {
  end = cell_of(end_of(ray))
  ray.is_hit and max((cell.x - end.x).abs(), (cell.y - end.y).abs()) <= @margin
}

fn Model.frontier(self) -> List<Cell> {
  @cells_in_view().filter(
    cell => @state(cell) == :free
      and [(1, 0), (-1, 0), (0, 1), (0, -1)].any(((dx, dy)) => not @evidence.has(Cell {
        x: cell.x + dx,
        y: cell.y + dy,
      }))
  )
}

fn cell_of(point: Point) -> Cell {
  Cell {
    x: (point.x / cell_size).floor().to_int() else panic("x is too far"),
    y: (point.y / cell_size).floor().to_int() else panic("y is too far"),
  }
}

// A ray within a millionth of a radian of an axis goes along it.
fn end_of(ray: Ray) -> Point {
  right_angle = (ray.angle / (tau / 4.0)).round() * tau / 4.0
  (cos, sin) = if (ray.angle - right_angle).abs() <= 1e-6 {
    (right_angle.cos().round(), right_angle.sin().round())
  } else {
    (ray.angle.cos(), ray.angle.sin())
  }

  Point { x: ray.origin.x + ray.length * cos, y: ray.origin.y + ray.length * sin }
}

// A ray reaches the cells that it gets 1/4096 of a cell inside or halfway across, unless it only
// touches them with an end.
fn enters(ray: Ray, cell: Cell) -> Bool {
  if cell_of(ray.origin) == cell or cell_of(end_of(ray)) == cell {
    return not only_touches(ray, cell)
  }

  meets(ray, cell, hair, hair) or meets(ray, cell, 0.5, 0.0) or meets(ray, cell, 0.0, 0.5)
}

// Whether the ray gets less than 1/4096 of a cell past one of a cell's faces, and doesn't run along
// that face.
fn only_touches(ray: Ray, cell: Cell) -> Bool {
  (cos, sin) = (ray.angle.cos(), ray.angle.sin())
  axes = [(ray.origin.x, cos, sin, cell.x), (ray.origin.y, sin, cos, cell.y)]
  axes.any(((origin, across, along, at)) => {
    from = origin / cell_size - F64(at)
    to = from + ray.length * across / cell_size
    runs_along = ray.length >= hair * cell_size and across.abs() <= hair * along.abs()
    (max(from, to) < hair or min(from, to) > 1.0 - hair) and not runs_along
  })
}

// Narrows the stretch of the ray that's within the cell's column, and then within its row. Their
// sides are first moved inward by these parts of a cell.
fn meets(ray: Ray, cell: Cell, x_inset: F64, y_inset: F64) -> Bool {
  var from = 0.0, to = ray.length
  axes = [
    (ray.origin.x, ray.angle.cos(), cell.x, x_inset),
    (ray.origin.y, ray.angle.sin(), cell.y, y_inset),
  ]

  for (origin, speed, at, inset) in axes {
    near = ((F64(at) + inset) * cell_size - origin) / speed
    far = ((F64(at + 1) - inset) * cell_size - origin) / speed
    from = max(from, min(near, far))
    to = min(to, max(near, far))
  }

  to - from > -1e-9  // A ray that only just gets there may be left with a rounding error.
}

// The package rounds a ray's ends to 1/8192 of a cell. These need no rounding, so the model has to
// agree with it exactly.
fn point_near(center: Cell, reach: Int, edit rng: random.Rng) -> Point {
  x = (center.x - reach) * 4096 + 64 * rng.below((2 * reach + 1) * 64)
  y = (center.y - reach) * 4096 + 64 * rng.below((2 * reach + 1) * 64)
  Point { x: (F64(x) + 0.5) / 4096.0 * cell_size, y: (F64(y) + 0.5) / 4096.0 * cell_size }
}

fn rays_near(center: Cell, edit rng: random.Rng) -> List<Ray> {
  var rays = List<Ray>()
  for _ in 0..rng.below(9) {
    origin = point_near(center, 1 + rng.below(6), edit rng)
    end = point_near(center, 1 + rng.below(6), edit rng)
    angle = (end.y - origin.y).atan2(end.x - origin.x) + tau * F64(rng.below(3) - 1)
    length = (end.x - origin.x).hypot(end.y - origin.y)
    rays.push(Ray { origin, angle, length, is_hit: rng.below(3) > 0 })
  }

  rays
}

type Side = Int where 1 <= it <= 7
type Weight = Int where 1 <= it <= 6
type LargeWeight = Int where 1 <= it <= 40
type Margin = Int where 0 <= it <= 5
type Reach = Int where 0 <= it <= 9
type Step = creep | sweep(Reach) | rays | center(Reach)

fn expect_agreement(
  width: Side,
  height: Side,
  weights: Weights,
  margin: Margin,
  seed: u32,
  steps: [Step],
) {
  var grid = Grid.new(width, height, cell_size, weights, margin), rng = random.new(seed)
  var model = Model { width, height, center: Cell { x: 0, y: 0 }, weights, margin, evidence: Map() }
  for step in steps {
    reach = if step is :sweep(cells) | :center(cells) { cells } else { 1 }
    sensor = point_near(model.center, reach, edit rng)
    rays = rays_near(cell_of(sensor), edit rng)
    match step {
      :creep | :sweep(_) => {
        forgotten = model.follow(sensor)
        expect grid.add_sweep(sensor, rays) == forgotten + model.fold(rays)
      }
      :rays => expect grid.add_rays(rays) == model.fold(rays)
      :center(_) => expect grid.center_on(sensor) == model.follow(sensor)
    }

    cells = model.cells_in_view()
    expect cells.all(cell => grid.evidence(cell) == model.evidence.get(cell))
    expect grid.states() == cells.map(cell => model.state(cell))
    expect grid.frontier() == model.frontier()
  }
}

test "a grid agrees with the model" (
  width: Side,
  height: Side,
  amounts: [Weight; 4],
  seed: u32,
  steps: List<Step>,
) {
  [hit, pass, occupied_limit, free_limit] = amounts
  expect_agreement(width, height, Weights { hit, pass, occupied_limit, free_limit }, 0, seed, steps)
}

// These weights are large enough that an eighth isn't always 1.
test "a grid with a margin agrees with the model" (
  width: Side,
  height: Side,
  amounts: [LargeWeight; 4],
  margin: Margin,
  seed: u32,
  steps: List<Step>,
) {
  [hit, pass, occupied_limit, free_limit] = amounts
  weights = Weights { hit, pass, occupied_limit, free_limit }
  expect_agreement(width, height, weights, margin, seed, steps)
}
