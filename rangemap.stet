// Folds noisy range readings into a scrolling grid of free, occupied and unknown cells.

pub module

import ./core/evidence { state_of }
import ./core/ring { Ring }
import ./core/segment { Segment, Spot, position_of }
import ./core/sweep { Beam }
import ./core/window

pub type Cell = window.Cell
pub type Window = window.Window
pub type Coordinate = window.Coordinate
pub type Side = window.Side
pub type State = evidence.State
pub type Weight = evidence.Weight
pub type Weights = evidence.Weights
pub type Change = sweep.Change

// A place in the world, in the same unit as rays' lengths and the cell size.
pub data Point { x: F64, y: F64 }

pub data Ray {
  origin: Point,
  angle: F64,   // In radians, from the x axis toward the y axis.
  length: F64,  // How far away the obstacle is, or if there's none, how far the sensor can see.
  is_hit: Bool,
}

pub fn Ray.end(self) -> Point {
  Point { x: @origin.x + @length * @angle.cos(), y: @origin.y + @length * @angle.sin() }
}

// A ray that can't be placed on the grid. `index` is its position in the sweep.
pub data BadRay { index: Size, problem: Problem }

pub type Problem = bad_origin | bad_angle | bad_length | too_long

BadRay is Shown {
  fn text(self) -> Text {
    what = match @problem {
      :bad_origin => "an origin that isn't a point within 2^35 cells of (0, 0)"
      :bad_angle => "an angle that isn't a number within 2^53 of 0"
      :bad_length => "a length that's negative or isn't finite"
      :too_long => "an end that isn't within 2^35 cells of (0, 0)"
    }

    "ray {@index} has {what}"
  }
}

// The window can't be centered on this point.
pub data BadCenter { point: Point }

BadCenter is Shown {
  fn text(self) -> Text {
    "({@point.x}, {@point.y}) isn't a point within 2^35 cells of (0, 0)"
  }
}

pub type CellSize = F64 where it > 0.0 and it.is_finite()

pub type Grid { pub readonly cell_size: CellSize, pub readonly weights: Weights, ring: Ring }

// Returns a grid of `width` by `height` unknown cells, which is centered on (0, 0).
pub fn Grid.new(
  width: Side,
  height: Side,
  cell_size: CellSize,
  weights: Weights = Weights {},
) -> Grid {
  ring = Ring.new(Window { left: -(width / 2), bottom: -(height / 2), width, height })
  Grid { cell_size, weights, ring }
}

// The cells that are in view.
pub fn Grid.window(self) -> Window { @ring.window }

// A cell that's out of view is unknown.
pub fn Grid.state(self, cell: Cell) -> State { state_of(@ring.get(cell)) }

// Returns the state of each cell in view, row by row from the window's bottom left.
pub fn Grid.states(self) -> List<State> {
  view = @window()
  var states = List<State>()
  for y in view.bottom..view.top() {
    for x in view.left..view.right() { states.push(@state(Cell { x, y })) }
  }

  states
}

// Whether a cell is at the edge of unexplored space: it's free, and shares a side with an unknown
// cell, which may be out of view.
pub fn Grid.is_frontier(self, cell: Cell) -> Bool {
  if @state(cell) != :free { return false }
  Cell { x, y } = cell
  @state(Cell { x: x - 1, y }) == :unknown
    or @state(Cell { x: x + 1, y }) == :unknown
    or @state(Cell { x, y: y - 1 }) == :unknown
    or @state(Cell { x, y: y + 1 }) == :unknown
}

// Returns the cells at the edge of unexplored space, row by row. It looks at the whole window.
pub fn Grid.frontier(self) -> List<Cell> {
  view = @window()
  var cells = List<Cell>()
  for y in view.bottom..view.top() {
    for x in view.left..view.right() {
      if @is_frontier(Cell { x, y }) { cells.push(Cell { x, y }) }
    }
  }

  cells
}

// Returns how strongly the sweeps speak for an obstacle in a cell (0 or more) or against one (less
// than 0), or none if the cell is unknown.
pub fn Grid.evidence(self, cell: Cell) -> Int? { Int(try @ring.get(cell)) }

// Returns the cell that a point is in, whether or not it's in view, or none if the point is outside
// the world. A point on an edge is in the cell with the greater x or y.
pub fn Grid.cell_at(self, point: Point) -> Cell? { (try @spot(point)).cell() }

pub fn Grid.center_of(self, cell: Cell) -> Point {
  Point { x: (F64(cell.x) + 0.5) * @cell_size, y: (F64(cell.y) + 0.5) * @cell_size }
}

// Centers the window on the sensor, and then folds in one sweep. Returns the cells whose state
// changed: first those that left the view and so became unknown, and then those that the rays
// changed. If the sensor's position or any ray is bad, nothing changes.
pub fn Grid.add_sweep(edit self, sensor: Point, rays: [Ray]) -> List<Change>
    fails BadCenter | BadRay {
  beams = @beams(rays)
  var changes = @center_on(sensor)
  changes.append(sweep.fold(edit @ring, beams, @weights))
  changes
}

// Scrolls the window so that a point is in its middle cell. If a side is even, that's the one just
// right of or above the middle. Returns the known cells that left the view and so became unknown.
pub fn Grid.center_on(edit self, point: Point) -> List<Change> fails BadCenter {
  center = @cell_at(point) else fail BadCenter { point }
  view = @window()
  forgotten = @ring.scroll(center.x - view.width / 2, center.y - view.height / 2)
  forgotten.map(((cell, known)) => Change { cell, before: state_of(known), after: :unknown })
}

// Folds in one sweep and leaves the window where it is, as suits a sensor that doesn't move.
// Returns the cells whose state changed. If any ray is bad, nothing changes.
pub fn Grid.add_rays(edit self, rays: [Ray]) -> List<Change> fails BadRay {
  beams = @beams(rays)
  sweep.fold(edit @ring, beams, @weights)
}

fn Grid.spot(self, point: Point) -> Spot? {
  Spot { x: try position_of(point.x / @cell_size), y: try position_of(point.y / @cell_size) }
}

fn Grid.beams(self, rays: [Ray]) -> List<Beam> fails BadRay {
  var beams = List<Beam>()
  for index, ray in rays {
    beams.push(@beam(ray) catch problem { fail BadRay { index, problem } })
  }

  beams
}

fn Grid.beam(self, ray: Ray) -> Beam fails Problem {
  start = @spot(ray.origin) else fail :bad_origin
  if not (ray.angle.abs() <= F64(1 << 53)) { fail :bad_angle }  // It would have no sine.

  // Sensors report a lost echo as infinity or NaN. Only the caller knows how far that ray saw.
  if not (ray.length >= 0.0 and ray.length.is_finite()) { fail :bad_length }
  end = @spot(ray.end()) else fail :too_long
  Beam { segment: Segment { start, end }, is_hit: ray.is_hit }
}
