// Folds noisy range readings into a scrolling grid of free, occupied and unknown cells, and finds
// routes through it. This file has the calls. Their claims use terms from terms.stet and core/.

pub module

must not panic

part terms, proofs/checks

import ./core/body { Body }
import ./core/evidence { state_of }
import ./core/rays { beams_of, is_first_bad, is_good, spot_at }
import ./core/ring { Ring }
import ./core/search
import ./core/steps { Walker }
import ./core/sweep
import ./core/window { index_of, is_row_by_row }

// What a user passes in. A Ray has an `origin`, an `angle`, a `length` and `is_hit`.
pub type Point = rays.Point
pub type Ray = rays.Ray

// A grid's settings.
pub type Side = window.Side
pub type CellSize = rays.CellSize
pub type Weight = evidence.Weight
pub type Weights = evidence.Weights
pub type Margin = sweep.Margin

// What the calls return.
pub type Cell = window.Cell
pub type Coordinate = window.Coordinate
pub type Window = window.Window
pub type State = evidence.State
pub type Change = sweep.Change
pub type Route = search.Route

// A ray that can't be placed on the grid, and why.
pub type BadRay = rays.BadRay
pub type Problem = rays.Problem

// The window can't be centered on this point.
pub data BadCenter { point: Point }

BadCenter is Shown {
  fn text(self) -> Text {
    "({@point.x}, {@point.y}) isn't a point within 2^35 cells of (0, 0)"
  }
}

// What's wrong with a question about a route.
pub type BadQuestion = bad_radius | bad_start | bad_goal | no_cells | bad_position

BadQuestion is Shown {
  fn text(self) -> Text {
    match self {
      :bad_radius => "the radius isn't a number from 0 to 1,000 cells"
      :bad_start => "the start isn't in view"
      :bad_goal => "the goal isn't a point within 2^35 cells of (0, 0)"
      :no_cells => "the list of cells is empty"
      :bad_position => "the position that was reached isn't in the list of cells"
    }
  }
}

pub type Grid {
  pub readonly cell_size: CellSize,
  pub readonly weights: Weights,
  pub readonly margin: Margin,
  ring: Ring,
}
  claim every cell: Cell {
    if @ring.get(cell) is some(amount) { -@weights.free_limit <= amount <= @weights.occupied_limit }
  }

  claim every method {
    @ring.window.width == old @ring.window.width
      and @ring.window.height == old @ring.window.height
      and identical(@cell_size, old @cell_size)
      and @weights == old @weights
      and @margin == old @margin
  }

// Returns a grid of `width` by `height` unknown cells, which is centered on (0, 0). A ray passes
// lightly through the cells within `margin` columns and rows of the one that it hit.
pub fn Grid.new(
  width: Side,
  height: Side,
  cell_size: CellSize,
  weights: Weights = Weights {},
  margin: Margin = 0,
) -> Grid {
  claim result.window().width == width and result.window().height == height
  claim result.middle() == Cell { x: 0, y: 0 }
  claim result.cell_size == cell_size and result.weights == weights and result.margin == margin
  claim every cell: Cell { result.state(cell) == :unknown }

  ring = Ring.new(Window { left: -(width / 2), bottom: -(height / 2), width, height })
  Grid { cell_size, weights, margin, ring }
}

// The cells that are in view.
pub fn Grid.window(self) -> Window { @ring.window }

// A cell that's out of view is unknown.
pub fn Grid.state(self, cell: Cell) -> State {
  spec view = @window()

  claim (result == :unknown) == (@evidence(cell) is none)
  claim (result == :free) == (@evidence(cell) is some(amount) and amount < 0)
  claim if result != :unknown {
    0 <= cell.x - view.left < view.width and 0 <= cell.y - view.bottom < view.height
  }

  state_of(@ring.get(cell))
}

// Returns the state of each cell in view, row by row from the window's bottom left.
pub fn Grid.states(self) -> List<State> {
  claim result.size == @window().width * @window().height
  claim every cell: Cell {
    if @window().has(cell) {
      result.get(index_of(cell.x, cell.y, @window())) == @state(cell)
    }
  }

  view = @window()
  var states = List<State>()
  for y in view.bottom..view.top() {
    for x in view.left..view.right() {
      invariant states.size == index_of(x, y, view)
      invariant every cell: Cell {
        if view.has(cell) and window.is_before(cell, x, y) {
          states.get(index_of(cell.x, cell.y, view)) == @state(cell)
        }
      }

      states.push(@state(Cell { x, y }))
    }
  }

  states
}

// Whether a cell is at the edge of unexplored space: it's free, and shares a side with an unknown
// cell, which may be out of view.
pub fn Grid.is_frontier(self, cell: Cell) -> Bool {
  claim result
    == (@state(cell) == :free and any other: Cell {
      (other.x - cell.x).abs() + (other.y - cell.y).abs() == 1 and @state(other) == :unknown
    })

  if @state(cell) != :free { return false }
  Cell { x, y } = cell
  @state(Cell { x: x - 1, y }) == :unknown
    or @state(Cell { x: x + 1, y }) == :unknown
    or @state(Cell { x, y: y - 1 }) == :unknown
    or @state(Cell { x, y: y + 1 }) == :unknown
}

// Returns the cells at the edge of unexplored space, row by row. It looks at the whole window.
pub fn Grid.frontier(self) -> List<Cell> {
  claim every cell: Cell { result.has(cell) == @is_frontier(cell) }
  claim is_row_by_row(result)

  view = @window()
  var cells = List<Cell>()
  for y in view.bottom..view.top() {
    for x in view.left..view.right() {
      invariant every cell: Cell {
        cells.has(cell) == (window.is_before(cell, x, y) and @is_frontier(cell))
      }

      if @is_frontier(Cell { x, y }) { cells.push(Cell { x, y }) }
    }
  }

  cells
}

// Returns how strongly the sweeps speak for an obstacle in a cell (0 or more) or against one (less
// than 0), or none if the cell is unknown.
pub fn Grid.evidence(self, cell: Cell) -> Int? { Int(try @ring.get(cell)) }

// Returns the cell that a point is in, whether or not it's in view, or none if the point is outside
// the world. A point on an edge is in the cell with the greater x or y.
pub fn Grid.cell_at(self, point: Point) -> Cell? {
  spec x = point.x / @cell_size
  spec y = point.y / @cell_size
  spec radius = F64(1 << 35)

  claim (result is not none) == (-radius <= x < radius and -radius <= y < radius)
  claim if result is some(cell) { F64(cell.x) == x.floor() and F64(cell.y) == y.floor() }

  (try spot_at(point, @cell_size)).cell()
}

pub fn Grid.center_of(self, cell: Cell) -> Point {
  Point { x: (F64(cell.x) + 0.5) * @cell_size, y: (F64(cell.y) + 0.5) * @cell_size }
}

// Centers the window on the sensor, and then folds in one sweep. Returns the cells whose state
// changed: first those that left the view and so became unknown, and then those that the rays
// changed. If the sensor's position or any ray is bad, nothing changes.
pub fn Grid.add_sweep(edit self, sensor: Point, rays: [Ray]) -> List<Change>
    fails BadCenter | BadRay {
  claim succeeds
    == ((old self).cell_at(sensor) is not none and every ray in rays { is_good(ray, @cell_size) })
  claim if fails BadRay(bad) { is_first_bad(bad, rays, @cell_size) }
  claim if fails BadCenter(bad) { identical(bad.point, sensor) and @cell_at(sensor) is none }
  claim if fails { identical(self, old self) }
  claim if succeeds { @is_centered_on(sensor) and @is_swept_from(old self, rays) }
  claim if succeeds { sweep.are_changes(result, old @ring, @ring) }
  claim if succeeds { sweep.are_in_order(result, @window()) }

  beams = beams_of(rays, @cell_size)
  var changes = @center_on(sensor)
  changes.append(sweep.fold(edit @ring, beams, @weights, @margin))
  changes
}

// Scrolls the window so that a point is in its middle cell. If a side is even, that's the one just
// right of or above the middle. Returns the known cells that left the view and so became unknown.
pub fn Grid.center_on(edit self, point: Point) -> List<Change> fails BadCenter {
  claim succeeds == ((old self).cell_at(point) is not none)
  claim if fails bad { identical(bad.point, point) }
  claim if fails { identical(self, old self) }
  claim if succeeds {
    @is_centered_on(point) and sweep.are_changes(result, old @ring, @ring)
  }

  claim if succeeds { sweep.are_row_by_row(result) }
  claim every cell: Cell {
    @evidence(cell) == if @window().has(cell) { (old self).evidence(cell) } else { none }
  }

  center = @cell_at(point) else fail BadCenter { point }
  view = @window()
  forgotten = @ring.scroll(center.x - view.width / 2, center.y - view.height / 2)
  forgotten.map(((cell, known)) => Change { cell, before: state_of(known), after: :unknown })
}

// Folds in one sweep and leaves the window where it is, as suits a sensor that doesn't move.
// Returns the cells whose state changed. If any ray is bad, nothing changes.
pub fn Grid.add_rays(edit self, rays: [Ray]) -> List<Change> fails BadRay {
  claim succeeds == every ray in rays { is_good(ray, @cell_size) }
  claim if fails bad { is_first_bad(bad, rays, @cell_size) }
  claim if fails { identical(self, old self) }
  claim if succeeds {
    @window() == (old self).window() and @is_swept_from(old self, rays)
  }

  claim if succeeds { sweep.are_changes(result, old @ring, @ring) }
  claim if succeeds { sweep.are_row_by_row(result) }

  beams = beams_of(rays, @cell_size)
  sweep.fold(edit @ring, beams, @weights, @margin)
}

// Returns the cheapest route that a round body can take from the start's cell to the goal's, or
// none if there's no route. The radius is in the same unit as the cell size.
pub fn Grid.route(self, start: Point, goal: Point, radius: F64) -> Route? fails BadQuestion {
  spec problem = @problem_with_search(@cell_at(start), radius)

  claim succeeds == (problem is none and @cell_at(goal) is not none)
  claim if fails bad { bad == (problem else :bad_goal) }
  claim if succeeds {
    @rules(@cell_at(start), radius) is some(rules)
      and @cell_at(goal) is some(end)
      and search.is_best(result, :goal(end), rules)
  }

  claim terminates

  body = body_of(radius, @cell_size)
  walker = @walker_at_start(body, @cell_at(start))
  search.cheapest_route(walker, :goal(@cell_at(goal) else fail :bad_goal))
}

// Returns the cheapest route to an opening, which is a cell from which some side step is stopped
// by unknown cells alone. Ties go to the lowest y, and then the lowest x. It doesn't end at a cell
// that's in `tried`, though it may go through one. Returns none if this body has nothing else left
// to explore from here.
pub fn Grid.route_to_unexplored(self, start: Point, radius: F64, tried: Set<Cell> = Set()) -> Route?
    fails BadQuestion {
  spec problem = @problem_with_search(@cell_at(start), radius)

  claim succeeds == (problem is none)
  claim if fails bad { bad == problem }
  claim if succeeds {
    @rules(@cell_at(start), radius) is some(rules)
      and search.is_best(result, :opening(tried), rules)
  }

  claim if succeeds and result is some(route) {
    route.cells.last() is some(end) and @window().has(end) and not tried.has(end)
  }

  claim terminates

  body = body_of(radius, @cell_size)
  search.cheapest_route(@walker_at_start(body, @cell_at(start)), :opening(tried))
}

// Checks a route for a round body that started in the first cell, and has got to the one at the
// position `reached`. Returns the first later position whose cell isn't an allowed step from the
// one before, or none if the rest of the route is good. Only the cell that it has got to must be in
// view.
pub fn Grid.first_bad_step(self, cells: [Cell], radius: F64, reached: Int = 0) -> Size?
    fails BadQuestion {
  spec problem = @problem_with_check(cells, radius, reached)

  claim succeeds == (problem is none)
  claim if fails bad { bad == problem }
  claim if succeeds {
    @rules(cells.first(), radius) is some(rules) and rules.is_first_bad_step(result, cells, reached)
  }

  claim terminates

  body = body_of(radius, @cell_size)
  start = cells.first() else fail :no_cells
  here = cells.get(reached) else fail :bad_position
  Walker.new(@ring, body, start, @in_view(here)).first_bad_step(cells, reached)
}

fn Grid.walker_at_start(self, take body: Body, start: Cell?) -> Walker fails BadQuestion {
  cell = @in_view(start)
  Walker.new(@ring, body, start: cell, here: cell)
}

// A question's steps begin at the cell that the body is in, so that has to be in view. It's refused
// as a bad start even if the body is partway along a route.
fn Grid.in_view(self, here: Cell?) -> Cell fails BadQuestion {
  cell = here else fail :bad_start
  if not @window().has(cell) { fail :bad_start }
  cell
}

fn body_of(radius: F64, cell_size: CellSize) -> Body fails BadQuestion {
  if radius < 0.0 { fail :bad_radius }  // Dividing could round it to 0.
  Body.of(radius / cell_size) else fail :bad_radius
}
