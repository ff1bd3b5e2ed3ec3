import random
import ./window { Window }

fn spot(x: F64, y: F64) -> Spot {
  Spot { x: position_of(x) else panic("bad x"), y: position_of(y) else panic("bad y") }
}

fn cells_in(window: Window) -> List<Cell> {
  var cells = List<Cell>()
  for y in window.bottom..window.top() {
    for x in window.left..window.right() { cells.push(Cell { x, y }) }
  }

  cells
}

fn segment_between(start: Spot, end: Spot) -> Segment {
  course = Course.of(F64(end.x - start.x) / 8192.0, F64(end.y - start.y) / 8192.0)
  Segment { start, end, course }
}

fn traced(start: Spot, end: Spot, window: Window) -> List<Cell> {
  var crossed = CellSet.new(window)
  segment_between(start, end).trace(edit crossed, window)
  cells_in(window).filter(cell => crossed.has(cell))
}

const view = Window { left: -3, bottom: -2, width: 7, height: 5 }

fn path(x0: F64, y0: F64, x1: F64, y1: F64) -> List<(Int, Int)> {
  traced(spot(x0, y0), spot(x1, y1), view).map(cell => (cell.x, cell.y))
}

test path {
  0.5, 0.5, 0.5, 0.5    => [(0, 0)]
  0.5, 0.5, 2.5, 0.5    => [(0, 0), (1, 0), (2, 0)]
  0.0, 0.0, 0.0, -1.5   => [(0, -2), (0, -1)]  // Along an edge.
  2.0, 0.5, -1e-9, 0.5  => [(0, 0), (1, 0)]    // From one edge to another.
  0.5, 0.5, 2.5, 1.5    => [(0, 0), (1, 0), (1, 1), (2, 1)]
  0.5, 0.5, 2.5, 2.5    => [(0, 0), (1, 1), (2, 2)]  // Through corners.
  2.5, -0.5, 0.5, 1.5   => [(2, -1), (1, 0), (0, 1)]
  -1.5, 0.0, 2.5, -1e-9 => [(0, -1), (1, -1), (2, -1), (-2, 0), (-1, 0), (0, 0)]  // Over an edge.
  0.0, -1.5, -1e-9, 1.9 => [(0, -2), (0, -1), (-1, 0), (-1, 1)]
  -9.5, 1.5, -1.5, 1.5  => [(-3, 1), (-2, 1)]  // From outside.
  -9.5, 0.5, 0.5, 9.5   => []                  // Past the window's corner.
  2.5, -3e10, 2.5, 3e10 => [(2, -2), (2, -1), (2, 0), (2, 1), (2, 2)]
}

test "a position is in the cell that its number is in" {
  expect spot(0.0, -0.0).cell() == Cell { x: 0, y: 0 }
  expect spot(0.999_999_999, -1e-300).cell() == Cell { x: 0, y: -1 }
  expect spot(-F64(world_radius), F64(world_radius) - 1e-5).cell()
    == Cell { x: -world_radius, y: world_radius - 1 }
}

test "a cell's middle is placed exactly, despite an error to either side" {
  cell = each(0, -1, 10, world_radius - 1, -world_radius)
  expect position_of(F64(cell) + 0.5 + each(0.0, 5e-5, -5e-5)) == cell * 8192 + 4096
}

test "there's no position outside the world" {
  radius = F64(world_radius)
  expect position_of(each(radius, -radius - 1e-5, F64.infinity(), F64.nan())) is none
}

// The plain version asks whether the segment gets 1/4096 of a cell inside a cell, or to the middle
// of its width or of its height. A cell that it has an end in goes by `plainly_enters`.
fn plainly_crosses(start: Spot, end: Spot, cell: Cell) -> Bool {
  if start.cell() == cell or end.cell() == cell { return plainly_enters(start, end, cell) }
  plainly_meets(start, end, cell, 2, 2)
    or plainly_meets(start, end, cell, 4096, 0)
    or plainly_meets(start, end, cell, 0, 4096)
}

// On each axis, the segment can't stay in the cell's outer 1/4096, unless it runs along that side.
fn plainly_enters(start: Spot, end: Spot, cell: Cell) -> Bool {
  axes = [(start.x, end.x, cell.x, end.y - start.y), (start.y, end.y, cell.y, end.x - start.x)]
  axes.all(((from, to, at, along)) => {
    depths = [from - at * 8192, to - at * 8192]
    stays_out = depths.all(depth => depth < 2) or depths.all(depth => depth > 8190)
    not stays_out or along.abs() >= max(2, 4096 * (to - from).abs())
  })
}

// Clips the segment to a cell whose sides are moved inward, as a range of times from 0 to 1.
fn plainly_meets(start: Spot, end: Spot, cell: Cell, x_inset: Int, y_inset: Int) -> Bool {
  var entries: List<(i128, i128)> = [(0, 1)], exits: List<(i128, i128)> = [(1, 1)]
  axes = [(start.x, end.x, cell.x, x_inset), (start.y, end.y, cell.y, y_inset)]
  for (from, to, at, inset) in axes {
    near = i128(at) * 8192 + inset - from
    far = near + 8192 - 2 * inset
    speed = i128(to) - from
    if speed == 0 {
      if not (near <= 0 <= far) { return false }
    } else {
      entries.push(if speed > 0 { (near, speed) } else { (-far, -speed) })
      exits.push(if speed > 0 { (far, speed) } else { (-near, -speed) })
    }
  }

  entries.all(entry => exits.all(exit => entry.0 * exit.1 <= exit.0 * entry.1))
}

fn expect_plain_cells(start: Spot, end: Spot, window: Window) {
  expect traced(start, end, window)
    == cells_in(window).filter(cell => plainly_crosses(start, end, cell))
}

test "segments that graze or meet corners cross the plain version's cells" {
  positions: List<Position> = [-8193, -8191, -1, 1, 8191, 8193, 16_385]
  window = Window { left: -1, bottom: -2, width: 3, height: 4 }
  start = Spot { x: positions[each(0..7)], y: positions[each(0..7)] }
  for x in positions {
    for y in positions { expect_plain_cells(start, Spot { x, y }, window) }
  }
}

test "segments that cut corners by about a hair cross the plain version's cells" {
  window = Window { left: -3, bottom: -3, width: 6, height: 6 }
  (run, rise) = each((1, 1), (-1, 1), (3, 1), (-3, 1), (1, 3), (-1, 3))
  for shift in -9..=9 {
    start = Spot { x: shift - 4096 * run, y: -4096 * rise }
    expect_plain_cells(start, Spot { x: shift + 4096 * run, y: 4096 * rise }, window)
  }
}

type Scale = Int where 10 <= it <= 46

test "segments of any length cross the plain version's cells" (
  seed: u32,
  wide: Scale,
  tall: Scale,
) {
  var rng = random.new(seed)
  for _ in 0..10 {
    // The ends are on either side of a point near the window, so most segments cross it.
    x = rng.below(1 << 15) - (1 << 14)
    y = rng.below(1 << 15) - (1 << 14)
    run = rng.below(2 << wide) - (1 << wide)
    rise = rng.below(2 << tall) - (1 << tall)
    start = Spot { x: 2 * (x - run) + 1, y: 2 * (y - rise) + 1 }
    expect_plain_cells(start, Spot { x: 2 * (x + run) + 1, y: 2 * (y + rise) + 1 }, view)
  }
}

test "segments between the world's limits cross the plain version's cells" {
  last = world_radius * units_per_cell - 1
  positions: List<Position> = [-last, 2 - last, 1, last - 2, last]
  corners = [-world_radius - 1, -1, world_radius - 2]
  window = Window { left: corners[each(0..3)], bottom: corners[each(0..3)], width: 3, height: 3 }
  start = Spot { x: positions[each(0..5)], y: positions[each(0..5)] }
  for x in positions {
    for y in positions { expect_plain_cells(start, Spot { x, y }, window) }
  }
}

fn spot_near_view(edit rng: random.Rng) -> Spot {
  spot(F64(rng.below(21) - 10) / 2.0, F64(rng.below(17) - 8) / 2.0)
}

fn area_near_view(edit rng: random.Rng) -> Window {
  (left, bottom) = (rng.below(7) - 5, rng.below(6) - 4)
  Window { left, bottom, width: 1 + rng.below(9), height: 1 + rng.below(7) }
}

test "a trace keeps to its area, and stays out of its hole" (seed: u32) {
  var rng = random.new(seed)
  for _ in 0..10 {
    (start, end) = (spot_near_view(edit rng), spot_near_view(edit rng))
    (area, hole) = (area_near_view(edit rng), area_near_view(edit rng))
    var crossed = CellSet.new(view)
    segment_between(start, end).trace(edit crossed, area, hole)
    for cell in cells_in(view) {
      expect crossed.has(cell)
        == (area.has(cell) and not hole.has(cell) and plainly_crosses(start, end, cell))
    }
  }
}
