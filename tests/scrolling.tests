// The window follows the sensor.

import math { pi }
import rangemap { Change, Grid, Point, Window }
import ./helpers { at, hit, middle, picture }

test "the window follows the sensor, and keeps what's still in view" {
  var grid = Grid.new(5, 3, 1.0)
  _ = grid.add_sweep(middle(0, 0), [hit(0.0, 2.0), hit(pi, 2.0)])
  expect picture(grid) == ["?????", "#...#", "?????"]

  sensor = Point { x: 1.5, y: 1.5 }
  expect grid.add_sweep(sensor, [hit(0.0, 1.0, sensor)]) == [
    Change { cell: at(-2, 0), before: :occupied, after: :unknown },
    Change { cell: at(1, 1), before: :unknown, after: :free },
    Change { cell: at(2, 1), before: :unknown, after: :occupied },
  ]

  expect grid.window() == Window { left: -1, bottom: 0, width: 5, height: 3 }
  expect picture(grid) == ["?????", "??.#?", "...#?"]
}

test "a sensor that wobbles across an edge loses the outermost column" {
  var grid = Grid.new(4, 2, 1.0)
  _ = grid.add_sweep(middle(0, 0), [hit(0.0, 1.0), hit(pi, 2.0)])
  expect grid.add_sweep(Point { x: 1.0, y: 0.5 }, [])
    == [Change { cell: at(-2, 0), before: :occupied, after: :unknown }]
  expect grid.add_sweep(Point { x: 0.99, y: 0.5 }, []).is_empty()

  expect grid.window() == Window { left: -2, bottom: -1, width: 4, height: 2 }
  expect picture(grid) == ["?..#", "????"]
  expect [-1, 0, 1].map(x => grid.evidence(at(x, 0)) else 0) == [-8, -8, 17]
}

test "a sweep scrolls first, so a hit on a cell that has just left the view marks nothing" {
  var grid = Grid.new(5, 1, 1.0)
  _ = grid.add_sweep(middle(0, 0), [hit(pi, 2.0)])
  sensor = Point { x: 1.5, y: 0.5 }
  expect grid.add_sweep(sensor, [hit(pi, 3.0, sensor)]) == [
    Change { cell: at(-2, 0), before: :occupied, after: :unknown },
    Change { cell: at(1, 0), before: :unknown, after: :free },
  ]

  expect picture(grid) == ["...??"]
  expect [-1, 0, 1].map(x => grid.evidence(at(x, 0)) else 0) == [-16, -16, -8]
}

test "the window can go to the corners of the world" {
  var grid = Grid.new(3, 3, 1.0)
  last = F64(1 << 35) - 0.5
  for sensor in [Point { x: last, y: -last }, Point { x: -last, y: last }] {
    _ = grid.add_sweep(sensor, [hit(0.0, 0.1, sensor)])
    expect picture(grid) == ["???", "?#?", "???"]
  }
}
