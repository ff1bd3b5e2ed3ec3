// An obstacle that has moved is forgotten, whether or not the sensor moves.

import rangemap { BadRay, Change, Grid, Ray }
import ./helpers { at, hit, hit_between, middle, miss }

test "an obstacle that has moved is forgotten, however long it stood there" {
  var grid = Grid.new(7, 1, 1.0)
  for _ in 0..500 { _ = grid.add_rays([hit(0.0, 2.0), miss(0.0, 3.0)]) }
  for _ in 0..8 { expect grid.add_rays([miss(0.0, 3.0)]).is_empty() }
  expect grid.add_rays([miss(0.0, 3.0)])
    == [Change { cell: at(2, 0), before: :occupied, after: :free }]
}

// A sweep of one ray, from the middle of a cell to the middle of cell (0, 0).
fn look_from(edit grid: Grid, x: Int, y: Int, is_hit: Bool) {
  _ = grid.add_sweep(middle(x, y), [Ray { ..hit_between((x, y), (0, 0)), is_hit }])
}

test "a sensor that circles an obstacle forgets it on the ninth sweep that finds it gone" {
  var grid = Grid.new(7, 7, 1.0)
  circle = [(3, 0), (2, 2), (0, 3), (-2, 2), (-3, 0), (-2, -2), (0, -3), (2, -2)]
  for (x, y) in circle { look_from(edit grid, x, y, is_hit: true) }
  for done, (x, y) in circle {
    look_from(edit grid, x, y, is_hit: false)

    // A sweep that sees nothing doesn't count, and nor does one that's refused.
    _ = grid.add_sweep(middle(0, 0), [])
    refused = [miss(0.0, 1.0), miss(0.0, -1.0)]
    expect grid.add_sweep(middle(0, 0), refused) fails BadRay { index: 1, .. }
    expect grid.evidence(at(0, 0)) == 62 - 8 * done
  }

  expect grid.state(at(0, 0)) == :occupied
  look_from(edit grid, 3, 0, is_hit: false)
  expect grid.state(at(0, 0)) == :free
}

test "an obstacle that has left the view doesn't come back with the sensor" {
  var grid = Grid.new(7, 7, 1.0)
  for _ in 0..9 { look_from(edit grid, 3, 0, is_hit: true) }
  look_from(edit grid, each(4, 10, 1_000_000), 0, is_hit: true)
  expect grid.state(at(0, 0)) == :unknown
  look_from(edit grid, 3, 0, is_hit: false)
  expect grid.evidence(at(0, 0)) == -8
}
