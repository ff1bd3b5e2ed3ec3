fn body_of(radius: F64) -> Body { Body.of(radius) else panic("the radius was refused") }

// Draws the cells within 3 of the body's own.
fn picture(radius: F64) -> List<Text> {
  body = body_of(radius)
  List.filled_by(7, row => {
    var line = ""
    for dx in -3..=3 {
      line.add(if body.covers(dx, row - 3) { "o" } else { "." })
    }

    line
  })
}

fn next_up(number: F64) -> F64 { F64.from_bits(number.bits() + 1) }
fn next_down(number: F64) -> F64 { F64.from_bits(number.bits() - 1) }

test "up to half a cell, a body covers only its own" {
  expect picture(each(-0.0, 0.0, 5e-324, 0.25, 0.5)) == [
    ".......",
    ".......",
    ".......",
    "...o...",
    ".......",
    ".......",
    ".......",
  ]
}

test "a body doesn't cover a cell that its rim only touches" {
  expect picture(2.5) == [
    ".......",
    ".ooooo.",
    ".ooooo.",
    ".ooooo.",
    ".ooooo.",
    ".ooooo.",
    ".......",
  ]

  expect picture(next_up(2.5)) == [
    "...o...",
    ".ooooo.",
    ".ooooo.",
    "ooooooo",
    ".ooooo.",
    ".ooooo.",
    "...o...",
  ]
}

// Each radius is the first float past a cell's nearest point, as worked out in exact fractions.
test "a radius is compared with a cell's distance without rounding" {
  (dx, dy, radius) = each(
    (1, 0, 0.5000000000000001),
    (1, 1, 0.7071067811865476),
    (1000, 0, 999.5000000000001),
    (3, 2, 2.9154759474226504),
    (4, 4, 4.949747468305833),
    (700, 600, 921.2494233376757),
  )

  expect body_of(radius).covers(dx, dy)
  expect not body_of(next_down(radius)).covers(dx, dy)
}

type Sixteenths = Int where 0 <= it <= 16_000
type Offset = Int where -1001 <= it <= 1001

test "a row has the cells whose nearest point is less than the radius away" (
  sixteenths: Sixteenths,
  dy: Offset,
) {
  radius = F64(sixteenths) / 16.0
  body = body_of(radius)
  for dx in -1001..=1001 {
    (x, y) = (max(F64(dx.abs()) - 0.5, 0.0), max(F64(dy.abs()) - 0.5, 0.0))
    expect body.covers(dx, dy) == ((dx == 0 and dy == 0) or x * x + y * y < radius * radius)
  }
}

test "a radius can be up to 1,000 cells" {
  expect body_of(1000.0).reach == 1000
  expect Body.of(each(-5e-324, next_up(1000.0), F64.infinity(), 0.0 / 0.0)) is none
}
