type Near = Int where -6 <= it <= 6
type Small = Int where 1 <= it <= 5
type Step = set(Near, Near, Evidence) | fill | scroll(Near, Near)

fn nearby_cells() -> List<Cell> {
  var cells = List<Cell>()
  for y in -7..12 {
    for x in -7..12 { cells.push(Cell { x, y }) }
  }

  cells
}

test "a ring is a Map that drops what leaves the view" (
  width: Small,
  height: Small,
  steps: List<Step>,
) {
  var ring = Ring.new(Window { left: 0, bottom: 0, width, height }), model = Map<Cell, Evidence>()
  cells = nearby_cells()
  for step in steps {
    match step {
      :set(x, y, evidence) => if ring.window.has(Cell { x, y }) {
        ring.set(Cell { x, y }, evidence)
        model[Cell { x, y }] = evidence
      }
      :fill => for number, cell in cells {
        if not ring.window.has(cell) { continue }
        ring.set(cell, i16(number))
        model[cell] = i16(number)
      }
      :scroll(left, bottom) => {
        var dropped = List<(Cell, Evidence)>()
        for cell in cells {
          if left <= cell.x < left + width and bottom <= cell.y < bottom + height { continue }
          if model.swap_remove(cell) is some(evidence) { dropped.push((cell, evidence)) }
        }

        expect ring.scroll(left, bottom) == dropped
      }
    }

    expect cells.all(cell => ring.get(cell) == model.get(cell))
  }
}

test "a cell that leaves and comes back has no evidence" {
  var ring = Ring.new(Window { left: 0, bottom: 0, width: 3, height: 2 })
  ring.set(Cell { x: 0, y: 0 }, 5)
  ring.set(Cell { x: 1, y: 0 }, 6)
  expect ring.scroll(1, 0) == [(Cell { x: 0, y: 0 }, i16(5))]
  expect ring.get(Cell { x: 3, y: 0 }) is none  // It shares the slot of the cell that left.
  expect ring.scroll(0, 0).is_empty()
  expect ring.get(Cell { x: 0, y: 0 }) is none
  expect ring.get(Cell { x: 1, y: 0 }) == 6
}
