// Folds a sweep into the evidence. The beams only mark cells, and each marked cell is then updated
// once, so neither the number of beams through a cell nor their order matters.

import ./cell_set { CellSet }
import ./evidence { State, Weights, state_of, updated }
import ./ring { Ring }
import ./segment { Segment }
import ./window { Cell, Window }

// A ray that has been checked and placed on the grid.
pub data Beam { segment: Segment, is_hit: Bool }

pub data Change { cell: Cell, before: State, after: State }

type Marks { reached: CellSet, hit: CellSet }

// Returns the cells whose state changed, row by row.
pub fn fold(edit ring: Ring, beams: [Beam], weights: Weights) -> List<Change> {
  window = ring.window
  marks = Marks.of(beams, window)
  var changes = List<Change>()
  for y in window.bottom..window.top() {
    for offset in marks.reached.offsets_in_row(y) {
      cell = Cell { x: window.left + offset, y }
      known = ring.get(cell)
      learned = updated(known, if marks.hit.has(cell) { :hit } else { :pass }, weights)
      ring.set(cell, learned)
      change = Change { cell, before: state_of(known), after: state_of(learned) }
      if change.before != change.after { changes.push(change) }
    }
  }

  changes
}

fn Marks.of(beams: [Beam], window: Window) -> Marks {
  var reached = CellSet.new(window), hit = CellSet.new(window)
  for beam in beams {
    beam.segment.trace(edit reached)
    end = beam.segment.end.cell()
    if beam.is_hit and window.has(end) { hit.add(end) }
  }

  Marks { reached, hit }
}
