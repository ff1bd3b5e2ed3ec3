// Folds a sweep into the evidence. The beams only mark cells, and each marked cell is then updated
// once, so neither the number of beams through a cell nor their order matters.

import ./cell_set { CellSet }
import ./evidence { Evidence, Sighting, State, Weights, state_of, updated }
import ./ring { Ring }
import ./segment { Segment }
import ./window { Cell, Window, is_before, precedes }

// A ray passes lightly through the cells within this many columns and rows of the one that it hit.
pub type Margin = Int where 0 <= it <= 1000

// A ray that has been checked and placed on the grid.
pub data Beam { segment: Segment, is_hit: Bool }

pub data Change { cell: Cell, before: State, after: State }

type Marks {
  reached: CellSet,  // The cells that are hit or passed, even lightly.
  full: CellSet?,    // The cells that are hit or passed in full, or none if no pass can be light.
  hit: CellSet,
}

pub spec fn is_hit(cell: Cell, beams: [Beam]) -> Bool {
  any beam in beams { beam.is_hit and beam.segment.end.cell() == cell }
}

pub spec fn is_crossed(cell: Cell, beams: [Beam]) -> Bool {
  any beam in beams { beam.segment.crosses(cell) }
}

pub spec fn is_crossed_in_full(cell: Cell, beams: [Beam], margin: Margin) -> Bool {
  any beam in beams {
    beam.segment.crosses(cell)
      and not (beam.is_hit and is_within(margin, cell, beam.segment.end.cell()))
  }
}

pub spec fn is_within(margin: Margin, cell: Cell, other: Cell) -> Bool {
  (cell.x - other.x).abs() <= margin and (cell.y - other.y).abs() <= margin
}

// A sweep updates a cell once or not at all. A hit wins, and then a full pass.
pub spec fn swept(
  known: Evidence?,
  is_hit: Bool,
  is_crossed_in_full: Bool,
  is_crossed: Bool,
  weights: Weights,
) -> Evidence? {
  if is_hit { return updated(known, :hit, weights) }
  if is_crossed_in_full { return updated(known, :pass, weights) }
  if is_crossed { updated(known, :light_pass, weights) } else { known }
}

// Whether a list has each cell whose state differs between two rings, once, and no other cell.
pub spec fn are_changes(changes: [Change], before: Ring, after: Ring) -> Bool {
  (every change in changes {
    change.before == state_of(before.get(change.cell))
      and change.after == state_of(after.get(change.cell))
      and change.before != change.after
  })
    and (every cell: Cell {
      state_of(before.get(cell)) == state_of(after.get(cell))
        or any change in changes { change.cell == cell }
    })
    and every i in 0..changes.size {
      every j in 0..i { changes[j].cell != changes[i].cell }
    }
}

pub spec fn are_row_by_row(changes: [Change]) -> Bool {
  every i in 0..changes.size {
    every j in 0..i { precedes(changes[j].cell, changes[i].cell) }
  }
}

// The cells that are out of view come first, and each of the two groups goes row by row.
pub spec fn are_in_order(changes: [Change], view: Window) -> Bool {
  every i in 0..changes.size {
    every j in 0..i {
      if view.has(changes[j].cell) == view.has(changes[i].cell) {
        precedes(changes[j].cell, changes[i].cell)
      } else {
        view.has(changes[i].cell)
      }
    }
  }
}

// Returns the cells whose state changed, row by row.
pub fn fold(edit ring: Ring, beams: [Beam], weights: Weights, margin: Margin) -> List<Change> {
  claim ring.window == old ring.window
  claim are_changes(result, old ring, ring)
  claim are_row_by_row(result)
  claim every cell: Cell {
    if ring.window.has(cell) {
      ring.get(cell) == swept(
        (old ring).get(cell),
        is_hit(cell, beams),
        is_crossed_in_full(cell, beams, margin),
        is_crossed(cell, beams),
        weights,
      )
    }
  }

  window = ring.window
  marks = Marks.of(beams, window, margin)
  var changes = List<Change>()
  for y in window.bottom..window.top() {
    invariant marks.are_folded_before(window.left, y, old ring, ring, weights)

    offsets = marks.reached.offsets_in_row(y)
    for at, offset in offsets {
      invariant marks.are_folded_before(
        window.left + (offsets.get(at) else window.width),
        y,
        old ring,
        ring,
        weights,
      )
      invariant are_changes(changes, old ring, ring)
      invariant are_row_by_row(changes)

      cell = Cell { x: window.left + offset, y }
      known = ring.get(cell)
      learned = updated(known, marks.sighting(cell), weights)
      ring.set(cell, learned)
      change = Change { cell, before: state_of(known), after: state_of(learned) }
      if change.before != change.after { changes.push(change) }
    }
  }

  changes
}

fn Marks.of(beams: [Beam], window: Window, margin: Margin) -> Marks {
  claim result.reached.window == window
  claim every cell: Cell {
    result.reached.has(cell)
      == (window.has(cell) and (is_crossed(cell, beams) or is_hit(cell, beams)))
  }

  claim every cell: Cell {
    result.hit.has(cell) == (window.has(cell) and is_hit(cell, beams))
  }

  claim every cell: Cell {
    if result.reached.has(cell) and not result.hit.has(cell) {
      result.is_full(cell) == is_crossed_in_full(cell, beams, margin)
    }
  }

  claim every cell: Cell {
    if result.hit.has(cell) { result.reached.has(cell) }
  }

  // First the hits and the full passes, which leave a hole for the margin around each beam's hit.
  var full = CellSet.new(window), hit = CellSet.new(window)
  for done, beam in beams {
    invariant every cell: Cell {
      full.has(cell)
        == (window.has(cell)
          and (is_crossed_in_full(cell, beams[..done], margin) or is_hit(cell, beams[..done])))
    }

    beam.segment.trace(edit full, window, hole: beam.light_area(margin))
    end = beam.segment.end.cell()
    if beam.is_hit and window.has(end) {
      full.add(end)  // A hit marks this cell even if it only touches it.
      hit.add(end)
    }
  }

  // With no margin, each hole was just a hit's cell, so there's nothing else to reach.
  if margin == 0 { return Marks { reached: full, full: none, hit } }

  // Now fill in the holes. The cells that this adds are the ones that are only passed lightly.
  var reached = copy full
  for done, beam in beams {
    invariant every cell: Cell {
      reached.has(cell)
        == (full.has(cell) or (window.has(cell) and is_crossed(cell, beams[..done])))
    }

    if beam.light_area(margin) is some(area) { beam.segment.trace(edit reached, area) }
  }

  Marks { reached, full, hit }
}

// The cells within the margin of the one that a beam hit, or none if it hit nothing.
fn Beam.light_area(self, margin: Margin) -> Window? {
  if not @is_hit { return none }
  (end, side) = (@segment.end.cell(), 2 * margin + 1)
  Window { left: end.x - margin, bottom: end.y - margin, width: side, height: side }
}

// What the sweep saw in a cell that it reached.
fn Marks.sighting(self, cell: Cell) -> Sighting {
  if @hit.has(cell) { :hit } else if @is_full(cell) { :pass } else { :light_pass }
}

fn Marks.is_full(self, cell: Cell) -> Bool {
  if @full is some(full) { full.has(cell) } else { true }
}

// The marked cells that come before (x, y) have been updated, and no others.
spec fn Marks.are_folded_before(
  self,
  x: Int,
  y: Int,
  before: Ring,
  after: Ring,
  weights: Weights,
) -> Bool {
  after.window == before.window and every cell: Cell {
    after.get(cell)
      == if is_before(cell, x, y) and @reached.has(cell) {
        swept(before.get(cell), @hit.has(cell), @is_full(cell), true, weights)
      } else {
        before.get(cell)
      }
  }
}
