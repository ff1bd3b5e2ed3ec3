// The terms that the claims on a grid's calls are written in, where they speak of a whole grid.
// None of this runs.

part of rangemap

import ./core/rays { crosses, crosses_in_full, hits }
import ./core/rules { Rules }

// Each cell in view has the evidence that it had before, with one sweep of the rays folded in.
spec fn Grid.is_swept_from(self, before: Grid, rays: [Ray]) -> Bool {
  every cell: Cell {
    if @window().has(cell) {
      @ring.get(cell) == sweep.swept(
        before.ring.get(cell),
        any ray in rays { hits(ray, cell, @cell_size) },
        any ray in rays { crosses_in_full(ray, cell, @cell_size, @margin) },
        any ray in rays { crosses(ray, cell, @cell_size) },
        @weights,
      )
    }
  }
}

spec fn Grid.is_centered_on(self, point: Point) -> Bool { @cell_at(point) == @middle() }

spec fn Grid.middle(self) -> Cell {
  view = @window()
  Cell { x: view.left + view.width / 2, y: view.bottom + view.height / 2 }
}

// The first thing that's wrong with a search's radius or its start.
spec fn Grid.problem_with_search(self, start: Cell?, radius: F64) -> BadQuestion? {
  if not @accepts_radius(radius) { return :bad_radius }
  if start is some(cell) and @window().has(cell) { none } else { :bad_start }
}

// The first thing that's wrong with the arguments of `first_bad_step`.
spec fn Grid.problem_with_check(self, cells: [Cell], radius: F64, reached: Int) -> BadQuestion? {
  if not @accepts_radius(radius) { return :bad_radius }
  if cells.is_empty() { return :no_cells }
  if not (0 <= reached < cells.size) { return :bad_position }
  if @window().has(cells[reached]) { none } else { :bad_start }
}

spec fn Grid.accepts_radius(self, radius: F64) -> Bool {
  radius >= 0.0 and radius / @cell_size <= 1000.0
}

// The rules for the steps of a route that has this start.
spec fn Grid.rules(self, start: Cell?, radius: F64) -> Rules? {
  Rules { ring: @ring, body: try Body.of(radius / @cell_size), start: try start }
}
