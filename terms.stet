// The terms that the claims on a grid's calls are written in, where they speak of a whole grid.
// None of this runs.

part of rangemap

import ./core/rays { crosses, crosses_in_full, hits }
import ./core/rules { Rules }

// Each cell in view has the evidence that it had before, with one sweep of the rays folded in.
spec fn Grid.is_swept_from(self, before: Grid, rays: [Ray]) -> Bool {
  every cell: Cell {
    if @window().has(cell) {
      @ring.get(cell) == sweep.swept(
        before.ring.get(cell),
        any ray in rays { hits(ray, cell, @cell_size) },
        any ray in rays { crosses_in_full(ray, cell, @cell_size, @margin) },
        any ray in rays { crosses(ray, cell, @cell_size) },
        @weights,
      )
    }
  }
}

spec fn Grid.is_centered_on(self, point: Point) -> Bool { @cell_at(point) == @middle() }

spec fn Grid.middle(self) -> Cell {
  view = @window()
  Cell { x: view.left + view.width / 2, y: view.bottom + view.height / 2 }
}

// What's wrong with a question's radius, or else with its start.
spec fn Grid.problem_with(self, start: Cell?, radius: F64) -> BadQuestion? {
  if not (radius >= 0.0 and radius / @cell_size <= 1000.0) { return :bad_radius }
  if start is some(cell) and @window().has(cell) { none } else { :bad_start }
}

internal spec fn Grid.rules(self, start: Cell?, radius: F64) -> Rules? {
  Rules { ring: @ring, body: try Body.of(radius / @cell_size), start: try start }
}
