// Why the search finds a route whenever there is one, why none is cheaper, and why it ends.

part of search

spec fn is_at_most(known: Cost?, limit: Int) -> Bool { known is some(cost) and cost <= limit }

// Whether an allowed step from another cell accounts for a cell's cost.
spec fn comes_from(cell: Cell, from: Cell, costs: CostMap, rules: Rules) -> Bool {
  costs.get(cell) is some(cost)
    and is_at_most(costs.get(from), cost - price(from, cell))
    and rules.allows(from, cell)
}

// Each cost is that of some walk from the start, or more.
spec fn are_real(costs: CostMap, walker: Walker) -> Bool {
  rules = walker.rules()
  costs.window == rules.ring.window
    and walker.here == rules.start
    and costs.get(rules.start) == 0
    and (every cell: Cell {
      if costs.get(cell) is some(cost) { walker.can_stand(cell) and cost <= 7 * costs.count() }
    })
    and every cell: Cell {
      if costs.get(cell) is not none and cell != rules.start { has_source(cell, costs, rules) }
    }
}

spec fn has_source(cell: Cell, costs: CostMap, rules: Rules) -> Bool {
  opaque
  any from: Cell { comes_from(cell, from, costs, rules) }
}

spec fn Search.is_in_order(self) -> Bool { is_heap(@queue.items(), comes_first) }

spec fn Search.is_waiting(self, cell: Cell, cost: Cost) -> Bool {
  @queue.items().has(Entry { cost, cell })
}

// Whether every allowed step from a cell has been tried at this cost.
spec fn has_spread(cell: Cell, cost: Int, costs: CostMap, rules: Rules) -> Bool {
  every next: Cell {
    if rules.allows(cell, next) { is_at_most(costs.get(next), cost + price(cell, next)) }
  }
}

spec fn is_done(cell: Cell, cost: Int, costs: CostMap, target: Target, rules: Rules) -> Bool {
  not target.has(cell, rules) and has_spread(cell, cost, costs, rules)
}

// An entry is only added when a cell gets its first cost, or a lower one.
spec fn Search.work_left(self) -> Int {
  ((1 << 48) - @costs.count()) * (max_cost + 1) + @costs.total() + @queue.size
}

// Costs have only fallen, each cell whose cost fell is waiting, and nothing has left the queue.
spec fn Search.has_improved_on(self, before: Search) -> Bool {
  @work_left() <= before.work_left()
    and (every entry in before.queue.items() { @queue.items().has(entry) })
    and every cell: Cell {
      @costs.get(cell) == before.costs.get(cell)
        or (@costs.get(cell) is some(cost)
          and not is_at_most(before.costs.get(cell), cost)
          and @is_waiting(cell, cost))
    }
}

proof fn a_step_keeps_costs_real(
  before: CostMap,
  after: CostMap,
  from: Cell,
  to: Cell,
  walker: Walker,
) {
  spec rules = walker.rules()
  spec cost = (before.get(from) else 0) + price(from, to)

  require are_real(before, walker), before.get(from) is not none
  require rules.allows(from, to), walker.can_stand(to), not is_at_most(before.get(to), cost)
  require after.window == before.window,
    after.count() == before.count() + Int(before.get(to) is none)
  require after.get(to) is some(now) and now == cost
  require every cell: Cell { cell == to or after.get(cell) == before.get(cell) }

  claim are_real(after, walker)

  prove comes_from(to, from, after, rules)
}

// Whether a cell at this cost would leave the queue before an entry, if there's one.
spec fn is_sooner(cell: Cell, cost: Int, limit: Entry?) -> Bool {
  entry = limit else return true
  cost < entry.cost or (cost == entry.cost and precedes(cell, entry.cell))
}

spec fn are_done_before(limit: Entry?, costs: CostMap, target: Target, rules: Rules) -> Bool {
  costs.get(rules.start) == 0 and every cell: Cell {
    if costs.get(cell) is some(cost) and is_sooner(cell, cost, limit) {
      is_done(cell, cost, costs, target, rules)
    }
  }
}

// The search has followed each walk that would have come out of the queue sooner, to its end.
proof fn a_sooner_walk_is_done(
  cells: [Cell],
  end: Cell,
  limit: Entry?,
  costs: CostMap,
  target: Target,
  rules: Rules,
) {
  require are_done_before(limit, costs, target, rules)
  require rules.is_walk(cells, end), is_sooner(end, cost_of(cells), limit)
  claim costs.get(end) is some(cost)
    and cost <= cost_of(cells)
    and is_done(end, cost, costs, target, rules)
  decreases cells.size

  if cells.size > 1 {
    a_sooner_walk_is_done(
      cells[..cells.size - 1],
      cells[cells.size - 2],
      limit,
      costs,
      target,
      rules,
    )
  }
}

proof fn the_first_is_best(
  route: Route,
  entry: Entry,
  costs: CostMap,
  target: Target,
  rules: Rules,
) {
  require are_done_before(entry, costs, target, rules), target.has(entry.cell, rules)
  require rules.is_walk(route.cells, entry.cell), cost_of(route.cells) <= route.cost == entry.cost
  claim leads_to(route, target, rules) and is_unbeaten(route, target, rules)

  prove every cells: [Cell] {
    if cells.last() is some(end)
        and rules.is_walk(cells, end)
        and is_sooner(end, cost_of(cells), entry) {
      not target.has(end, rules)
    }
  } by {
    a_sooner_walk_is_done(cells, cells[cells.size - 1], entry, costs, target, rules)
  }
}

proof fn none_is_left(costs: CostMap, target: Target, rules: Rules) {
  require are_done_before(none, costs, target, rules)
  claim is_unbeaten(none, target, rules)

  prove every cells: [Cell] {
    if cells.last() is some(end) and rules.is_walk(cells, end) { not target.has(end, rules) }
  } by {
    a_sooner_walk_is_done(cells, cells[cells.size - 1], none, costs, target, rules)
  }
}

proof fn cost_from_the_front(cells: [Cell]) {
  claim if cells.size > 1 {
    cost_of(cells) == price(cells[0], cells[1]) + cost_of(cells[1..])
  }

  decreases cells.size

  if cells.size > 2 { cost_from_the_front(cells[..cells.size - 1]) }
}

proof fn either_way_costs_the_same(cells: [Cell]) {
  claim cost_of(cells.reversed()) == cost_of(cells)
  decreases cells.size

  if cells.size > 1 {
    spec rest = cells[..cells.size - 1]
    either_way_costs_the_same(rest)
    cost_from_the_front(cells.reversed())
  }
}
