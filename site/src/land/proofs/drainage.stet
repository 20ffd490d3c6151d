// Why `gather` finds each valley's total. All of it is always held by the valley's foot, or by a
// cell of the valley that's still waiting to pass its amount down.
part of drainage

spec fn held(
  heights: PerCell<Int>,
  next: PerCell<Cell>,
  amounts: PerCell<Int>,
  waiting: [Cell],
  foot: Cell,
  cell: Cell,
) -> Int {
  if cell == foot or (waiting.has(cell) and passes(heights, next, cell, foot)) {
    amounts[cell]
  } else {
    0
  }
}

spec fn held_above(
  heights: PerCell<Int>,
  next: PerCell<Cell>,
  amounts: PerCell<Int>,
  waiting: [Cell],
  foot: Cell,
) -> Int {
  opaque

  all_cells().sum(cell => held(heights, next, amounts, waiting, foot, cell))
}

proof fn only_the_foot_holds_at_last(
  heights: PerCell<Int>,
  next: PerCell<Cell>,
  amounts: PerCell<Int>,
  waiting: [Cell],
  foot: Cell,
) {
  require waiting.is_empty()
  claim held_above(heights, next, amounts, waiting, foot) == amounts[foot]

  sum_differs_at(
    all_cells(),
    foot,
    cell => held(heights, next, amounts, waiting, foot, cell),
    cell => 0,
  )
}

proof fn passing_down_loses_nothing(
  heights: PerCell<Int>,
  next: PerCell<Cell>,
  before: PerCell<Int>,
  after: PerCell<Int>,
  order: [Cell],
  at: Int,
  foot: Cell,
) {
  require runs_downhill(heights, next) and runs_upstream(order, next)
  require every cell in 0..cell_count { order.has(cell) }
  require 0 <= at < order.size
  require every cell in 0..cell_count {
    after[cell]
      == before[cell]
        + (if cell == next[order[at]] and cell != order[at] { before[order[at]] } else { 0 })
  }

  claim held_above(heights, next, after, order[..at], foot)
    == held_above(heights, next, before, order[..at + 1], foot)

  (giver, taker) = (order[at], next[order[at]])
  prove taker == giver or order[..at].has(taker)

  sum_differs_at(
    all_cells(),
    giver,
    cell => held(heights, next, before, order[..at + 1], foot, cell),
    cell => held(heights, next, before, order[..at], foot, cell),
  )
  sum_differs_at(
    all_cells(),
    taker,
    cell => held(heights, next, before, order[..at], foot, cell),
    cell => held(heights, next, after, order[..at], foot, cell),
  )
}

proof fn passes_its_end(drainage: Drainage, cell: Cell, end: Cell) {
  decreases drainage.heights[cell] - Int.min_value()
  require drainage.next[end] == end
  claim drainage.drains_through(cell, end) == (drainage.end[cell] == end)

  if drainage.next[cell] != cell { passes_its_end(drainage, drainage.next[cell], end) }
}

// A list that has the foot, and whatever drains into its own cells, has the whole valley.
proof fn inflows_make_the_valley(drainage: Drainage, valley: [Cell], foot: Cell, cell: Cell) {
  decreases drainage.heights[cell] - Int.min_value()
  require every other in 0..cell_count {
    valley.count_of(other)
      == Int(other == foot or (drainage.next[other] != other and valley.has(drainage.next[other])))
  }

  claim valley.count_of(cell) == Int(drainage.drains_through(cell, foot))

  if drainage.next[cell] != cell {
    inflows_make_the_valley(drainage, valley, foot, drainage.next[cell])
  }
}

// Counting in a list with no repeats is the same as counting over the whole map.
pub proof fn count_is_by_members(cells: [Cell], is_counted: fn(Cell) -> Bool) {
  require cells.all_distinct(cell => cell)
  claim cells.count(cell => is_counted(cell))
    == all_cells().count(cell => cells.has(cell) and is_counted(cell))

  if cells.last() is some(last) {
    rest = cells[..cells.size - 1]
    count_is_by_members(rest, is_counted)
    count_differs_at(
      all_cells(),
      last,
      cell => cells.has(cell) and is_counted(cell),
      cell => rest.has(cell) and is_counted(cell),
    )
  }
}
