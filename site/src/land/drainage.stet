// Where the water goes: the way down from each cell, and the place where that way ends.
import ./grid { Cell, PerCell, are_neighbors, cell_count, columns, margin, slope, steps }
import ./ground { sea_level }

part proofs/drainage

// `next` is the cell that water runs to. A way down ends at a cell that is its own next, which is
// either an outlet or the bottom of a closed hollow. The cells that share an `end` are a basin.
// `order` has each cell after the one that it drains to, and `areas` counts the cells of land that
// drain through each.
pub type Drainage {
  pub readonly heights: PerCell<Int>,
  pub readonly next: PerCell<Cell>,
  pub readonly end: PerCell<Cell>,
  pub readonly order: List<Cell>,
  pub readonly areas: PerCell<Int>,
}
  claim every cell in 0..cell_count { is_way_down(@heights, cell, @next[cell]) }
  claim every cell in 0..cell_count { is_steepest(@heights, cell, @next[cell]) }
  claim every cell in 0..cell_count { has_right_end(@next, @end, cell) }
  claim every cell in 0..cell_count { @order.has(cell) }
  claim runs_upstream(@order, @next)
  claim every foot in 0..cell_count { @areas[foot] == land_above(@heights, @next, foot) }

// Water leaves the land at the sea, or at the edge of the map.
pub fn is_outlet(heights: PerCell<Int>, cell: Cell) -> Bool {
  heights[cell] <= sea_level or margin(cell) == 0
}

// Water stays at an outlet, and where no neighbor is lower. Elsewhere it runs to a lower neighbor.
spec fn is_way_down(heights: PerCell<Int>, cell: Cell, next: Cell) -> Bool {
  if is_outlet(heights, cell) { return next == cell }
  if next == cell {
    return every step in steps { heights[cell + step] >= heights[cell] }
  }

  are_neighbors(cell, next) and heights[next] < heights[cell]
}

// No neighbor offers a steeper way down. A diagonal step is 10/7 as long as a straight one.
spec fn is_steepest(heights: PerCell<Int>, cell: Cell, next: Cell) -> Bool {
  opaque

  is_outlet(heights, cell) or every step in steps {
    gradient(heights, cell, cell + step) <= gradient(heights, cell, next)
  }
}

spec fn gradient(heights: PerCell<Int>, from: Cell, to: Cell) -> Int {
  is_diagonal = from % columns != to % columns and from / columns != to / columns
  (heights[from] - heights[to]) * (if is_diagonal { 7 } else { 10 })
}

// No cell comes twice, or before the one that it drains to.
pub spec fn runs_upstream(order: [Cell], next: PerCell<Cell>) -> Bool {
  every later in 0..order.size {
    every earlier in 0..later {
      order[earlier] != order[later] and next[order[earlier]] != order[later]
    }
  }
}

spec fn has_right_end(next: PerCell<Cell>, end: PerCell<Cell>, cell: Cell) -> Bool {
  end[cell] == (if next[cell] == cell { cell } else { end[next[cell]] })
}

pub spec fn all_cells() -> [Cell] { range_list(0, cell_count) }

// Whether a drop that falls on `cell` passes `foot`, found the slow way.
pub spec fn passes(heights: PerCell<Int>, next: PerCell<Cell>, cell: Cell, foot: Cell) -> Bool {
  decreases heights[cell] - Int.min_value()
  claim if result and cell != foot { heights[cell] > heights[foot] }

  cell == foot or (heights[next[cell]] < heights[cell] and passes(heights, next, next[cell], foot))
}

pub spec fn Drainage.drains_through(self, cell: Cell, foot: Cell) -> Bool {
  passes(@heights, @next, cell, foot)
}

// How many cells of land drain through `foot`.
pub spec fn land_above(heights: PerCell<Int>, next: PerCell<Cell>, foot: Cell) -> Int {
  opaque

  all_cells().count(cell => not is_outlet(heights, cell) and passes(heights, next, cell, foot))
}

// The sum of the amounts of the cells that drain through `foot`.
spec fn total_above(
  heights: PerCell<Int>,
  next: PerCell<Cell>,
  amounts: PerCell<Int>,
  foot: Cell,
) -> Int {
  opaque

  all_cells().sum(cell => if passes(heights, next, cell, foot) { amounts[cell] } else { 0 })
}

// Where a drop comes to rest, found the slow way.
spec fn Drainage.follow(self, cell: Cell) -> Cell {
  decreases @heights[cell] - Int.min_value()

  if @next[cell] == cell { cell } else { @follow(@next[cell]) }
}

// Each cell belongs to the one outlet or hollow that following the ground downhill leads to.
pub proof fn ends_are_found_downhill(drainage: Drainage, cell: Cell) {
  decreases drainage.heights[cell] - Int.min_value()
  claim drainage.end[cell] == drainage.follow(cell)
  claim drainage.next[drainage.end[cell]] == drainage.end[cell]
  claim is_way_down(drainage.heights, drainage.end[cell], drainage.end[cell])

  // No valley is ever given to a place above it.
  claim drainage.heights[drainage.end[cell]] <= drainage.heights[cell]

  if drainage.next[cell] != cell { ends_are_found_downhill(drainage, drainage.next[cell]) }
}

pub proof fn way_down_has_one_end(drainage: Drainage, cell: Cell, below: Cell) {
  decreases drainage.heights[cell] - Int.min_value()
  claim if drainage.drains_through(cell, below) { drainage.end[cell] == drainage.end[below] }

  if drainage.next[cell] != cell { way_down_has_one_end(drainage, drainage.next[cell], below) }
}

// A basin's area is the number of cells of land that belong to it.
pub proof fn area_at_end_is_basin(drainage: Drainage, end: Cell) {
  require drainage.next[end] == end
  claim every cell in 0..cell_count {
    drainage.drains_through(cell, end) == (drainage.end[cell] == end)
  }

  claim drainage.areas[end]
    == all_cells().count(cell => not drainage.is_sea(cell) and drainage.end[cell] == end)

  prove every cell in 0..cell_count {
    drainage.drains_through(cell, end) == (drainage.end[cell] == end)
  } by {
    passes_its_end(drainage, cell, end)
  }
}

pub fn Drainage.new(take heights: PerCell<Int>) -> Drainage {
  claim result.heights == heights

  next: PerCell<Cell> = List.filled_by(cell_count, cell => steepest_way_down(heights, cell))
  (end, order) = find_ends(next, proof_only(heights))
  land: PerCell<Int> =
    List.filled_by(cell_count, cell => if is_outlet(heights, cell) { 0 } else { 1 })
  areas = gather(next, order, land, proof_only(heights))
  Drainage { heights, next, end, order, areas }
}

fn steepest_way_down(heights: PerCell<Int>, cell: Cell) -> Cell {
  claim is_way_down(heights, cell, result)
  claim is_steepest(heights, cell, result)

  if is_outlet(heights, cell) { return cell }
  var way = cell, steepest = 0
  for step in steps {
    steepness = slope(heights[cell] - heights[cell + step], step)
    if steepness > steepest { (way, steepest) = (cell + step, steepness) }
  }

  way
}

// From each cell, this walks down until it meets one whose end is known, and then retraces its
// steps. So no cell is walked over twice.
fn find_ends(next: PerCell<Cell>, heights: ProofOnly<PerCell<Int>>) -> (PerCell<Cell>, List<Cell>) {
  proved require runs_downhill(heights, next)
  claim every cell in 0..cell_count { has_right_end(next, result.0, cell) }
  claim every cell in 0..cell_count { result.1.has(cell) }
  claim runs_upstream(result.1, next)

  var end: PerCell<Cell> = List.filled_by(cell_count, cell => cell)
  var is_known: PerCell<Bool> = List.filled(cell_count, false)
  var order = List<Cell>(), trail = List<Cell>()
  for start in 0..cell_count {
    invariant is_right_so_far(next, end, is_known)
    invariant every known in 0..cell_count { is_known[known] == order.has(known) }
    invariant runs_upstream(order, next) and trail.is_empty()

    var cell = start
    while not is_known[start] {
      invariant every earlier in 0..start { is_known[earlier] }

      // A cell is known once it's in the order.
      invariant every known in 0..cell_count { is_known[known] == order.has(known) }
      invariant runs_upstream(order, next)

      // The trail only descends, so it can't lead back to a cell that's on it.
      invariant (trail.first() else cell) == start and (cell == start or not is_known[cell])
      invariant every above in trail { not is_known[above] and heights[above] > heights[cell] }
      invariant every j in 0..trail.size {
        every i in 0..j { heights[trail[i]] > heights[trail[j]] }
      }

      below = next[cell]
      if below == cell or is_known[below] {
        end[cell] = end[below]
        is_known[cell] = true
        order.push(cell)
        cell = trail.pop() else start
      } else {
        trail.push(cell)
        cell = below
      }
    }
  }

  (end, order)
}

spec fn runs_downhill(heights: PerCell<Int>, next: PerCell<Cell>) -> Bool {
  every cell in 0..cell_count { next[cell] == cell or heights[next[cell]] < heights[cell] }
}

spec fn is_right_so_far(next: PerCell<Cell>, end: PerCell<Cell>, is_known: PerCell<Bool>) -> Bool {
  every cell in 0..cell_count {
    if is_known[cell] {
      is_known[next[cell]] and has_right_end(next, end, cell)
    } else {
      end[cell] == cell
    }
  }
}

pub fn Drainage.is_sea(self, cell: Cell) -> Bool { is_outlet(@heights, cell) }

pub fn Drainage.is_in_hollow(self, cell: Cell) -> Bool { not @is_sea(@end[cell]) }

// The cells that a drop passes, from where it falls to where it stops.
pub fn Drainage.path_from(self, start: Cell) -> List<Cell> {
  claim result.first() == start
  claim every cell in 0..cell_count { result.has(cell) == @drains_through(start, cell) }
  claim every later in 0..result.size {
    every earlier in 0..later { @heights[result[earlier]] > @heights[result[later]] }
  }

  var path: List<Cell> = [start], cell = start
  while @next[cell] != cell {
    invariant path.first() == start and path.last() == cell
    invariant every other in 0..cell_count {
      @drains_through(start, other) == (path.has(other) or @drains_through(cell, other))
    }

    cell = @next[cell]
    path.push(cell)
  }

  path
}

// The cells whose water passes through `foot`, which is one of them.
pub fn Drainage.valley_above(self, foot: Cell) -> List<Cell> {
  claim every cell in 0..cell_count { result.has(cell) == @drains_through(cell, foot) }
  claim result.all_distinct(cell => cell)

  var valley = List<Cell>(), waiting: List<Cell> = [foot]
  while waiting.pop() is some(cell) {
    // A cell has been found, just once, if it's the foot or drains to one that's been visited.
    invariant every other in valley + waiting { @drains_through(other, foot) }
    invariant every other in 0..cell_count {
      valley.count_of(other) + waiting.count_of(other)
        == Int(other == foot or (@next[other] != other and valley.has(@next[other])))
    }

    spec done = valley
    valley.push(cell)
    for k, step in steps {
      invariant every other in 0..cell_count {
        valley.count_of(other) + waiting.count_of(other) == Int(
          other == foot
            or (@next[other] != other and done.has(@next[other]))
            or (@next[other] == cell and steps[..k].has(other - cell))
        )
      }

      if Cell.of(cell + step) is some(above) and @next[above] == cell { waiting.push(above) }
    }
  }

  prove every cell in 0..cell_count {
    valley.count_of(cell) == Int(@drains_through(cell, foot))
  } by {
    inflows_make_the_valley(self, valley, foot, cell)
  }

  valley
}

// The neighbor that brings a cell the most water, if any brings it some.
pub fn Drainage.main_inflow(self, cell: Cell) -> Cell? {
  var main: Cell? = none, largest = 0
  for step in steps {
    above = Cell.of(cell + step) else continue
    if @next[above] == cell and @areas[above] > largest { (main, largest) = (above, @areas[above]) }
  }

  main
}

// The cell up the main stream from `mouth` at which half of its water has been gathered.
pub fn Drainage.heart_of_valley(self, mouth: Cell) -> Cell {
  var cell = mouth
  while @areas[cell] * 2 > @areas[mouth] and @main_inflow(cell) is some(above) { cell = above }
  cell
}

// Adds to each cell's amount those of all the cells that drain through it.
pub fn Drainage.gather(self, take amounts: PerCell<Int>) -> PerCell<Int> {
  claim every foot in 0..cell_count {
    result[foot] == total_above(@heights, @next, old amounts, foot)
  }

  gather(@next, @order, amounts, proof_only(@heights))
}

fn gather(
  next: PerCell<Cell>,
  order: [Cell],
  take amounts: PerCell<Int>,
  heights: ProofOnly<PerCell<Int>>,
) -> PerCell<Int> {
  proved require runs_downhill(heights, next) and runs_upstream(order, next)
  proved require every cell in 0..cell_count { order.has(cell) }
  claim every foot in 0..cell_count {
    result[foot] == total_above(heights, next, old amounts, foot)
  }

  for at, cell in reverse order {
    invariant every foot in 0..cell_count {
      held_above(heights, next, amounts, order[..at], foot)
        == total_above(heights, next, old amounts, foot)
    }

    spec before = amounts
    if next[cell] != cell { amounts[next[cell]] += amounts[cell] }
    prove every foot in 0..cell_count {
      held_above(heights, next, amounts, order[..at], foot)
        == held_above(heights, next, before, order[..at + 1], foot)
    } by {
      passing_down_loses_nothing(heights, next, before, amounts, order, at, foot)
    }
  }

  prove every foot in 0..cell_count {
    held_above(heights, next, amounts, order[..0], foot) == amounts[foot]
  } by {
    only_the_foot_holds_at_last(heights, next, amounts, order[..0], foot)
  }

  amounts
}
