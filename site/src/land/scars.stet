// The channels that rivers have abandoned. A scar stays until its water comes back or silt buries
// it.
import ./drainage { Drainage }
import ./grid { Cell, PerCell, cell_count, three_square_km }
import ./ground { meter, sea_level }
import ./lakes { Lakes }
import ./reach { Reach }
import ./rivers { is_upland, naming_area, top_of_flats }
import ./thefts { Turns, is_turn }

const burial_depth = 8 * meter

// Up to this far above a lake, streams wander over their own silt, as they do beside the sea.
const lake_flats_height = 5 * meter

// The reach and its soil are as they were when its river last ran there. `tick` is when a stream
// last left it.
pub data Scar { reach: Reach, soil: Size, tick: Int }

// Whether this much water is most of what the channel once had.
pub fn Scar.is_filled_by(self, flow: Int) -> Bool { F32(flow) >= @reach.flow * 0.8 }

// `by_cell` has the cells that have run dry. If a stream's old course was at once part of a larger
// one, all that it leaves is its last step to that, from its elbow. Those are in `by_step`.
pub type Scars {
  pub readonly by_cell: Map<Cell, Scar> = Map(),
  pub readonly by_step: Map<(Cell, Cell), Scar> = Map(),
}

pub fn Scars.new() -> Scars { Scars {} }

// Whether there's a scar where the water from `elbow` used to go. At the bottom of a hollow, it
// went nowhere.
pub spec fn Scars.mark(self, elbow: Cell, before: Drainage) -> Bool {
  below = before.next[elbow]
  below == elbow or @by_cell.has(below) or @by_step.has((elbow, below))
}

// Whether the old course below `elbow` has a scar as far as all of it has lost a third of its
// water, down to 40 m.
pub spec fn Scars.run_on(self, elbow: Cell, before: Drainage, after: Drainage) -> Bool {
  every cell in 0..cell_count {
    if is_dry_down_to(cell, before.next[elbow], before, after) { @by_cell.has(cell) }
  }
}

spec fn is_dry_down_to(last: Cell, first: Cell, before: Drainage, after: Drainage) -> Bool {
  before.drains_through(first, last) and every cell in 0..cell_count {
    if before.drains_through(first, cell) and before.heights[cell] >= before.heights[last] {
      before.heights[cell] >= sea_level + 40 * meter
        and after.areas[cell] * 3 <= before.areas[cell] * 2
    }
  }
}

// The turns that get scars, since their streams have left for another river or basin. A trade
// that's undone is no theft, but its rivers have left their channels all the same.
pub fn diversions(
  turns: Turns,
  before: Drainage,
  lakes_before: Lakes,
  after: Drainage,
) -> List<Cell> {
  proved require turns.are_all(before, after)
  claim every theft in turns.thefts { result.has(theft.elbow) }
  claim every cell in 0..cell_count {
    if leaves_channel(before, lakes_before, after, cell) { result.has(cell) }
  }

  claim every cell in result { is_turn(before, after, cell) }

  turns.cells.filter(
    turn => turns.thefts.any(theft => theft.elbow == turn)
      or turns.undone_thefts.any(theft => theft.elbow == turn)
      or (before.areas[turn] >= naming_area
        and has_left_its_basin(before, lakes_before, after, turn))
  )
}

// A stream of 3 km² has turned here, and some of its old course is now in another basin. That part
// is above 40 m, and more than 5 m above any lake that it ran to.
pub spec fn leaves_channel(before: Drainage, lakes: Lakes, after: Drainage, turn: Cell) -> Bool {
  is_turn(before, after, turn)
    and before.areas[turn] >= three_square_km
    and any below in 0..cell_count {
      before.drains_through(turn, below)
        and after.end[below] != after.end[turn]
        and after.heights[below] > sea_level + 40 * meter
        and if lakes.of(before, turn) is some(lake) {
          before.heights[below] > lake.level + 5 * meter
        }
    }
}

// A stream that only cuts a corner rejoins its old course, and so hasn't left.
fn has_left_its_basin(before: Drainage, lakes: Lakes, after: Drainage, cell: Cell) -> Bool {
  if before.is_in_hollow(cell) and not after.is_in_hollow(cell) { return true }
  lake = lakes.of(before, cell)
  before.path_from(cell).any(below => {
    is_by_lake = lake is some(water) and before.heights[below] <= water.level + lake_flats_height
    is_upland(after, below) and not is_by_lake and after.end[below] != after.end[cell]
  })
}

// Heals the scars that one change of the ground has undone, and adds those of its diversions.
pub fn Scars.follow(
  edit self,
  diverted: [Cell],
  before: Drainage,
  after: Drainage,
  soil: PerCell<Size>,
  tick: Int,
) {
  claim every elbow in diverted { @mark(elbow, before) and @run_on(elbow, before, after) }

  // A scar goes only if its river comes back, or 8 m of silt buries it.
  claim every cell, scar in old @by_cell {
    is_kept(scar, @by_cell.get(cell)) or is_undone(scar, after.areas[cell], soil[cell])
  }

  claim every step, scar in old @by_step {
    is_kept(scar, @by_step.get(step))
      or is_undone(scar, along(step, after, after.areas), soil[step.0])
  }

  @heal(soil, after)
  for elbow in diverted { @abandon(elbow, before, after, soil, tick) }
}

spec fn is_kept(scar: Scar, now: Scar?) -> Bool {
  now is some(kept) and identical(kept.reach, scar.reach) and kept.soil == scar.soil
}

spec fn Scars.keep(self, earlier: Scars) -> Bool {
  (every cell, scar in earlier.by_cell { is_kept(scar, @by_cell.get(cell)) })
    and every step, scar in earlier.by_step { is_kept(scar, @by_step.get(step)) }
}

spec fn is_undone(scar: Scar, area: Int, soil: Size) -> Bool {
  F32(area) >= scar.reach.flow * 0.8 or soil - scar.soil >= 8 * meter
}

// How much of a cell's water takes this step from it, which is all or none.
pub fn along(step: (Cell, Cell), drainage: Drainage, water: PerCell<Int>) -> Int {
  if drainage.next[step.0] == step.1 { water[step.0] } else { 0 }
}

// Marks the old course below a diversion, as far down as it has lost a third of its water.
fn Scars.abandon(
  edit self,
  elbow: Cell,
  before: Drainage,
  after: Drainage,
  soil: PerCell<Size>,
  tick: Int,
) {
  claim @mark(elbow, before) and @run_on(elbow, before, after) and @keep(old self)

  // A new scar is on the old course, above the flats, and has lost a third of its water.
  claim every cell, _ in @by_cell {
    (old @by_cell).has(cell)
      or (before.drains_through(before.next[elbow], cell)
        and before.heights[cell] >= sea_level + 40 * meter
        and after.areas[cell] * 3 <= before.areas[cell] * 2)
  }

  claim every step, _ in @by_step {
    (old @by_step).has(step) or step == (elbow, before.next[elbow])
  }

  // A small stream that ran in a river's old bed mustn't replace that scar, or it could heal it.
  below = before.next[elbow]
  if below != elbow and not has_run_dry(below, before, after) {
    @by_step.get_or_insert((elbow, below), scar_at(elbow, before, soil, tick)).tick = tick
  }

  for cell in before.path_from(below) {
    if not has_run_dry(cell, before, after) { return }
    @by_cell.get_or_insert(cell, scar_at(cell, before, soil, tick)).tick = tick
  }
}

fn has_run_dry(cell: Cell, before: Drainage, after: Drainage) -> Bool {
  before.heights[cell] >= top_of_flats and after.areas[cell] * 3 <= before.areas[cell] * 2
}

fn scar_at(cell: Cell, before: Drainage, soil: PerCell<Size>, tick: Int) -> Scar {
  Scar { reach: Reach(before, cell, before.areas[cell]), soil: soil[cell], tick }
}

// A flood or a lake's overflow may cover a scar for a while, but only its old basin can heal it.
fn Scars.heal(edit self, soil: PerCell<Size>, drainage: Drainage) {
  claim every cell, scar in old @by_cell {
    if is_undone(scar, drainage.areas[cell], soil[cell]) {
      not @by_cell.has(cell)
    } else {
      is_kept(scar, @by_cell.get(cell))
    }
  }

  claim every step, scar in old @by_step {
    if is_undone(scar, along(step, drainage, drainage.areas), soil[step.0]) {
      not @by_step.has(step)
    } else {
      is_kept(scar, @by_step.get(step))
    }
  }

  @by_cell.retain((cell, scar) => scar.lasts(drainage.areas[cell], soil[cell]))
  @by_step.retain((step, scar) => scar.lasts(along(step, drainage, drainage.areas), soil[step.0]))
}

fn Scar.lasts(self, area: Int, soil: Size) -> Bool {
  not @is_filled_by(area) and soil < @soil + burial_depth
}
