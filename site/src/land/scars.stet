// The channels that rivers have abandoned. A scar stays until its water comes back or silt buries
// it.
import ./drainage { Drainage }
import ./grid { Cell, PerCell }
import ./ground { meter, sea_level }
import ./reach { Reach }
import ./rivers { top_of_flats }

const burial_depth = 8 * meter

// The reach and its soil are as they were when its river last ran there. `tick` is when a stream
// last left it.
pub data Scar { reach: Reach, soil: Size, tick: Int }

pub type Scars { pub readonly by_cell: Map<Cell, Scar> = Map() }

pub fn Scars.new() -> Scars { Scars {} }

// Marks the old course below a diversion, as far down as it has lost a third of its water.
pub fn Scars.abandon(
  edit self,
  diverted: Cell,
  before: Drainage,
  after: Drainage,
  soil: PerCell<Size>,
  tick: Int,
) {
  claim every cell, scar in old @by_cell {
    @by_cell.get(cell) is some(now) and identical(now.reach, scar.reach) and now.soil == scar.soil
  }

  // A new scar is on the old course, above the flats, and has lost a third of its water.
  claim every cell, _ in @by_cell {
    (old @by_cell).has(cell)
      or (before.drains_through(before.next[diverted], cell)
        and before.heights[cell] >= sea_level + 40 * meter
        and after.areas[cell] * 3 <= before.areas[cell] * 2)
  }

  for cell in before.path_from(before.next[diverted]) {
    (height, area) = (before.heights[cell], before.areas[cell])
    if height < top_of_flats or after.areas[cell] * 3 > area * 2 { return }

    // A small stream that ran in a river's old bed mustn't replace that scar, or it could heal it.
    fresh = Scar { reach: Reach(before, cell, area), soil: soil[cell], tick }
    @by_cell.get_or_insert(cell, fresh).tick = tick
  }
}

// A flood or a lake's overflow may cover a scar for a while, but only its old basin can heal it.
pub fn Scars.heal(edit self, soil: PerCell<Size>, areas: PerCell<Int>) {
  claim every cell, scar in old @by_cell {
    @by_cell.has(cell)
      == (F32(areas[cell]) < scar.reach.flow * 0.8 and soil[cell] - scar.soil < 8 * meter)
  }

  @by_cell.retain(
    (cell, scar) => F32(areas[cell]) < scar.reach.flow * 0.8
      and soil[cell] < scar.soil + burial_depth
  )
}
