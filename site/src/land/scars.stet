// The channels that rivers have abandoned. A scar stays until its water comes back or silt buries
// it.
import ./drainage { Drainage }
import ./grid { Cell, PerCell }
import ./ground { meter }
import ./reach { Reach }
import ./rivers { top_of_flats }

const burial_depth = 8 * meter

// The reach and its soil are as they were when the river last ran there, which was at `tick`.
pub data Scar { reach: Reach, soil: Size, tick: Int }

pub type Scars { pub readonly by_cell: Map<Cell, Scar> = Map() }

pub fn Scars.new() -> Scars { Scars {} }

// Marks the old course below a diversion, as far down as it has lost a third of its water.
pub fn Scars.abandon(
  edit self,
  diverted: Cell,
  before: Drainage,
  after: Drainage,
  soil: PerCell<Size>,
  tick: Int,
) {
  for cell in before.path_from(before.next[diverted]) {
    (height, area) = (before.heights[cell], before.areas[cell])
    if height < top_of_flats or after.areas[cell] * 3 > area * 2 { return }
    @by_cell[cell] = Scar { reach: Reach(before, cell, area), soil: soil[cell], tick }
  }
}

// A flood or a lake's overflow may cover a scar for a while, but only its old basin can heal it.
pub fn Scars.heal(edit self, soil: PerCell<Size>, areas: PerCell<Int>) {
  @by_cell.retain(
    (cell, scar) => F32(areas[cell]) < scar.reach.flow * 0.8
      and soil[cell] < scar.soil + burial_depth
  )
}
