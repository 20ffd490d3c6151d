// The channels that rivers have abandoned. A scar stays until its water comes back.
import ./drainage { Drainage }
import ./grid { Cell }
import ./reach { Reach }
import ./rivers { top_of_flats }

// Each reach is as it was on the last tick that the river ran there.
pub type Scars { pub readonly reaches: Map<Cell, Reach> = Map() }

pub fn Scars.new() -> Scars { Scars {} }

// Marks the old course below a diversion, as far down as it has lost a third of its water.
pub fn Scars.abandon(edit self, diverted: Cell, before: Drainage, after: Drainage) {
  for cell in before.path_from(before.next[diverted]) {
    if before.heights[cell] < top_of_flats or after.areas[cell] * 3 > before.areas[cell] * 2 {
      return
    }

    @reaches[cell] = Reach(before, cell, before.areas[cell])
  }
}

pub fn Scars.heal(edit self, drainage: Drainage) {
  @reaches.retain((cell, reach) => F32(drainage.areas[cell]) < reach.flow * 0.8)
}
