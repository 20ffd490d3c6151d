// Silt that reaches the sea stays on the map. It spreads out in a plume, and sinks to the seabed.
import ./drainage { Drainage }
import ./grid { Cell, cell_count, columns, margin }
import ./ground { Ground, meter, sea_level }

// Waves keep this much silt afloat in the shallows. A river that brings more builds a delta.
const stirred_by_waves = 500 * meter

// Below this depth, the waves no longer slow the silt's fall.
const still_depth = 1000 * meter

// A delta stands just clear of the water, and can't grow closer than this to the map's edge.
const delta_height = sea_level + meter / 10
const open_water = 6

pub fn drift(edit ground: Ground, drainage: Drainage, tick: Int) {
  claim ground.raised == old ground.raised and ground.starting == old ground.starting

  for k in 0..cell_count {
    // A sweep drags silt along with it, so every other one goes the opposite way.
    cell = if tick % 2 == 0 { k } else { cell_count - 1 - k }
    if not drainage.is_sea(cell) { continue }
    ground.settle(cell, sinking(ground, cell))
    (east, south) = (cell + 1, cell + columns)
    if east % columns != 0 and drainage.is_sea(east) { mix(edit ground, cell, east) }
    if south < cell_count and drainage.is_sea(south) { mix(edit ground, cell, south) }
  }
}

fn sinking(ground: Ground, cell: Cell) -> Size {
  (silt, height) = (ground.silt[cell], ground.height(cell))
  depth = (sea_level - height).clamp(0, still_depth)
  wanted =
    silt * (depth / meter) / (30 * still_depth / meter) + max(silt - stirred_by_waves, 0) / 20
  top = delta_height - max(open_water - margin(cell), 0) * 300 * meter
  max(min(wanted, top - height), 0)
}

fn mix(edit ground: Ground, a: Cell, b: Cell) {
  excess = (ground.silt[a] - ground.silt[b]) / 2
  if excess > 0 { ground.carry(a, b, excess) } else { ground.carry(b, a, -excess) }
}
