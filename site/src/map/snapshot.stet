// What the picture needs to know of the land. It's copied out of Wasm and on to the GPU at every
// tick, so it's packed into plain lists of numbers.
import shading { rgba }
import ../land/grid { Cell, cell_count }
import ../land/ground { meter, sea_level }
import ../land/landscape { Landscape }

// Each cell has an altitude in meters, and the four bytes of its `cover`.
pub data Snapshot { altitudes: List<F32>, covers: List<u32> }

pub fn Snapshot.new(land: Landscape) -> Snapshot {
  Snapshot {
    altitudes: land.drainage.heights.map(height => meters(height - sea_level)),
    covers: List.filled_by(cell_count, cell => cover(land, cell)),
  }
}

// How hard the rock is, how much soil lies on it and how murky the water is, each from 0 to 1.
fn cover(land: Landscape, cell: Cell) -> u32 {
  (soil, silt) = (meters(land.ground.soil[cell]), meters(land.ground.silt[cell]))
  rgba(F32(land.hardness[cell]) / 100, soil / (soil + 3), silt / (silt + 150), 0).to_bytes()
}

fn meters(amount: Int) -> F32 { F32(amount) / F32(meter) }
