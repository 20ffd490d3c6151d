// What the picture needs to know of the land. It's copied out of Wasm and on to the GPU at every
// tick, so it's packed into plain lists of numbers.
import shading { rgba }
import ../land/grid { Cell, cell_count }
import ../land/ground { meter, sea_level }
import ../land/landscape { Landscape }
import ../land/reach { Reach, bed }
import ../land/weather { Cloud }
import ./tints { Tint, sea_tint }

// Each cell has an altitude in meters, the four bytes of its `cover`, and its `drain`.
pub data Snapshot {
  altitudes: List<F32>,
  covers: List<u32>,
  drains: List<u32>,
  streams: List<Stream>,
  scars: List<DryBed>,
  clouds: List<Cloud>,
}

pub data Stream { reach: Reach, steps_to_end: F32 }

// Its age is in ticks.
pub data DryBed { reach: Reach, age: F32 }

// Less water than this is too fine to draw.
const least_flow = 7
const puddle_meters: F32 = 1

pub fn Snapshot.new(land: Landscape) -> Snapshot {
  Snapshot {
    altitudes: land.drainage.heights.map(height => meters(height - sea_level)),
    covers: List.filled_by(cell_count, cell => cover(land, cell)),
    drains: drains(land),
    streams: streams(land) + overflows(land),
    clouds: land.weather.clouds(),
    scars: dry_beds(land),
  }
}

// How hard the rock is, how much soil lies on it, how murky the water is and how deep a lake is,
// each from 0 to 1. A lake's shore is at 0.5.
fn cover(land: Landscape, cell: Cell) -> u32 {
  (soil, silt) = (meters(land.ground.soil[cell]), meters(land.ground.silt[cell]))
  level = land.lakes.of(land.drainage, cell)?.level else 0
  depth = meters(level - land.drainage.heights[cell]) - puddle_meters
  lake = 0.5 + depth / (depth.abs() + 25) / 2
  rgba(F32(land.hardness[cell]) / 100, soil / (soil + 3), silt / (silt + 150), lake).to_bytes()
}

// A drain has the cell's tint in its low byte, and above that the cell that the tint spreads from.
// The sea has no tint to spread, so the last cell of land is its own source.
fn drains(land: Landscape) -> List<u32> {
  drainage = land.drainage
  var tint_by_end: List<Tint> = List.filled_by(cell_count, end => if drainage.is_sea(end) {
    tints.of_gully(end)
  } else {
    tints.of_hollow(end)
  })

  for river in land.rivers.flowing { tint_by_end[river.end] = river.id }

  List.filled_by(cell_count, cell => {
    tint = if drainage.is_sea(cell) { sea_tint } else { tint_by_end[drainage.end[cell]] }
    source = if drainage.is_sea(drainage.next[cell]) { cell } else { drainage.next[cell] }
    u32((source << 8) | tint)
  })
}

fn streams(land: Landscape) -> List<Stream> {
  drainage = land.drainage
  var found = List<Stream>(), steps_to_end = List.filled(cell_count, F32(0))
  for cell in drainage.order {
    (next, flow) = (drainage.next[cell], land.flows[cell])
    if next == cell or flow < least_flow { continue }
    steps_to_end[cell] = steps_to_end[next] + 1
    found.push(Stream { reach: Reach(drainage, cell, flow), steps_to_end: steps_to_end[cell] })
  }

  found
}

// A lake's water has to cross from its bottom to its spillway. Where the lake is too shallow to be
// drawn, the river would otherwise have a gap in it.
fn overflows(land: Landscape) -> List<Stream> {
  var found = List<Stream>()
  for bottom, lake in land.lakes.by_bottom {
    way_in =
      ([lake.spillway] + land.drainage.path_from(lake.brink)).map(cell => bed(land.drainage, cell))
    for k in 1..way_in.size {
      piece = Reach { start: way_in[k], end: way_in[k - 1], flow: F32(land.flows[bottom]) }
      found.push(Stream { reach: piece, steps_to_end: F32(k) })
    }
  }

  found
}

fn dry_beds(land: Landscape) -> List<DryBed> {
  var found = List<DryBed>()
  for cell, scar in land.scars.by_cell {
    if F32(land.flows[cell]) >= scar.reach.flow * 0.8 { continue }
    found.push(DryBed { reach: scar.reach, age: F32(land.ticks - scar.tick) })
  }

  found
}

fn meters(amount: Int) -> F32 { F32(amount) / F32(meter) }
