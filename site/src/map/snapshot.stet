// What the picture needs to know of the land. It's copied out of Wasm and on to the GPU at every
// tick, so it's packed into plain lists of numbers.
import shading { rgba }
import ../land/drainage { Drainage }
import ../land/grid { Cell, PerCell, cell_count }
import ../land/ground { meter, sea_level }
import ../land/landscape { Landscape }
import ../land/reach { Reach, bed }
import ../land/rivers { Rivers }
import ../land/scars { Scar, along }
import ../land/weather { Cloud }
import ./tints { Tint, is_earthy, is_gray, sea_tint }

// Each cell has an altitude in meters, the four bytes of its `cover`, and its `drain`.
pub data Snapshot {
  altitudes: List<F32>,
  covers: List<u32>,
  drains: List<u32>,
  streams: List<Stream>,
  scars: List<DryBed>,
  clouds: List<Cloud>,
}

pub data Stream { reach: Reach, steps_to_end: F32 }

// Its age is in ticks.
pub data DryBed { reach: Reach, age: F32 }

// Less water than this is too fine to draw.
const least_flow = 7
const puddle_meters: F32 = 1

pub fn Snapshot.new(land: Landscape) -> Snapshot {
  claim result.drains.size == cell_count
  claim every cell in 0..cell_count { is_tinted_by_basin(land, cell, tint_of(result.drains[cell])) }
  claim every a in 0..cell_count {
    every b in 0..cell_count {
      if land.drainage.end[a] == land.drainage.end[b]
          and not land.drainage.is_sea(a)
          and not land.drainage.is_sea(b) {
        tint_of(result.drains[a]) == tint_of(result.drains[b])
      }
    }
  }

  // A tint spreads only from lower ground that has the same one, so it reaches every cell.
  claim every cell, drain in result.drains {
    source = source_of(drain)
    source == cell
      or (source == land.drainage.next[cell] and tint_of(result.drains[source]) == tint_of(drain))
  }

  Snapshot {
    altitudes: land.drainage.heights.map(height => meters(height - sea_level)),
    covers: List.filled_by(cell_count, cell => cover(land, cell)),
    drains: drains(land),
    streams: streams(land) + overflows(land),
    clouds: land.weather.clouds(),
    scars: dry_beds(land),
  }
}

// A named river's tint is on all the land that drains to its mouth, and nowhere else.
spec fn is_tinted_by_basin(land: Landscape, cell: Cell, tint: Int) -> Bool {
  end = land.drainage.end[cell]
  if land.drainage.is_sea(cell) { return tint == sea_tint }
  (every river in land.rivers.flowing { (tint == river.id) == (end == river.end) })
    and (land.rivers.has_mouth(end)
      or if land.drainage.is_in_hollow(cell) { is_gray(tint) } else { is_earthy(tint) })
}

// How hard the rock is, how much soil lies on it, how murky the water is and how deep a lake is,
// each from 0 to 1. A lake's shore is at 0.5.
fn cover(land: Landscape, cell: Cell) -> u32 {
  (soil, silt) = (meters(land.ground.soil[cell]), meters(land.ground.silt[cell]))
  level = land.lakes.of(land.drainage, cell)?.level else 0
  depth = meters(level - land.drainage.heights[cell]) - puddle_meters
  lake = 0.5 + depth / (depth.abs() + 25) / 2
  rgba(F32(land.hardness[cell]) / 100, soil / (soil + 3), silt / (silt + 150), lake).to_bytes()
}

// A drain has the cell's tint in its low byte, and above that the cell that the tint spreads from.
// The sea has no tint to spread, so the last cell of land is its own source.
fn drains(land: Landscape) -> List<u32> {
  (drainage, tint_by_end) = (land.drainage, tints_by_end(land.drainage, land.rivers))
  List.filled_by(cell_count, cell => {
    tint = if drainage.is_sea(cell) { sea_tint } else { tint_by_end[drainage.end[cell]] }
    source = if drainage.is_sea(drainage.next[cell]) { cell } else { drainage.next[cell] }
    u32((source << 8) | tint)
  })
}

// The tint of the basin that would end at each cell.
fn tints_by_end(drainage: Drainage, rivers: Rivers) -> PerCell<Tint> {
  claim every end, tint in result {
    (every river in rivers.flowing { (tint == river.id) == (end == river.end) })
      and (rivers.has_mouth(end)
        or if drainage.is_sea(end) { is_earthy(tint) } else { is_gray(tint) })
  }

  var by_end: PerCell<Tint> = List.filled_by(cell_count, end => if drainage.is_sea(end) {
    tints.of_gully(end)
  } else {
    tints.of_hollow(end)
  })

  spec unnamed = by_end
  for k, river in rivers.flowing {
    invariant every done in rivers.flowing[..k] { by_end[done.end] == done.id }
    invariant every end, tint in by_end {
      tint == unnamed[end] or rivers.flowing[..k].any(done => done.end == end)
    }

    by_end[river.end] = river.id
  }

  by_end
}

pub fn tint_of(drain: u32) -> u32 { drain & 0xff }

pub fn source_of(drain: u32) -> Int { Int(drain >> 8) }

fn streams(land: Landscape) -> List<Stream> {
  drainage = land.drainage
  var found = List<Stream>(), steps_to_end = List.filled(cell_count, F32(0))
  for cell in drainage.order {
    (next, flow) = (drainage.next[cell], land.flows[cell])
    if next == cell or flow < least_flow { continue }
    steps_to_end[cell] = steps_to_end[next] + 1
    found.push(Stream { reach: Reach(drainage, cell, flow), steps_to_end: steps_to_end[cell] })
  }

  found
}

// A lake's water has to cross from its bottom to its spillway. Where the lake is too shallow to be
// drawn, the river would otherwise have a gap in it.
fn overflows(land: Landscape) -> List<Stream> {
  var found = List<Stream>()
  for bottom, lake in land.lakes.by_bottom {
    way_in =
      ([lake.spillway] + land.drainage.path_from(lake.brink)).map(cell => bed(land.drainage, cell))
    for k in 1..way_in.size {
      piece = Reach { start: way_in[k], end: way_in[k - 1], flow: F32(land.flows[bottom]) }
      found.push(Stream { reach: piece, steps_to_end: F32(k) })
    }
  }

  found
}

fn dry_beds(land: Landscape) -> List<DryBed> {
  var found = List<DryBed>()
  for cell, scar in land.scars.by_cell {
    if not scar.is_filled_by(land.flows[cell]) { found.push(dry_bed(scar, land.ticks)) }
  }

  for step, scar in land.scars.by_step {
    flow = along(step, land.drainage, land.flows)
    if not scar.is_filled_by(flow) { found.push(dry_bed(scar, land.ticks)) }
  }

  found
}

fn dry_bed(scar: Scar, tick: Int) -> DryBed {
  DryBed { reach: scar.reach, age: F32(tick - scar.tick) }
}

fn meters(amount: Int) -> F32 { F32(amount) / F32(meter) }
