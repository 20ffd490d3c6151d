// What the teacher's tools do to the land.
import shading { Vec2, noise, saturate, smoothstep, vec2 }
import ./erosion { Hardness }
import ./grid {
  Cell, PerCell, cell_at, cell_count, cell_under, cells_within, center, columns, map_size, margin,
}
import ./ground { Ground, meter, sea_level }
import ./weather { Weather, cloud_radius }

// A radius is in cells.
pub table Tool | radius: F32 {
  raise        | 13
  harden       | 5
  soften       | 5
  dig          | 3.5
  storm        | cloud_radius
}

// Where a tool was dragged, and for how long it was held down.
pub data Stroke { tool: Tool, path: List<Vec2>, seconds: F32 }

const highest_meters: F32 = 2400
const lowest_trench = sea_level + 2 * meter

pub fn Stroke.apply(
  self,
  edit ground: Ground,
  edit hardness: PerCell<Hardness>,
  edit weather: Weather,
) {
  claim ground.starting == old ground.starting
  claim @tool == :raise or ground.raised == old ground.raised

  dabs = @dabs()

  // A tool works for as long as it's held, but even a flick should leave a mark.
  seconds = @seconds / F32(max(dabs.size, 1)) + 0.03
  for at in dabs {
    match @tool {
      :raise => raise_hill(edit ground, at, seconds * 950)
      :harden => paint(edit hardness, at, @tool.radius, 96)
      :soften => paint(edit hardness, at, @tool.radius, 6)
      :dig => dig(edit ground, at, seconds * 25)
      :storm => weather.call_storm(at)
    }
  }
}

// Places along the path, at most a cell apart, so that a fast drag leaves no gaps.
pub fn Stroke.dabs(self) -> List<Vec2> {
  var dabs: List<Vec2> = @path[..min(@path.size, 1)]
  for k in 1..@path.size {
    (from, to) = (@path[k - 1], @path[k])
    count = (to - from).length().ceil().to_int_clamped(0, 2 * columns)
    for step in 1..=count { dabs.push(from.mix(to, F32(step) / F32(count))) }
  }

  dabs
}

fn raise_hill(edit ground: Ground, at: Vec2, meters: F32) {
  for cell in cells_within(at, Tool.raise.radius) {
    place = center(cell)
    spurs = 0.72 + noise(place / 4.5) * 0.38 + noise(place / 1.9) * 0.18
    nearness = smoothstep(Tool.raise.radius, -3, (place - at).length())
    push_up(edit ground, cell, meters * nearness * spurs)
  }
}

pub table Side | direction: Vec2 {
  north        | vec2(0, -1)
  east         | vec2(1, 0)
  south        | vec2(0, 1)
  west         | vec2(-1, 0)
}

// Lifts all of the land, and one side most. Tired rivers get new cliffs to cut back from.
pub fn tilt(edit ground: Ground, high_side: Side) {
  claim ground.starting == old ground.starting

  for cell in 0..cell_count {
    if ground.height(cell) <= sea_level { continue }
    toward_side = (center(cell) / map_size - 0.5).dot(high_side.direction)
    push_up(edit ground, cell, 330 + toward_side * 420)
  }
}

// Ground rises more slowly the higher it is, and quickly under the sea, so that an island can be
// built. It doesn't rise near the edge of the map.
fn push_up(edit ground: Ground, cell: Cell, meters: F32) {
  altitude = F32(ground.height(cell) - sea_level) / F32(meter)
  rise = meters * saturate(1 - altitude / highest_meters) * 1.4
    + max(-altitude, 0) * saturate(meters / 150)
  amount = rise * smoothstep(6, 14, F32(margin(cell))) * F32(meter)
  ground.raise(cell, amount.to_int_clamped())
}

fn paint(edit hardness: PerCell<Hardness>, at: Vec2, radius: F32, wanted: Hardness) {
  for cell in cells_within(at, radius) {
    share = smoothstep(radius, radius - 2, (center(cell) - at).length())
    hardness[cell] =
      shading.mix(F32(hardness[cell]), F32(wanted), share).round().to_int_clamped(0, 100)
  }
}

// A trench is cut from the lowest ground beside the spade, so it keeps its depth through a ridge.
// The spoil is shipped out to the open sea, since it would otherwise wash straight back in.
fn dig(edit ground: Ground, at: Vec2, meters: F32) {
  middle = center(cell_under(at) else return)
  lowest = cells_within(middle, 1.5).map(cell => ground.height(cell)).min() else return
  floor = max(lowest - (meters * F32(meter)).to_int_clamped(), lowest_trench)
  for cell in cells_within(middle, Tool.dig.radius) {
    wall = floor + (center(cell) - middle).length_squared().to_int_clamped() * 25 * meter
    spoil = max(ground.height(cell) - wall, 0)
    ground.lift(cell, spoil)
    ground.carry(cell, cell_at(0, 0), spoil)
  }
}
