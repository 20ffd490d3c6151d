// Makes an island that's ripe for river piracy. Long, slow rivers run east across a high plateau,
// held up by bands of hard rock. Short, steep streams gnaw at it from the north and south coasts,
// along joints where the rock is weak.
import math { pi, tau }
import shading { Vec2, abs, cos, noise, random, sin, smoothstep, vec2 }
import ./drainage { Drainage, is_outlet }
import ./erosion { Hardness }
import ./grid { Cell, PerCell, cell_count, center, map_size, steps }
import ./ground { meter, sea_level }

const middle = map_size / 2
const valley_spacing: F32 = 21
const band_spacing: F32 = 66

// Each seed reads a different part of the same endless noise.
pub type Plateau { noise_origin: Vec2 }

pub fn Plateau.new(seed: Int) -> Plateau {
  Plateau { noise_origin: vec2(random(seed *% 2), random(seed *% 2 +% 1)) * 200 }
}

// Noise at several scales, from about -0.8 to 0.8. Each layer is unrelated to the others.
fn Plateau.bumps(self, at: Vec2, layer: F32) -> F32 {
  var sum: F32 = 0, weight: F32 = 1, place = at + @noise_origin + layer * 17.3
  for _ in 0..3 {
    sum += (noise(place) - 0.5) * weight
    (place, weight) = (place.rotate(vec2(1.7, 1.2)), weight / 2)
  }

  sum
}

// Roughly how many cells inland a place is. At sea it's negative.
fn Plateau.inland(self, at: Vec2) -> F32 {
  out = (at / middle - 1).abs()
  radius = (out.x.powi(3) + out.y.powi(3)).pow(1.0 / 3) + @bumps(at / 30, 0) * 0.14
  (0.8 - radius) * middle.y
}

// The place in the rock's own frame, in which its folded beds run straight from north to south.
fn Plateau.unfolded(self, at: Vec2) -> Vec2 {
  vec2(at.x + (at.y - middle.y) * 0.25 + @bumps(at / 50, 1) * 20, at.y)
}

// This is 1 along a joint, and 0 away from one.
fn Plateau.joint(self, at: Vec2) -> F32 {
  smoothstep(0.16, 0, abs(@bumps(@unfolded(at) / vec2(20, 48), 2))) * (1 - @band(at))
}

// This is 1 in a band of hard rock. The widest runs down the east coast.
fn Plateau.band(self, at: Vec2) -> F32 {
  from_east_band = @unfolded(at).x - middle.x * 1.6
  smoothstep(0.65, 0.9, cos(min(from_east_band, 0) / band_spacing * tau))
}

// Meters above the sea.
fn Plateau.altitude(self, at: Vec2) -> F32 {
  inland = @inland(at)
  if inland <= 0 { return smoothstep(0, -18, inland).pow(1.3) * -8900 }
  east = at.x / middle.x - 1
  ridges = abs(sin((at.y + @bumps(at / vec2(36, 50), 3) * 24) / valley_spacing * pi))
  rim = smoothstep(16, 5, inland) * smoothstep(0.75, 0.5, east)
  top = 760 - east * 170 + ridges * 42 + rim * 30 + @bumps(at / 7, 4) * 45
  top * smoothstep(
    -2,
    12,
    inland * (1 + @bumps(at / 9, 5) * 0.9) * (1 - @joint(at) * smoothstep(34, 14, inland) * 0.72),
  )
}

pub fn Plateau.hardness(self) -> PerCell<Hardness> {
  List.filled_by(cell_count, cell => {
    at = center(cell)
    (28 + @band(at) * 55 - @joint(at) * 25 + @bumps(at / 3.5, 6) * 22).to_int_clamped(0, 100)
  })
}

pub fn Plateau.rock(self) -> PerCell<Size> {
  var heights: PerCell<Int> = List.filled_by(
    cell_count,
    cell => sea_level + (@altitude(center(cell)) * F32(meter)).to_int_clamped(),
  )

  for (cell, way_out) in reverse flood(heights) {
    heights[way_out] = min(heights[way_out], heights[cell] - meter / 3)
  }

  with_gullies(Drainage(heights))
}

// Sinks each stream a little, as if it had been raining for a while already.
fn with_gullies(drainage: Drainage) -> PerCell<Size> {
  List.filled_by(cell_count, cell => {
    altitude = max(drainage.heights[cell] - sea_level, 0)
    share = F64(drainage.areas[cell].clamp(1, 40)).ln() * 0.012
    max(drainage.heights[cell] - (F64(altitude) * share).to_int_clamped(), 0)
  })
}

// Lets the sea rise over the land, and lists each cell as it's reached, with the one that it was
// reached from. Cutting a groove back along those steps leaves no closed hollows.
fn flood(heights: PerCell<Int>) -> List<(Cell, Cell)> {
  var reached = List<(Cell, Cell)>()
  var is_wet = List.filled_by(cell_count, cell => is_outlet(heights, cell))
  var shore = Heap<Cell>()
  for cell in 0..cell_count {
    if is_wet[cell] { shore.push(cell, (a, b) => heights[a] < heights[b]) }
  }

  while shore.pop((a, b) => heights[a] < heights[b]) is some(lowest) {
    for step in steps {
      cell = Cell.of(lowest + step) else continue
      if replace(edit is_wet[cell], true) { continue }
      reached.push((cell, lowest))
      shore.push(cell, (a, b) => heights[a] < heights[b])
    }
  }

  reached
}
