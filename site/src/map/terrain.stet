// The GPU's copy of the ground, and the textures that the map is shaded from.
import gpu
import graphics { Grid, Texture }
import shading { Rgba, Vec2, floor, mix, rgba, smoothstep, transparent, vec2 }
import ../land/grid { columns, map_size, rows }
import ./snapshot { Snapshot }

const cell_meters: F32 = 250

data Reading { altitude: F32 = 0, cover: Rgba = transparent }

// The land moves in ticks. What's `shown` glides toward the `latest`, so that it doesn't jerk.
pub type Terrain { latest: Grid<Reading>, shown: Grid<Reading>, relief: Texture, cover: Texture }

// The ground at one point. `slope` points uphill, and `daylight` is below 1 in gorges and shadows.
// The last four are a Snapshot's cover.
pub data Spot {
  altitude: F32,
  slope: Vec2,
  daylight: F32,
  hardness: F32,
  soil: F32,
  murk: F32,
  lake: F32,
}

pub fn Terrain.new(snapshot: Snapshot) -> Terrain {
  latest = readings_of(snapshot)
  Terrain {
    latest,
    shown: latest,
    relief: graphics.create_writable_texture(columns, rows),
    cover: graphics.create_writable_texture(columns, rows),
  }
}

pub fn Terrain.follow(edit self, snapshot: Snapshot) { @latest = readings_of(snapshot) }

fn readings_of(snapshot: Snapshot) -> Grid<Reading> {
  (altitudes, covers) = (gpu.Buffer.of(snapshot.altitudes), gpu.Buffer.of(snapshot.covers))
  var readings = Grid.filled(columns, rows, Reading {})
  readings.cells.each((cell, edit reading) => {
    reading = Reading {
      altitude: altitudes.items()[cell],
      cover: Rgba.from_bytes(covers.items()[cell]),
    }
  })

  readings
}

// Moves what's shown this share of the way to the latest readings.
pub fn Terrain.glide(edit self, share: F32) {
  @shown.update((x, y, edit reading) => {
    latest = @latest.at(x, y)
    reading.altitude = mix(reading.altitude, latest.altitude, share)
    reading.cover = reading.cover.mix(latest.cover, share)
  })

  @relief.fill((x, y) => relief_at(@shown, x, y))
  @cover.fill((x, y) => @shown.at(x, y).cover)
}

fn surface(readings: Grid<Reading>, x: Int, y: Int) -> F32 { max(readings.at(x, y).altitude, 0) }

fn relief_at(readings: Grid<Reading>, x: Int, y: Int) -> Rgba {
  eastward = surface(readings, x +% 1, y) - surface(readings, x -% 1, y)
  southward = surface(readings, x, y +% 1) - surface(readings, x, y -% 1)
  slope = vec2(eastward, southward) / (2 * cell_meters)
  rgba(readings.at(x, y).altitude, slope.x, slope.y, daylight(readings, x, y))
}

// The sun is low in the northwest, where a map's reader expects it.
fn daylight(readings: Grid<Reading>, x: Int, y: Int) -> F32 {
  here = surface(readings, x, y)
  var horizon: F32 = 0
  for k in 1..=10 {
    horizon = max(horizon, (surface(readings, x -% k, y -% k) - here) / (F32(k) * cell_meters))
  }

  around = surface(readings, x -% 2, y)
    + surface(readings, x +% 2, y)
    + surface(readings, x, y -% 2)
    + surface(readings, x, y +% 2)
  prominence = here - around / 4

  // Whole hillsides are shaded too, or the gullies on them would hide their shape.
  sunward = surface(readings, x +% 3, y +% 3) - surface(readings, x -% 3, y -% 3)
  shadow = smoothstep(0.12, 0.4, horizon)
  1 + (level_off(sunward / 200) + level_off(prominence / 40)) * 0.3 - shadow * 0.12
}

// Squeezes any number into the range from -1 to 1.
fn level_off(x: F32) -> F32 { x / (x.abs() + 1) }

pub fn Terrain.spot(self, at: Vec2) -> Spot {
  (relief, cover) = (sample_smoothly(@relief, at), sample_smoothly(@cover, at))
  Spot {
    altitude: relief.r,
    slope: relief.gb(),
    daylight: relief.a,
    hardness: cover.r,
    soil: cover.g,
    murk: cover.b,
    lake: cover.a,
  }
}

// A slight blur, from four samples, hides the corners of the grid.
fn sample_smoothly(texture: Texture, at: Vec2) -> Rgba {
  corner = at.map(floor)
  within = at - corner
  spread = within * (within - 1) * 0.5 + 0.25
  (low, high) = ((at - spread) / map_size, (at + spread) / map_size)
  (
    texture.sample(low) + texture.sample(high) + texture.sample(vec2(low.x, high.y))
      + texture.sample(vec2(high.x, low.y))
  ) / 4
}
