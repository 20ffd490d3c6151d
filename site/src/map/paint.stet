// The colors of land and sea. Places are in cells, and `pixel` is the width of a pixel in cells.
import shading {
  Rgb, Rgba, Vec2, abs, exp, fract, noise, rgb, saturate, sin, smoothstep, srgb, vec2, vec3,
}
import ../land/grid { map_size }
import ./terrain { Spot }

const sunlight = rgb(1.0, 0.9, 0.68)
const skylight = rgb(0.29, 0.33, 0.5)
const toward_sun = vec3(-0.6, -0.6, 0.53)

const sand = srgb(0xe9d6a4)
const dry_bed = srgb(0xfff6e0)
const meadow = srgb(0xb4c878)
const deep_sea = srgb(0x0c2538)
const open_sea = srgb(0x135470)
const shallows = srgb(0x3fa9ad)
const river = srgb(0x14508c)
const ripple = srgb(0x8fdcff)
const gold = srgb(0xffdf5a)
const mud = srgb(0xa9b592)

const contour_meters: F32 = 50

// These are amounts of light, of which white is 1.
const glare_starts: F32 = 0.45
const brightest_ground: F32 = 0.85

// How much of a pixel is covered by a line, whose middle is `distance` away.
pub fn line(distance: F32, half_width: F32, pixel: F32) -> F32 {
  saturate((half_width - abs(distance)) / pixel + 0.5) * saturate(half_width * 2 / pixel)
}

pub fn land(spot: Spot, tint: Rgb, at: Vec2, pixel: F32) -> Rgb {
  // High ground is lighter, and soil is greener than bare rock.
  bare = (tint * 0.8).mix(tint.mix(sand, 0.05), smoothstep(50, 750, spot.altitude))
  color = bare.mix(meadow, spot.soil * 0.22) * (1 + smoothstep(950, 1800, spot.altitude) * 0.4)
  color * hatching(spot, at, pixel) * (1 - contour(spot, pixel) * 0.16)
}

// Hard rock is darker, and ruled with slanting lines as on a geologist's map.
fn hatching(spot: Spot, at: Vec2, pixel: F32) -> F32 {
  spacing = max(1.7, pixel * 6)
  ruling = line((fract((at.x + at.y) / spacing) - 0.5) * spacing * 0.7, spacing * 0.09, pixel)
  1 - smoothstep(0.52, 0.62, spot.hardness) * (0.25 + ruling * 0.4)
}

fn contour(spot: Spot, pixel: F32) -> F32 {
  meters_per_cell = spot.slope.length() * 250 + 0.5
  spacing = contour_meters / meters_per_cell
  distance = (fract(spot.altitude / contour_meters + 0.5) - 0.5) * spacing

  // On a cliff the lines would run together, and on a delta they'd smear.
  line(distance, pixel * 0.5, pixel) * smoothstep(2, 6, spacing / pixel)
    * smoothstep(10, 20, spot.altitude)
}

// Slopes are exaggerated, and gentle ones most, so that the plateau's shallow valleys show.
pub fn light(spot: Spot, at: Vec2) -> Rgb {
  steepness = spot.slope.length()
  grain = vec2(noise(at * 1.3), noise(at * 1.3 + 40)) - 0.5
  slope = (spot.slope + grain * steepness * 0.3) * (9 / (1 + steepness * 4))
  facing = vec3(-slope.x, -slope.y, 1).normalize_or_zero().dot(toward_sun)
  (skylight + sunlight * saturate(facing * 0.8 + 0.2).pow(1.3) * 1.12) * spot.daylight
}

// A screen cuts off red, green and blue one by one, which would burn a pale tint to white. So
// bright ground is dimmed as a whole, which keeps its hue, and keeps it darker than a scar.
pub fn lit(ground: Rgb, light: Rgb) -> Rgb {
  color = ground * light
  peak = max(max(color.r, color.g), max(color.b, glare_starts))
  room = brightest_ground - glare_starts
  color * ((brightest_ground - room * exp((glare_starts - peak) / room)) / peak)
}

// `lines` is what strokes.stet drew here.
pub fn channels(ground: Rgb, lines: Rgba) -> Rgb {
  ground
    .mix(dry_bed, lines.b * 0.9)
    .mix(river, lines.r)
    .mix(ripple, lines.g * 0.55)
    .mix(gold, lines.a)
}

pub fn lakes(ground: Rgb, spot: Spot, at: Vec2, time: F32) -> Rgb {
  glint = noise(at * vec2(0.7, 1.8) + time * 0.6) * noise(at * vec2(0.9, 2.2) - time * 0.5)
  water = shallows.mix(river, smoothstep(0.45, 0.85, spot.lake)) + ripple * (glint.powi(3) * 0.35)
  ground.mix(water.mix(mud, spot.murk * 0.4), smoothstep(0.495, 0.515, spot.lake))
}

// How much of the pixel is dry land.
pub fn dryness(spot: Spot, pixel: F32) -> F32 {
  saturate(spot.altitude / (spot.slope.length() * 500 * pixel + 0.02) + 0.5)
}

pub fn sea(spot: Spot, at: Vec2, time: F32) -> Rgb {
  // The sea goes on past the edge of the map, so all that's in it fades out before then.
  to_edge = at.min(map_size - at)
  nearness = smoothstep(0, 14, to_edge.x) * smoothstep(0, 12, to_edge.y)
  depth = max(-spot.altitude, 0)
  water = deep_sea
    .mix(open_sea, smoothstep(8000, -1000, depth).powi(2) * nearness)
    .mix(shallows, exp(-depth.sqrt() / 17) * nearness * 0.8)

  swirl = noise(at * 0.3 + vec2(noise(at * 0.13 + time * 0.1) * 3, time * 0.15))
  surf = smoothstep(0.75, 1, sin(depth.sqrt() * 0.7 + time * 1.3 + swirl * 3)) * exp(-depth / 420)
  water.mix(mud, spot.murk * spot.murk * nearness * (0.45 + swirl * 0.3)) * (0.95 + swirl * 0.1)
    + shallows * (surf * nearness * 0.3)
}
