// The color of each basin. Named rivers are vivid, the gullies between them are earthy, and closed
// hollows are gray.
import math { tau }
import shading { Rgb, direction, rgb, vec3 }
import ../land/grid { Cell, columns }
import ../land/rivers { all_ids, hue_count, river_limit }

const gully_tints = 7
const hollow_tints = 5
const first_hollow_tint = river_limit + gully_tints
pub const sea_tint = first_hollow_tint + hollow_tints

// A river's tint is its id.
pub type Tint = Int where 0 <= it <= sea_tint

pub spec fn is_earthy(tint: Int) -> Bool { river_limit <= tint < first_hollow_tint }

pub spec fn is_gray(tint: Int) -> Bool { first_hollow_tint <= tint < sea_tint }

pub fn of_gully(outlet: Cell) -> Tint { river_limit + outlet * 3 % gully_tints }

// A hollow's bottom shifts as it silts up, so this goes by roughly where it is.
pub fn of_hollow(bottom: Cell) -> Tint {
  first_hollow_tint + (bottom % columns / 16 + bottom / columns / 16 * 2) % hollow_tints
}

pub const colors: List<Rgb> = List.filled_by(sea_tint + 1, tint => color_of(tint))

// A river's color differs from every other tint's by at least this, of 255, in red, green or blue.
const least_difference: F32 = 10

const are_rivers_distinct: Bool =
  all_ids.all(id => colors.count(color => look_alike(color, colors[id])) == 1)

pub proof fn no_two_rivers_share_a_color() { claim are_rivers_distinct }

fn look_alike(a: Rgb, b: Rgb) -> Bool {
  (x, y) = (a.to_srgb() * 255, b.to_srgb() * 255)
  [x.r - y.r, x.g - y.g, x.b - y.b].all(gap => gap.abs() < least_difference)
}

fn color_of(tint: Tint) -> Rgb {
  if tint >= first_hollow_tint {
    return oklch(0.68 + F32(tint - first_hollow_tint) * 0.03, 0.015, 0.8)
  }

  if tint >= river_limit {
    return oklch(0.78, 0.055, 0.15 + F32(tint - river_limit) * 0.027)
  }

  hue = (F32(tint % hue_count) + 0.5) / F32(hue_count)
  match tint / hue_count {
    0 => oklch(0.76, 0.11, hue)
    1 => oklch(0.68, 0.1, hue)
    else => oklch(0.82, 0.08, hue)
  }
}

// Oklab spaces hues evenly to the eye, and keeps them equally light. `hue` is in turns.
fn oklch(lightness: F32, chroma: F32, hue: F32) -> Rgb {
  ab = direction(hue * tau) * chroma
  cones = vec3(
    lightness + 0.3963 * ab.x + 0.2158 * ab.y,
    lightness - 0.1056 * ab.x - 0.0639 * ab.y,
    lightness - 0.0895 * ab.x - 1.2915 * ab.y,
  ).map(root => root.powi(3))
  rgb(
    cones.dot(vec3(4.0767, -3.3077, 0.231)),
    cones.dot(vec3(-1.2684, 2.6098, -0.3413)),
    cones.dot(vec3(-0.0042, -0.7034, 1.7076)),
  )
}

expect colors.all(color => [color.r, color.g, color.b].all(light => 0 <= light <= 1))
