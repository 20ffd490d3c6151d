// A steady rain falls everywhere. Showers drift across on the west wind and add to it, and the
// teacher can park a storm over one stream to help it along.
import shading { Vec2, random, smoothstep, vec2 }
import ./grid { PerCell, cell_count, cells_within, center, map_size }

pub const cloud_radius: F32 = 14

const shower_count = 2
const shower_ticks = 320
const storm_ticks = 200

// In cells for each tick.
const wind = vec2(0.2, -0.03)

// Under the middle of a full storm, it rains this many times harder.
const downpour: F32 = 14

// A full storm's strength is 1.
pub data Cloud { center: Vec2, strength: F32 }

pub type Weather { ticks: Int = 0, storm_center: Vec2 = Vec2.zero(), storm_ends: Int = 0 }

pub fn Weather.new() -> Weather { Weather {} }

pub fn Weather.tick(edit self) { @ticks += 1 }

pub fn Weather.call_storm(edit self, at: Vec2) {
  (@storm_center, @storm_ends) = (at, @ticks + storm_ticks)
}

pub fn Weather.clouds(self) -> List<Cloud> {
  storm = Cloud { center: @storm_center, strength: smoothstep(0, 40, F32(@storm_ends - @ticks)) }
  (List.filled_by(shower_count, k => @shower(k)) + [storm]).filter(cloud => cloud.strength > 0)
}

// Each shower gathers somewhere, drifts, rains itself out, and then gathers somewhere else.
fn Weather.shower(self, k: Int) -> Cloud {
  time = @ticks + 60 + k * shower_ticks / shower_count
  (seed, age) = ((time / shower_ticks * shower_count + k) * 2, F32(time % shower_ticks))
  origin = vec2(random(seed) * 0.7, 0.2 + random(seed + 1) * 0.65) * map_size
  life = smoothstep(0, 50, age) * smoothstep(0, 50, F32(shower_ticks) - age)
  Cloud { center: origin + wind * age, strength: life * 0.3 }
}

pub fn steady_rain() -> PerCell<Int> { List.filled(cell_count, 1) }

pub fn Weather.rain(self) -> PerCell<Int> {
  var rain: PerCell<Int> = steady_rain()
  for cloud in @clouds() {
    for cell in cells_within(cloud.center, cloud_radius) {
      nearness = smoothstep(cloud_radius, cloud_radius / 3, (center(cell) - cloud.center).length())
      rain[cell] += (nearness * cloud.strength * downpour).to_int_clamped()
    }
  }

  rain
}
