// Clouds, and the rain that slants down from them. They're thin, so that the map shows through.
import gpu
import graphics { RenderPass }
import shading { Quad, Rgba, Vec2, floor, fract, noise, random, smoothstep, srgb, vec2, white }
import ../land/weather { Cloud, cloud_radius }
import ./paint { line }

// A cloud is drawn this far from where its rain lands, as if it were seen from a little south.
const lift = vec2(-3, -12)

const shade = srgb(0x14243c)
const raindrop = srgb(0xdff2ff)
const thundercloud = srgb(0x56647e)

pub fn draw_clouds(edit pass: RenderPass, clouds: gpu.Buffer<Cloud>, pixel: F32, time: F32) {
  pass.draw_quads(
    clouds,
    :premultiplied,
    cloud => Quad.square(cloud.center + lift / 2, cloud_radius * 1.7),
    (point, cloud) => {
      offset = point.position_2d() - cloud.center
      shadow = shade.opaque()
        * (smoothstep(cloud_radius * 1.1, 4, offset.length()) * (0.15 + cloud.strength * 0.25))
      whole = over(body(offset - lift, cloud, time), over(rain(offset, pixel, time), shadow))
      whole * smoothstep(0, 0.33, cloud.strength)
    },
  )
}

fn over(top: Rgba, bottom: Rgba) -> Rgba { top + bottom * (1 - top.a) }

// Drops fall in lanes, each at its own pace.
fn rain(offset: Vec2, pixel: F32, time: F32) -> Rgba {
  across = offset.x - offset.y * lift.x / lift.y
  lane = random(floor(across).to_int_clamped(-99, 99))
  streak = smoothstep(0.55, 1, fract(offset.y / 7 - time * (2 + lane) + lane * 9))
  curtain = smoothstep(12, 8, across.abs()) * smoothstep(9, 2, offset.y)
    * smoothstep(lift.y, lift.y + 3, offset.y)
  raindrop.opaque() * (line(fract(across) - 0.5, 0.11, pixel) * streak * curtain * 0.8)
}

fn body(offset: Vec2, cloud: Cloud, time: F32) -> Rgba {
  drift = cloud.center * 0.03 + vec2(time * -0.12, 0)
  thickness = billows(offset, drift)
  sunlit = smoothstep(-0.3, 0.2, thickness - billows(offset - vec2(0.8, 1.3), drift))
  color = thundercloud.mix(white, (0.35 + sunlit * 0.65) * (1.15 - cloud.strength * 0.8))
  color.opaque() * (smoothstep(0, 0.3, thickness) * 0.8)
}

// This is positive inside a cloud.
fn billows(offset: Vec2, drift: Vec2) -> F32 {
  lumps = noise(offset * 0.22 + drift) * 0.55
    + noise(offset * 0.55 - drift) * 0.22
    + noise(offset * 1.2 + drift) * 0.08
  0.6 + lumps - (offset / vec2(cloud_radius, 6)).length()
}
