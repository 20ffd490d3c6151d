// Lines along channels. Each kind is drawn into its own channel of one texture, which keeps the
// greatest value, so the round ends of the pieces don't show where they overlap.
import gpu
import graphics { RenderPass }
import shading { Quad, Rgba, Vec2, exp, fract, noise, rgba, saturate, smoothstep, white }
import ../land/reach { Reach }
import ./paint { line }
import ./snapshot { DryBed, Stream }

// How far along the reach a place is, from 0 to 1, and how far it is from it.
fn locate(reach: Reach, at: Vec2) -> (F32, F32) {
  span = reach.end - reach.start
  along = saturate((at - reach.start).dot(span) / (span.length_squared() + 0.0001))
  (along, (at - reach.start - span * along).length())
}

fn half_width(reach: Reach) -> F32 { min(reach.flow.pow(0.42) * 0.023, 0.8) }

// Red is how much of the pixel is water, and green is the ripples that show which way it runs.
pub fn draw_streams(edit pass: RenderPass, streams: gpu.Buffer<Stream>, pixel: F32, time: F32) {
  pass.draw_quads(
    streams,
    :max,
    stream => Quad.stroke(stream.reach.start, stream.reach.end, half_width(stream.reach) + pixel),
    (point, stream) => {
      (along, distance) = locate(stream.reach, point.position_2d())
      width = half_width(stream.reach)
      wave = fract((along - stream.steps_to_end) / 7 - time * 1.2)
      ripple = smoothstep(0.3, 0.9, wave) * smoothstep(1, 0.9, wave)
      rgba(
        line(distance, width, pixel),
        line(distance, width * 0.5, pixel) * (0.25 + ripple * 0.75),
        0,
        0,
      )
    },
  )
}

// Blue is how pale the pixel is. A scar is patchy, like gravel, and dims with age but never goes.
pub fn draw_scars(edit pass: RenderPass, scars: gpu.Buffer<DryBed>, pixel: F32) {
  pass.draw_quads(
    scars,
    :max,
    scar => Quad.stroke(scar.reach.start, scar.reach.end, half_width(scar.reach) + 0.3 + pixel),
    (point, scar) => {
      (_, distance) = locate(scar.reach, point.position_2d())
      gravel = noise(point.position_2d() * 2.5)
      paleness = (0.7 + gravel * 0.3) * (0.5 + exp(-scar.age / 600) * 0.5)
      rgba(0, 0, line(distance, half_width(scar.reach) + 0.08 + gravel * 0.2, pixel) * paleness, 0)
    },
  )
}

// Alpha is how much of the pixel is on the way down from the pointer.
pub fn draw_trace(edit pass: RenderPass, trace: [Reach], pixel: F32) {
  pass.draw_quads(
    gpu.Buffer.of(trace),
    :max,
    reach => Quad.stroke(reach.start, reach.end, 0.4 + pixel),
    (point, reach) => rgba(0, 0, 0, line(locate(reach, point.position_2d()).1, 0.34, pixel)),
  )
}

pub data Ring { center: Vec2, radius: F32, strength: F32 }

// Rings are drawn over the finished map.
pub fn draw_rings(edit pass: RenderPass, rings: [Ring], pixel: F32) {
  pass.draw_quads(
    gpu.Buffer.of(rings),
    :alpha,
    ring => Quad.square(ring.center, ring.radius + 1),
    (point, ring) => {
      off_ring = (point.position_2d() - ring.center).length() - ring.radius
      white.with_alpha(line(off_ring, 0.22, pixel) * ring.strength)
    },
  )
}
