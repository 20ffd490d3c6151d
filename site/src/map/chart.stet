// The picture of a landscape. All that it keeps is on the GPU, and can be made again from the land.
import browser
import gpu
import graphics { Frame }
import shading { Rgb, Rgba, Vec2, black, exp, transparent, vec2 }
import ../land/reach { Reach }
import ../land/weather { Cloud }
import ./camera
import ./dye { Dye }
import ./paint
import ./sky
import ./snapshot { DryBed, Snapshot, Stream }
import ./strokes { Ring }
import ./terrain { Terrain }

pub type Chart {
  terrain: Terrain,
  dye: Dye,
  streams: gpu.Buffer<Stream>,
  scars: gpu.Buffer<DryBed>,
  clouds: gpu.Buffer<Cloud>,
  time: F32 = 0,
}

pub fn Chart.new(snapshot: Snapshot) -> Chart {
  Chart {
    terrain: Terrain(snapshot),
    dye: Dye(snapshot),
    streams: gpu.Buffer.of(snapshot.streams),
    scars: gpu.Buffer.of(snapshot.scars),
    clouds: gpu.Buffer.of(snapshot.clouds),
  }
}

// Call this whenever the land has changed.
pub fn Chart.follow(edit self, snapshot: Snapshot) {
  @terrain.follow(snapshot)
  @dye.follow(snapshot)
  @clouds = gpu.Buffer.of(snapshot.clouds)
  @scars = gpu.Buffer.of(snapshot.scars)
  @streams = gpu.Buffer.of(snapshot.streams)
}

// Shows another moment as it was, with nothing gliding or spreading from the one before.
pub fn Chart.jump_to(edit self, snapshot: Snapshot) {
  self = Chart { ..Chart(snapshot), time: @time }
}

pub fn Chart.animate(edit self, seconds: F32) {
  @time += seconds
  @terrain.glide(1 - exp(-seconds * 14))
  @dye.spread(seconds)
}

pub fn Chart.draw(self, canvas: HTMLCanvasElement, rings: [Ring], trace: [Reach]) {
  var frame = Frame.new(canvas)
  view = camera.fit(vec2(F32(frame.width), F32(frame.height)))
  pixel = view.size.y / F32(frame.height)
  lines = frame.render_to_texture(frame.width, frame.height, transparent, (edit pass) => {
    pass.camera = view
    strokes.draw_scars(edit pass, @scars, pixel)
    strokes.draw_streams(edit pass, @streams, pixel, @time)
    strokes.draw_trace(edit pass, trace, pixel)
  })

  frame.render_to_screen(black, (edit pass) => {
    pass.camera = view
    pass.fill(point => @color_at(point.position_2d(), pixel, lines.sample(point.uv)))
    sky.draw_clouds(edit pass, @clouds, pixel, @time)
    strokes.draw_rings(edit pass, rings, pixel)
  })
}

fn Chart.color_at(self, at: Vec2, pixel: F32, lines: Rgba) -> Rgb {
  spot = @terrain.spot(at)
  sea = paint.sea(spot, at, @time)
  dryness = paint.dryness(spot, pixel)
  if dryness == 0 { return sea }
  land = paint.lit(paint.land(spot, @dye.color_at(at, pixel), at, pixel), paint.light(spot, at))
  sea.mix(paint.lakes(paint.channels(land, lines), spot, at, @time), dryness)
}
