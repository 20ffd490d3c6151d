// The picture of a landscape. All that it keeps is on the GPU, and can be made again from the land.
import browser
import graphics { Frame }
import shading { Rgb, Vec2, black, exp, vec2 }
import ./camera
import ./dye { Dye }
import ./paint
import ./snapshot { Snapshot }
import ./terrain { Terrain }

pub type Chart { terrain: Terrain, dye: Dye, time: F32 = 0 }

pub fn Chart.new(snapshot: Snapshot) -> Chart {
  Chart { terrain: Terrain(snapshot), dye: Dye(snapshot) }
}

// Call this whenever the land has changed.
pub fn Chart.follow(edit self, snapshot: Snapshot) {
  @terrain.follow(snapshot)
  @dye.follow(snapshot)
}

pub fn Chart.animate(edit self, seconds: F32) {
  @time += seconds
  @terrain.glide(1 - exp(-seconds * 14))
  @dye.spread(seconds)
}

pub fn Chart.draw(self, canvas: HTMLCanvasElement) {
  frame = Frame.new(canvas)
  view = camera.fit(vec2(F32(frame.width), F32(frame.height)))
  pixel = view.size.y / F32(frame.height)
  frame.render_to_screen(black, (edit pass) => {
    pass.camera = view
    pass.fill(point => @color_at(point.position_2d(), pixel))
  })
}

fn Chart.color_at(self, at: Vec2, pixel: F32) -> Rgb {
  spot = @terrain.spot(at)
  land = paint.land(spot, @dye.color_at(at, pixel), at, pixel) * paint.light(spot, at)
  paint.sea(spot, at, @time).mix(land, paint.dryness(spot, pixel))
}
