// Which part of the world the canvas shows.
import shading { Camera2d, Vec2, vec2 }
import ../land/grid { map_size }

// The whole map, as large as it fits, in the middle of a canvas of this size.
pub fn fit(canvas_size: Vec2) -> Camera2d {
  pixels = canvas_size.max(vec2(1, 1))
  size = pixels * (map_size / pixels).max_abs_component()
  Camera2d { top_left: (map_size - size) / 2, size }
}

expect fit(vec2(1024, 384)) == Camera2d { top_left: vec2(-128, 0), size: vec2(512, 192) }
expect fit(vec2(128, 192)) == Camera2d { top_left: vec2(0, -96), size: vec2(256, 384) }
