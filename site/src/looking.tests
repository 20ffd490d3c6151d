// Helpers for page tests that look at the map.
import shading { Vec2 }
import test_tabs { BrowserTab, TestColor, css, open_blank_tab, wait }
import ./map/tints { Tint }

// The tests' GPU is drawn in software, so it only draws when a test is about to look.
pub fn open_map() -> BrowserTab {
  tab = open_blank_tab()
  tab.add_gpu()
  tab.resize(1180, 680)
  tab.set_frame_rate(10)
  tab.set_gpu_drawing(false)
  tab.visit("/")
  tab
}

pub fn draw(tab: BrowserTab) {
  tab.set_gpu_drawing(true)
  wait(200ms)
  tab.set_gpu_drawing(false)
}

// Where a place should be on the canvas. It's worked out afresh here, to check the page's camera.
fn pixel_of(tab: BrowserTab, place: Vec2) -> (F64, F64) {
  box = tab.bounding_box(css("canvas"))
  scale = min(box.width / 256.0, box.height / 192.0)
  (
    box.width / 2.0 + (F64(place.x) - 128.0) * scale,
    box.height / 2.0 + (F64(place.y) - 96.0) * scale,
  )
}

pub fn color_of(tab: BrowserTab, place: Vec2) -> TestColor {
  (x, y) = pixel_of(tab, place)
  tab.color_at(css("canvas"), x, y)
}

pub fn brightness(color: TestColor) -> Int { (color.r + color.g + color.b) / 3 }

pub fn is_water(color: TestColor) -> Bool { color.b * 10 > color.r * 18 and color.b > color.g }

// How far apart two colors are in hue, whatever the light on them. It's 0 if they're the same.
pub fn hue_gap(a: TestColor, b: TestColor) -> Int {
  ((hue(a) - hue(b) + 180).floor_mod(360) - 180).abs()
}

// In degrees.
fn hue(color: TestColor) -> Int {
  (
    (F64(color.g - color.b) * 1.732).atan2(F64(2 * color.r - color.g - color.b)) * 57.3
  ).to_int_clamped()
}

pub fn color_of_tint(tint: Tint) -> TestColor {
  color = tints.colors[tint].to_srgb() * 255
  TestColor {
    r: color.r.to_int_clamped(),
    g: color.g.to_int_clamped(),
    b: color.b.to_int_clamped(),
  }
}
