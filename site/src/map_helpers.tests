// Helpers for page tests that point at the map, or read its picture.
import shading { Vec2, vec2 }
import test_tabs { BrowserTab, TestColor, css, wait }
import ./land/captures { Capture }
import ./land/grid { Cell, center, columns, steps }
import ./land/landscape { Landscape }
import ./land/rivers { RiverId }
import ./map/tints { Tint }
import ./session

pub fn draw(tab: BrowserTab) {
  tab.set_gpu_drawing(true)
  wait(200ms)
  tab.set_gpu_drawing(false)
}

// Where a place should be on the canvas. It's worked out afresh here, to check the page's camera.
fn pixel_of(tab: BrowserTab, place: Vec2) -> (F64, F64) {
  box = tab.bounding_box(css("canvas"))
  scale = min(box.width / 256.0, box.height / 192.0)
  (
    box.width / 2.0 + (F64(place.x) - 128.0) * scale,
    box.height / 2.0 + (F64(place.y) - 96.0) * scale,
  )
}

// The place on the map that's under the middle of an element's bottom edge.
pub fn place_of(tab: BrowserTab, target: Str) -> Vec2 {
  (canvas, box) = (tab.bounding_box(css("canvas")), tab.bounding_box(target))
  ((left, top), (right, _)) = (pixel_of(tab, vec2(0, 0)), pixel_of(tab, vec2(1, 0)))
  x = box.x + box.width / 2.0 - canvas.x - left
  y = box.y + box.height - canvas.y - top
  vec2(F32(x), F32(y)) / F32(right - left)
}

pub fn point_at(tab: BrowserTab, place: Vec2) {
  (x, y) = pixel_of(tab, place)
  tab.point_at(css("canvas"), x, y)
}

pub fn drag(tab: BrowserTab, from: Vec2, to: Vec2, hold: Duration) {
  point_at(tab, from)
  tab.pointer_down()
  point_at(tab, to)
  wait(hold)
  tab.pointer_up()
  wait(300ms)
}

pub fn color_of(tab: BrowserTab, place: Vec2) -> TestColor {
  (x, y) = pixel_of(tab, place)
  tab.color_at(css("canvas"), x, y)
}

pub fn brightness(color: TestColor) -> Int { (color.r + color.g + color.b) / 3 }

pub fn is_water(color: TestColor) -> Bool { color.b * 10 > color.r * 18 and color.b > color.g }

// How far apart two colors are in hue, whatever the light on them. It's 0 if they're the same.
pub fn hue_gap(a: TestColor, b: TestColor) -> Int {
  ((hue(a) - hue(b) + 180).floor_mod(360) - 180).abs()
}

// In degrees.
fn hue(color: TestColor) -> Int {
  (
    (F64(color.g - color.b) * 1.732).atan2(F64(2 * color.r - color.g - color.b)) * 57.3
  ).to_int_clamped()
}

pub fn color_of_tint(tint: Tint) -> TestColor {
  color = tints.colors[tint].to_srgb() * 255
  TestColor {
    r: color.r.to_int_clamped(),
    g: color.g.to_int_clamped(),
    b: color.b.to_int_clamped(),
  }
}

// A dozen of the cells that match, from all over the island.
pub fn sample(land: Landscape, matches: fn(Cell) -> Bool) -> List<Cell> {
  found = land.drainage.order.filter(cell => not land.drainage.is_sea(cell) and matches(cell))
  List.filled_by(12, k => found[found.size * k / 12])
}

pub fn mean_brightness(tab: BrowserTab, cells: [Cell]) -> Int {
  cells.sum(cell => brightness(color_of(tab, center(cell)))) / cells.size
}

pub fn rise_to_southeast(land: Landscape, cell: Cell) -> Int {
  (land.ground.height(cell + columns + 1) - land.ground.height(cell - columns - 1)) / 1000
}

// Level ground, away from streams and divides.
pub fn is_open_ground(land: Landscape, cell: Cell) -> Bool {
  (areas, end) = (land.drainage.areas, land.drainage.end)
  rise_to_southeast(land, cell).abs() < 20
    and steps.all(step => areas[cell + step] < 10 and end[cell + step] == end[cell])
}

pub fn are_tinted(tab: BrowserTab, cells: [Cell], river: RiverId) -> Bool {
  cells.all(cell => hue_gap(color_of(tab, center(cell)), color_of_tint(river)) < 25)
}

pub fn is_gray(color: TestColor) -> Bool {
  (color.r - color.g).abs() < 22 and (color.g - color.b).abs() < 22
}

// The page's land, just as it has first had a large valley stolen.
pub fn first_great_capture() -> (Landscape, Capture) {
  var land = Landscape.from_seed(session.first_seed)
  loop {
    land.tick()
    if land.captures.latest.first() is some(capture) and capture.area > 500 {
      return (land, capture)
    }
  }
}

// Some open ground in the valley above an elbow.
pub fn sample_valley(land: Landscape, elbow: Cell) -> List<Cell> {
  sample(land, cell => is_open_ground(land, cell) and land.drainage.path_from(cell).has(elbow))
}

// Some places on the scar that a large river has left.
pub fn sample_dry_bed(land: Landscape) -> List<Vec2> {
  sample(
    land,
    cell => (land.scars.by_cell.get(cell)?.reach.flow else 0) > 500 and land.flows[cell] < 20,
  ).filter_map(cell => land.scars.by_cell.get(cell)?.reach.start)
}
