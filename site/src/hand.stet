// The teacher's hand: which tool it holds, and where it has been.
import shading { Vec2, vec2 }
import ./land/brush { Tool }
import ./land/grid { map_size }
import ./lesson/change { most_points }
import ./map/camera
import ./map/strokes { Ring }

pub var tool = Tool.raise
pub var place: Vec2? = none

// Where one tool was dragged. The first trail of a press starts an act.
pub data Trail { tool: Tool, path: List<Vec2>, is_first: Bool = false }

type Press = pointer(id: Int) | space_bar

// What's holding the hand down, and what has been drawn since the trails were last taken. While
// it's down, it's drawing the last of them.
var pressing: Press? = none
var trails: List<Trail> = []

pub fn pick(chosen: Tool) {
  @tool = chosen
  @trails += next_trail()
}

pub fn press(event: PointerEvent) {
  if event.button == 0 { put_down(:pointer(event.id), place_of(event)) }
}

pub fn move(event: PointerEvent) {
  if @pressing is none or @pressing == :pointer(event.id) { move_to(place_of(event)) }
}

pub fn release(event: PointerEvent) { lift(:pointer(event.id)) }

pub fn leave() { @place = none }

// In cells.
table arrow_step(key: Str) -> Vec2? {
  "ArrowLeft"  => vec2(-2, 0)
  "ArrowRight" => vec2(2, 0)
  "ArrowUp"    => vec2(0, -2)
  "ArrowDown"  => vec2(0, 2)
  else         => none
}

pub fn press_key(event: KeyEvent) {
  if event.alt or event.ctrl or event.meta { return }
  at = @place else (map_size / 2)
  if event.key == " " {
    put_down(:space_bar, at)
  } else {
    step = arrow_step(event.key) else return
    move_to((at + step).max(Vec2.zero()).min(map_size))
  }

  event.prevent_default()
}

pub fn release_key(event: KeyEvent) {
  if event.key == " " { lift(:space_bar) }
}

// A key that's let go elsewhere is never reported.
pub fn lose_focus() {
  lift(:space_bar)
  leave()
}

fn place_of(event: PointerEvent) -> Vec2 {
  view = camera.fit(vec2(F32(event.width), F32(event.height)))
  view.top_left + vec2(F32(event.x), F32(event.y)) * (view.size.y / F32(max(event.height, 1.0)))
}

fn put_down(by: Press, at: Vec2) {
  if @pressing is not none { return }
  (@pressing, @place) = (by, at)
  @trails.push(Trail { tool: @tool, path: [at], is_first: true })
}

fn move_to(at: Vec2) {
  @place = at
  if @pressing is none { return }
  if @trails[@trails.size - 1].path.size == most_points { @trails += next_trail() }
  @trails[@trails.size - 1].path.push(at)
}

fn lift(by: Press) {
  if @pressing == by { @pressing = none }
}

// Ends any use of the tool, though its button or key is still down.
pub fn let_go() { @pressing = none }

pub fn take_trails() -> List<Trail> { replace(edit @trails, next_trail()) }

// While the hand is down, each trail goes on from where the one before it ends.
fn next_trail() -> List<Trail> {
  if @pressing is none { return [] }
  end = @trails.last()?.path.last() else panic("a press starts a trail")
  [Trail { tool: @tool, path: [end] }]
}

pub fn rings() -> List<Ring> {
  if @place is some(center) { [Ring { center, radius: @tool.radius, strength: 0.7 }] } else { [] }
}
