// The teacher's hand: which tool it holds, and where it has been.
import shading { Vec2, vec2 }
import ./land/brush { Tool }
import ./map/camera
import ./map/strokes { Ring }

pub var tool = Tool.raise
pub var place: Vec2? = none

// Where one tool was dragged.
pub data Trail { tool: Tool, path: List<Vec2> }

// The pointer that's held down, and what has been drawn since the trails were last taken. While
// it's down, it's drawing the last of them.
var pressing: Int? = none
var trails: List<Trail> = []

pub fn pick(chosen: Tool) {
  @tool = chosen
  @trails += next_trail()
}

pub fn press(event: PointerEvent) {
  if event.button != 0 or @pressing is not none { return }
  @pressing = event.id
  @trails.push(Trail { tool: @tool, path: [] })
  move(event)
}

pub fn move(event: PointerEvent) {
  if @pressing is some(id) and id != event.id { return }
  view = camera.fit(vec2(F32(event.width), F32(event.height)))
  at = view.top_left
    + vec2(F32(event.x), F32(event.y)) * (view.size.y / F32(max(event.height, 1.0)))
  @place = at
  if @pressing is not none { @trails[@trails.size - 1].path.push(at) }
}

pub fn release(event: PointerEvent) {
  if @pressing == event.id { @pressing = none }
}

pub fn leave() { @place = none }

pub fn take_trails() -> List<Trail> { replace(edit @trails, next_trail()) }

// While the hand is down, each trail goes on from where the one before it ends.
fn next_trail() -> List<Trail> {
  if @pressing is none { return [] }
  end = @trails.last()?.path.last() else panic("a press starts a trail")
  [Trail { tool: @tool, path: [end] }]
}

pub fn rings() -> List<Ring> {
  if @place is some(center) { [Ring { center, radius: @tool.radius, strength: 0.7 }] } else { [] }
}
