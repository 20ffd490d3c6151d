// The teacher's hand: which tool it holds, and where it has been.
import shading { Vec2, vec2 }
import ./land/brush { Stroke, Tool }
import ./map/camera
import ./map/strokes { Ring }

pub var tool = Tool.raise
pub var place: Vec2? = none

// The pointer that's held down, and where it has been dragged since the land last felt it.
var pressing: Int? = none
var trail: List<Vec2> = []

pub fn pick(chosen: Tool) { @tool = chosen }

pub fn press(event: PointerEvent) {
  if event.button != 0 or @pressing is not none { return }
  (@pressing, @trail) = (event.id, [])
  move(event)
}

pub fn move(event: PointerEvent) {
  if @pressing is some(id) and id != event.id { return }
  view = camera.fit(vec2(F32(event.width), F32(event.height)))
  at = view.top_left
    + vec2(F32(event.x), F32(event.y)) * (view.size.y / F32(max(event.height, 1.0)))
  @place = at
  if @pressing is not none { @trail.push(at) }
}

pub fn release(event: PointerEvent) {
  if @pressing == event.id { @pressing = none }
}

pub fn leave() { @place = none }

// What the hand has done in the last `seconds`. The next stroke goes on from where this one ends.
pub fn take_stroke(seconds: F32) -> Stroke? {
  last = try @trail.last()
  path = replace(edit @trail, if @pressing is not none { [last] } else { [] })
  Stroke { tool: @tool, path, seconds }
}

pub fn rings() -> List<Ring> {
  if @place is some(center) { [Ring { center, radius: @tool.radius, strength: 0.7 }] } else { [] }
}
