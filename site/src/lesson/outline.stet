// What the page's controls show of a lesson. Unlike the land, it's known as soon as a moment is
// asked for.
import ./classroom { Classroom }

pub data Outline { island: Int = 0, ticks: Int = 0, can_undo: Bool = false, can_redo: Bool = false }

pub fn Outline.new(room: Classroom) -> Outline {
  (lesson, shown) = (room.player.lesson, room.player.shown)
  Outline {
    island: lesson.island,
    ticks: lesson.changes[..shown].count(change => change is :tick),
    can_undo: room.can_undo(),
    can_redo: room.can_redo(),
  }
}
