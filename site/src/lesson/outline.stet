// What the page's controls show of a lesson. Unlike the land, it's known as soon as a moment is
// asked for.
import ./classroom { Classroom }

pub data Outline { can_undo: Bool = false, can_redo: Bool = false }

pub fn Outline.new(room: Classroom) -> Outline {
  Outline { can_undo: room.can_undo(), can_redo: room.can_redo() }
}
