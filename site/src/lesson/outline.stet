// What the page's controls show of a lesson. Unlike the land, it's known as soon as a moment is
// asked for.
import ./classroom { Classroom }
import ./naming { Names }

// `ticks` is the year of the moment `shown`, `last_ticks` is the latest reached, and `acts` has
// each year in which an act began. All of those count in ticks. `chosen` is a line's number.
pub data Outline {
  island: Int = 0,
  shown: Int = 0,
  ticks: Int = 0,
  last_ticks: Int = 0,
  acts: List<Int> = [],
  chosen: Int? = none,
  is_after: Bool = false,
  has_dug: Bool = false,
  can_undo: Bool = false,
  can_redo: Bool = false,
  names: Names = Names(),
}

pub fn Outline.new(room: Classroom) -> Outline {
  (lesson, shown) = (room.player.lesson, room.player.shown)
  var last_ticks = 0, acts = List<Int>()
  for change in lesson.changes {
    if change is :tick { last_ticks += 1 }
    if change.starts_act() and acts.last() != last_ticks { acts.push(last_ticks) }
  }

  Outline {
    island: lesson.island,
    shown,
    ticks: last_ticks - lesson.changes[shown..].count(change => change is :tick),
    last_ticks,
    acts,
    chosen: room.chosen?.capture.number,
    is_after: room.is_after(),
    has_dug: lesson.changes[..shown].any(
      change => change is :stroke(stroke, _) and stroke.tool == :dig
    ),
    can_undo: room.can_undo(),
    can_redo: room.can_redo(),
    names: lesson.names,
  }
}
