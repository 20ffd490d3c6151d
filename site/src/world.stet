// The page's handle on the lesson. Everything behind these functions runs as Wasm, where a tick is
// several times faster than in JavaScript.
import ./land/brush { Side }
import ./land/grid { Cell }
import ./lesson/change { Drawn }
import ./lesson/classroom { Classroom }
import ./lesson/lesson { Island, Line }
import ./lesson/naming { Names }
import ./lesson/outline { Outline }
import ./lesson/player { Player }
import ./lesson/script { Rehearsal, Script }
import ./map/snapshot { Snapshot }
import ./panel/journey { Journey }
import ./panel/report { Report }

// A call that has more to do stops after about this many ticks' work, so that the page stays live.
const effort_per_call = 25

pub unique type World { room: Classroom, given_lines: List<Line> = [] }

export fn World.new(island: Island) -> World { World { room: Classroom(Player(island)) } }

// Returns whether that changed the land.
export fn World.play(edit self, ticks: Int) -> Bool {
  shown = @room.player.shown
  @room.play(ticks, effort_per_call)
  @room.player.shown != shown
}

// How many ticks, strokes and tilts the lesson has.
export fn World.length(self) -> Int { @room.player.lesson.changes.size }

// Returns whether the land is now that of the moment to be shown.
export fn World.catch_up(edit self) -> Bool {
  @room.catch_up(effort_per_call)
  @room.player.has_caught_up()
}

export fn World.go_to_year(edit self, ticks: Int) { @room.go_to_year(ticks) }

export fn World.choose(edit self, number: Int) { @room.choose(number) }

// Goes to the side that's asked for, or else to the other one. Returns false if no line is chosen.
export fn World.flip(edit self, to_after: Bool?) -> Bool {
  @room.flip(to_after else (not @room.is_after()))
}

export fn World.touch(edit self, stroke: Drawn, is_first: Bool) { @room.touch(stroke, is_first) }

export fn World.tilt(edit self) -> Side { @room.tilt() }

export fn World.rename(edit self, names: Names) -> Bool { @room.rename(names) }

export fn World.start(edit self, island: Island) { @room.switch_to(Player(island)) }

export fn World.undo(edit self) -> Bool { @room.undo() }

export fn World.redo(edit self) -> Bool { @room.redo() }

export fn World.outline(self) -> Outline { Outline(@room) }

// The log may be long, and seldom changes. So this is none if it's the same as the last time.
export fn World.changed_lines(edit self) -> List<Line>? {
  if @given_lines == @room.player.lesson.lines { return none }
  @given_lines = @room.player.lesson.lines
  @given_lines
}

export fn World.snapshot(self) -> Snapshot { Snapshot(@room.player.land) }

export fn World.report(self) -> Report {
  Report(@room.player.land, @room.chosen?.capture, @room.player.lesson.names)
}

export fn World.journey_from(self, cell: Cell) -> Journey? { journey.from(@room.player.land, cell) }

export fn World.to_file(self) -> List<u8> { Script(@room.player).to_file() }

// Whether two files differ at most in the moment that they open at.
export fn are_one_lesson(file: [u8], other: [u8]) -> Bool {
  (some(a), some(b)) = (Script.from_file(file), Script.from_file(other)) else return false
  Script { ..a, shown: 0 } == Script { ..b, shown: 0 }
}

// A file's lesson is played through apart from the world, which only takes it up once it's whole.
pub unique type Opening { rehearsal: Rehearsal }

export fn Opening.of(file: [u8]) -> Opening? {
  Opening { rehearsal: Rehearsal(try Script.from_file(file)) }
}

// Returns how far it has got, from 0 to 1, or none once it's done.
export fn Opening.go_on(edit self) -> F64? {
  @rehearsal.go_on(effort_per_call)
  if @rehearsal.is_done() { none } else { @rehearsal.progress() }
}

// This leaves nothing to undo.
export fn World.resume(take opening: Opening) -> World {
  Opening { rehearsal } = take opening
  World { room: Classroom(rehearsal.finish()) }
}

export fn World.take_up(edit self, take opening: Opening) {
  Opening { rehearsal } = take opening
  @room.switch_to(rehearsal.finish())
}
