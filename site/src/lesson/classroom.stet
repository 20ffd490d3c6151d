// All that a teacher can do with a lesson: act, look back, undo and redo.
import ../land/brush { Side }
import ./change { Change, Drawn }
import ./lesson { Lesson, Line }
import ./player { Player }

const most_undos = 20

// A whole lesson, and where the class was in it.
data Bookmark { lesson: Lesson, shown: Size, chosen: Line? }

// An Undo, as what it went back to and what it left. Both are kept, so that a later Undo goes back
// to just the same, whatever was played or looked at before the Redo.
data Undone { restored: Bookmark, left: Bookmark }

// While a line is `chosen`, the moment shown is just before or just after the change that made it.
pub type Classroom {
  pub readonly player: Player,
  pub readonly chosen: Line? = none,
  is_using_tool: Bool = false,
  undos: List<Bookmark> = [],
  redos: List<Undone> = [],
}

pub fn Classroom.new(take player: Player) -> Classroom { Classroom { player } }

pub fn Classroom.play(edit self, ticks: Int, effort: Int) {
  shown = @player.shown
  @player.play(ticks, effort)
  if @player.shown != shown { @chosen = none }
}

pub fn Classroom.catch_up(edit self, effort: Int) { @player.catch_up(effort) }

pub fn Classroom.go_to_year(edit self, ticks: Int) {
  @look(@player.lesson.end_of_year(ticks), none)
}

// Goes to just before the change that made a line, if the lesson still has that line.
pub fn Classroom.choose(edit self, number: Int) {
  line = copy @player.lesson.lines.first_where(line => line.capture.number == number) else return
  @look(line.before, line)
}

pub fn Classroom.is_after(self) -> Bool { @chosen is some(line) and @player.shown > line.before }

// Returns false if no line is chosen.
pub fn Classroom.flip(edit self, to_after: Bool) -> ignorable Bool {
  line = copy @chosen else return false
  @look(if to_after { line.before + 1 } else { line.before }, line)
  true
}

fn Classroom.look(edit self, moment: Size, take chosen: Line?) {
  @player.go_to(moment)
  (@chosen, @is_using_tool) = (chosen, false)
}

// Returns the side that rises most.
pub fn Classroom.tilt(edit self) -> Side {
  earlier = @player.lesson.changes[..@player.shown].count(change => change is :tilt(_))
  side = Side.all[earlier % Side.all.size]
  @act(:tilt(side))
  side
}

// A stroke starts an act if it's the first since the press. So it does if the class has gone
// somewhere else meanwhile, since it then has a future of its own to drop.
pub fn Classroom.touch(edit self, take stroke: Drawn, is_first: Bool) {
  @act(:stroke(Frozen.of(stroke), is_first: is_first or not @is_using_tool))
  @is_using_tool = true
}

fn Classroom.act(edit self, change: Change) {
  if change.starts_act() { @add_undo() }
  @player.record(change)
  @chosen = none
}

// Takes up a new island, or an opened file.
pub fn Classroom.switch_to(edit self, take player: Player) {
  @add_undo()
  (@player, @chosen, @is_using_tool) = (player, none, false)
}

fn Classroom.bookmark(self) -> Bookmark {
  Bookmark { lesson: @player.lesson, shown: @player.shown, chosen: @chosen }
}

fn Classroom.add_undo(edit self) {
  if @undos.size >= most_undos { _ = @undos.remove(0) }
  @undos.push(@bookmark())
  @redos.clear()
}

pub fn Classroom.can_undo(self) -> Bool { not @undos.is_empty() }

pub fn Classroom.can_redo(self) -> Bool { not @redos.is_empty() }

// This and `redo` return whether there was a step to take.
pub fn Classroom.undo(edit self) -> Bool {
  restored = @undos.pop() else return false
  @redos.push(Undone { restored, left: @bookmark() })
  @return_to(restored)
  true
}

pub fn Classroom.redo(edit self) -> Bool {
  Undone { restored, left } = @redos.pop() else return false
  @undos.push(restored)
  @return_to(left)
  true
}

fn Classroom.return_to(edit self, take bookmark: Bookmark) {
  Bookmark { lesson, shown, chosen } = take bookmark
  (@player, @chosen, @is_using_tool) = (Player.resume(lesson, shown), chosen, false)
}
