// All that a teacher can do with a lesson: act, rename, look back, undo and redo.
import ../land/brush { Side }
import ./change { Change, Drawn }
import ./lesson { Lesson, Line }
import ./naming { Names }
import ./player { Player }

const most_undos = 20

// A whole lesson, and where the class was in it.
type Bookmark { lesson: Lesson, shown: Size, chosen: Line? }
  claim @shown <= @lesson.changes.size

// An Undo, as what it went back to and what it left. Both are kept, so that a later Undo goes back
// to just the same, whatever was played or looked at before the Redo.
data Undone { restored: Bookmark, left: Bookmark }

// While a line is `chosen`, the moment shown is just before or just after the change that made it.
pub type Classroom {
  pub readonly player: Player,
  pub readonly chosen: Line? = none,
  is_using_tool: Bool = false,
  undos: List<Bookmark> = [],
  redos: List<Undone> = [],
}
  claim @undos.size + @redos.size <= 20
  // A stroke that goes on with an act has no future to drop, so only an act's start can drop one.
  claim if @is_using_tool { @player.shown == @player.lesson.changes.size }

// The lesson is as it was, and so is all that can be undone or redone.
spec fn Classroom.has_only_looked(self, before: Classroom) -> Bool {
  @player.lesson.is_same_as(before.player.lesson) and @has_steps_of(before)
}

spec fn Classroom.has_steps_of(self, before: Classroom) -> Bool {
  identical(@undos, before.undos) and identical(@redos, before.redos)
}

// The next Undo goes back to all that was there before, and the 19 after it are as they were.
spec fn Classroom.can_undo_to(self, before: Classroom) -> Bool {
  kept = before.undos[max(before.undos.size - 19, 0)..]
  identical(@undos[..], kept + [before.bookmark()]) and @redos.is_empty()
}

pub fn Classroom.new(take player: Player) -> Classroom { Classroom { player } }

pub fn Classroom.play(edit self, ticks: Int, effort: Int) {
  claim @player.has_played_on_from(old @player) and @has_steps_of(old self)

  shown = @player.shown
  @player.play(ticks, effort)
  if @player.shown != shown { @chosen = none }
}

pub fn Classroom.catch_up(edit self, effort: Int) {
  claim @has_only_looked(old self) and @player.shown == old @player.shown

  @player.catch_up(effort)
}

pub fn Classroom.go_to_year(edit self, ticks: Int) {
  claim @has_only_looked(old self) and @player.shown == @player.lesson.end_of_year(ticks)

  @look(@player.lesson.end_of_year(ticks), none)
}

// Goes to just before the change that made a line, if the lesson still has that line.
pub fn Classroom.choose(edit self, number: Int) {
  claim @has_only_looked(old self)
  claim if @player.lesson.lines.get(number - 1) is some(line) {
    @chosen == line and @player.shown == line.before
  }

  line = copy @player.lesson.lines.first_where(line => line.capture.number == number) else return
  @look(line.before, line)
}

pub fn Classroom.is_after(self) -> Bool { @chosen is some(line) and @player.shown > line.before }

// Returns false if no line is chosen.
pub fn Classroom.flip(edit self, to_after: Bool) -> ignorable Bool {
  claim @has_only_looked(old self) and @chosen == old @chosen
  claim if @chosen is some(line) { @player.shown == line.before + Int(to_after) }

  line = copy @chosen else return false
  @look(if to_after { line.before + 1 } else { line.before }, line)
  true
}

fn Classroom.look(edit self, moment: Size, take chosen: Line?) {
  @player.go_to(moment)
  (@chosen, @is_using_tool) = (chosen, false)
}

// Returns the side that rises most.
pub fn Classroom.tilt(edit self) -> Side {
  spec past = (old @player.lesson.changes)[..old @player.shown]
  claim @can_undo_to(old self)
    and identical(@player.lesson.changes[..], past + [Change.tilt(result)])
  claim result == [Side.north, :east, :south, :west][past.count(change => change is :tilt(_)) % 4]
  claim identical(@player.lesson.names, old @player.lesson.names)

  earlier = @player.lesson.changes[..@player.shown].count(change => change is :tilt(_))
  side = Side.all[earlier % Side.all.size]
  @act(:tilt(side))
  side
}

// A stroke starts an act if it's the first since the press. So it does if the class has gone
// somewhere else meanwhile, since it then has a future of its own to drop.
pub fn Classroom.touch(edit self, take stroke: Drawn, is_first: Bool) {
  claim if is_first or not old @is_using_tool {
    @can_undo_to(old self)
  } else {
    @has_steps_of(old self)
  }

  claim identical(@player.lesson.names, old @player.lesson.names)
  claim @player.lesson.changes.size == old @player.shown + 1
  claim identical(
    @player.lesson.changes[..old @player.shown],
    (old @player.lesson.changes)[..old @player.shown],
  )

  @act(:stroke(Frozen.of(stroke), is_first: is_first or not @is_using_tool))
  @is_using_tool = true
}

fn Classroom.act(edit self, change: Change) {
  if change.starts_act() { @add_undo() }
  @player.record(change)
  @chosen = none
}

// Returns false if these are the names that the rivers have already, which is no step.
pub fn Classroom.rename(edit self, take names: Names) -> Bool {
  claim result == (names != old @player.lesson.names) and (result or identical(self, old self))
  claim if result {
    @can_undo_to(old self) and identical(@player.lesson.names, names)
  }

  // A rename changes only words.
  claim @player.differs_only_in_names(old @player) and identical(@chosen, old @chosen)

  if names == @player.lesson.names { return false }
  @add_undo()
  @player.use_names(names)
  @is_using_tool = false
  true
}

// Takes up a new island, or an opened file.
pub fn Classroom.switch_to(edit self, take player: Player) {
  claim @can_undo_to(old self) and identical(@player, player)

  @add_undo()
  (@player, @chosen, @is_using_tool) = (player, none, false)
}

fn Classroom.bookmark(self) -> Bookmark {
  Bookmark { lesson: @player.lesson, shown: @player.shown, chosen: @chosen }
}

fn Classroom.add_undo(edit self) {
  if @undos.size >= most_undos { _ = @undos.remove(0) }
  @undos.push(@bookmark())
  @redos.clear()
}

pub fn Classroom.can_undo(self) -> Bool { not @undos.is_empty() }

pub fn Classroom.can_redo(self) -> Bool { not @redos.is_empty() }

// This and `redo` return whether there was a step to take.
pub fn Classroom.undo(edit self) -> Bool {
  claim result == old @can_undo() and (result or identical(self, old self))
  claim if result {
    identical(@undos + [@bookmark()], old @undos)
      and identical(@redos, old @redos + [Undone { restored: @bookmark(), left: old @bookmark() }])
  }

  restored = @undos.pop() else return false
  @redos.push(Undone { restored, left: @bookmark() })
  @return_to(restored)
  true
}

pub fn Classroom.redo(edit self) -> Bool {
  claim result == old @can_redo() and (result or identical(self, old self))
  claim if (old @redos).last() is some(undone) {
    identical(@bookmark(), undone.left)
      and identical(@undos, old @undos + [undone.restored])
      and identical(@redos + [undone], old @redos)
  }

  Undone { restored, left } = @redos.pop() else return false
  @undos.push(restored)
  @return_to(left)
  true
}

fn Classroom.return_to(edit self, take bookmark: Bookmark) {
  Bookmark { lesson, shown, chosen } = take bookmark
  (@player, @chosen, @is_using_tool) = (Player.resume(lesson, shown), chosen, false)
}
