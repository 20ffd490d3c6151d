// Shows one moment of a lesson at a time, and adds to the lesson as it's played or acted on.
import ../land/landscape { Landscape }
import ./change { Change }
import ./lesson { Island, Lesson }
import ./naming { Names }

// Going to a moment takes a while, so `land` is that of the moment `reached`, until it has caught
// up with the one to be `shown`.
pub type Player {
  pub readonly lesson: Lesson,
  pub readonly shown: Size = 0,
  pub readonly reached: Size = 0,
  pub readonly land: Landscape,
}
  // However a moment is reached, the island is exactly as it was then.
  claim @lesson.had(@land, @reached) and @reached <= @shown <= @lesson.changes.size

pub fn Player.new(island: Island) -> Player {
  claim result.lesson.island == island and result.lesson.changes.is_empty()
  claim identical(result.lesson.names, Names())

  land = Landscape.from_seed(island)
  Player { lesson: Lesson(island, land), land }
}

pub fn Player.resume(take lesson: Lesson, shown: Size) -> Player {
  require shown <= lesson.changes.size
  claim identical(result.lesson, lesson) and result.shown == shown

  Player { shown, reached: lesson.start_for(shown), land: lesson.land_at_start_for(shown), lesson }
}

pub fn Player.go_to(edit self, moment: Size) {
  require moment <= @lesson.changes.size
  claim identical(@lesson, old @lesson) and @shown == moment

  start = @lesson.start_for(moment)
  if not (start <= @reached <= moment) {
    (@reached, @land) = (start, @lesson.land_at_start_for(moment))
  }

  @shown = moment
}

pub fn Player.use_names(edit self, take names: Names) {
  claim identical(@lesson.names, names) and @differs_only_in_names(old self)

  @lesson.use_names(names)
}

// The land of every moment comes from the island and the changes alone, so it's all the same too.
pub spec fn Player.differs_only_in_names(self, other: Player) -> Bool {
  @lesson.island == other.lesson.island
    and identical(@lesson.changes, other.lesson.changes)
    and identical(@lesson.lines, other.lesson.lines)
    and (@shown, @reached) == (other.shown, other.reached)
    and identical(@land, other.land)
}

pub fn Player.has_caught_up(self) -> Bool { @reached == @shown }

// Works toward the moment to be shown, and stops once it has spent this much effort.
pub fn Player.catch_up(edit self, effort: Int) {
  claim @lesson.is_same_as(old @lesson) and @shown == old @shown
  claim effort <= 0 or @has_caught_up() or @reached > old @reached

  var spent = 0
  while @reached < @shown and spent < effort {
    change = copy @lesson.changes[@reached]
    change.apply(edit @land)
    @reached += 1
    @lesson.pass(@reached, @land)
    spent += change.effort()
  }
}

fn Player.arrive(edit self) {
  claim @lesson.is_same_as(old @lesson) and @shown == old @shown and @has_caught_up()

  while not @has_caught_up() { @catch_up(1) }
}

// Makes a new change at the moment shown, and drops everything after that moment.
pub fn Player.record(edit self, change: Change) {
  claim @lesson.island == old @lesson.island and @shown == @lesson.changes.size and @has_caught_up()
  claim identical(@lesson.changes[..], (old @lesson.changes)[..old @shown] + [change])
  claim identical(@lesson.names, old @lesson.names)

  @arrive()
  if @shown < @lesson.changes.size { @lesson.drop_after(@shown, @land) }
  @lesson.extend(change, edit @land)
  (@shown, @reached) = (@shown + 1, @shown + 1)
  @lesson.pass(@reached, @land)
}

// Lets this many ticks pass. In the past it repeats what happened, and acts take no time. But a
// year may have thousands of strokes, so it stops early once they have taken this much effort.
pub fn Player.play(edit self, ticks: Int, effort: Int) {
  claim @has_played_on_from(old self)

  var ticks_left = ticks, effort_left = effort
  loop {
    next = @lesson.changes.get(@shown) else Change.tick
    if (if next is :tick { ticks_left } else { effort_left }) <= 0 { return }
    if next is :tick { ticks_left -= 1 } else { effort_left -= next.effort() }
    @step()
  }
}

// Within the lesson, nothing has changed. Past its end, nothing but time has been added.
pub spec fn Player.has_played_on_from(self, before: Player) -> Bool {
  (was, now) = (before.lesson, @lesson)
  @shown >= before.shown
    and now.island == was.island
    and identical(now.names, was.names)
    and now.changes.size == max(was.changes.size, @shown)
    and (@shown > was.changes.size or now.is_same_as(was))
    and every moment, change in now.changes {
      identical(change, was.changes.get(moment) else :tick)
    }
}

fn Player.step(edit self) {
  claim @has_played_on_from(old self) and @shown == old @shown + 1

  if @shown == @lesson.changes.size { return @record(:tick) }
  @shown += 1
  @arrive()
}
