// Shows one moment of a lesson at a time, and adds to the lesson as it's played or acted on.
import ../land/landscape { Landscape }
import ./change { Change }
import ./lesson { Island, Lesson }

// Going to a moment takes a while, so `land` is that of the moment `reached`, until it has caught
// up with the one to be `shown`.
pub type Player {
  pub readonly lesson: Lesson,
  pub readonly shown: Size = 0,
  pub readonly reached: Size = 0,
  pub readonly land: Landscape,
}

pub fn Player.new(island: Island) -> Player {
  land = Landscape.from_seed(island)
  Player { lesson: Lesson(island, land), land }
}

pub fn Player.resume(take lesson: Lesson, shown: Size) -> Player {
  require shown <= lesson.changes.size

  Player { shown, reached: lesson.start_for(shown), land: lesson.land_at_start_for(shown), lesson }
}

pub fn Player.go_to(edit self, moment: Size) {
  require moment <= @lesson.changes.size

  start = @lesson.start_for(moment)
  if not (start <= @reached <= moment) {
    (@reached, @land) = (start, @lesson.land_at_start_for(moment))
  }

  @shown = moment
}

pub fn Player.has_caught_up(self) -> Bool { @reached == @shown }

// Works toward the moment to be shown, and stops once it has spent this much effort.
pub fn Player.catch_up(edit self, effort: Int) {
  var spent = 0
  while @reached < @shown and spent < effort {
    change = copy @lesson.changes[@reached]
    change.apply(edit @land)
    @reached += 1
    @lesson.pass(@reached, @land)
    spent += change.effort()
  }
}

fn Player.arrive(edit self) {
  while not @has_caught_up() { @catch_up(1) }
}

// Makes a new change at the moment shown, and drops everything after that moment.
pub fn Player.record(edit self, change: Change) {
  @arrive()
  if @shown < @lesson.changes.size { @lesson.drop_after(@shown) }
  @lesson.extend(change, edit @land)
  (@shown, @reached) = (@shown + 1, @shown + 1)
  @lesson.pass(@reached, @land)
}

// Lets this many ticks pass. In the past it repeats what happened, and acts take no time. But a
// year may have thousands of strokes, so it stops early once they have taken this much effort.
pub fn Player.play(edit self, ticks: Int, effort: Int) {
  var ticks_left = ticks, effort_left = effort
  loop {
    next = @lesson.changes.get(@shown) else Change.tick
    if (if next is :tick { ticks_left } else { effort_left }) <= 0 { return }
    if next is :tick { ticks_left -= 1 } else { effort_left -= next.effort() }
    @step()
  }
}

fn Player.step(edit self) {
  if @shown == @lesson.changes.size { return @record(:tick) }
  @shown += 1
  @arrive()
}
