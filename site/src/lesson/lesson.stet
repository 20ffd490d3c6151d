// A lesson is an island and all that has happened to it. A moment of it is a count of its changes.
import ../land/captures { Capture }
import ../land/landscape { Landscape, PackedLandscape }
import ./change { Change }

pub const island_count = 1_000_000
pub type Island = Int where 0 <= it < island_count

// A line of the log, and the moment just before the change that made it.
pub data Line { capture: Capture, before: Size }

// The land as it was at one moment, so that going to a later one needn't start from year 0.
data Checkpoint { moment: Size, land: Frozen<PackedLandscape> }

// A checkpoint takes about 400 KB, and this much effort about a second. Each time that a lesson has
// gained 250 of them, the rest come half as often, so a page that's left running stays small.
const checkpoint_effort = 160
const checkpoints_before_doubling = 250

// A few more are kept of the moments just passed, so that it's quick to step back.
const recent_spacing = 25
const most_recent = 6

pub type Lesson {
  pub readonly island: Island,
  pub readonly changes: List<Change> = [],
  pub readonly lines: List<Line> = [],
  checkpoints: List<Checkpoint>,
  recent: List<Checkpoint> = [],
}

// Takes a lesson's island before anything has happened to it.
pub fn Lesson.new(island: Island, land: Landscape) -> Lesson {
  Lesson { island, checkpoints: [Checkpoint { moment: 0, land: Frozen.of(land.pack()) }] }
}

// The moment after all that was done in the year that this many ticks reach.
pub fn Lesson.end_of_year(self, ticks: Int) -> Size {
  var passed = 0
  for moment, change in @changes {
    if change is :tick {
      if passed >= ticks { return moment }
      passed += 1
    }
  }

  @changes.size
}

// Makes a change at the lesson's end, which is where `land` is.
pub fn Lesson.extend(edit self, change: Change, edit land: Landscape) {
  (before, count) = (@changes.size, land.captures.count())
  change.apply(edit land)
  @changes.push(change)
  for capture in reverse land.captures.latest {
    if capture.number > count { @lines.push(Line { capture, before }) }
  }

  if @is_due_a_checkpoint() {
    @checkpoints.push(Checkpoint { moment: @changes.size, land: Frozen.of(land.pack()) })
  }
}

fn Lesson.is_due_a_checkpoint(self) -> Bool {
  effort = @changes[(@checkpoints.last()?.moment else 0)..].sum(change => change.effort())
  effort >= checkpoint_effort << (@checkpoints.size / checkpoints_before_doubling)
}

// Tells the lesson that `land` has just come to this moment.
pub fn Lesson.pass(edit self, moment: Size, land: Landscape) {
  if moment % recent_spacing != 0 or @checkpoint_for(moment).moment == moment { return }
  @recent.push(Checkpoint { moment, land: Frozen.of(land.pack()) })
  if @recent.size > most_recent { _ = @recent.remove(0) }
}

pub fn Lesson.drop_after(edit self, moment: Size) {
  @checkpoints.retain(checkpoint => checkpoint.moment <= moment)
  @recent.retain(checkpoint => checkpoint.moment <= moment)
  @lines.retain(line => line.before < moment)
  @changes.truncate(moment)
}

// The latest one that's no later than the moment.
fn Lesson.checkpoint_for(self, moment: Size) -> Checkpoint {
  (@checkpoints + @recent)
      .filter(checkpoint => checkpoint.moment <= moment)
      .max_by(checkpoint => checkpoint.moment)
    else panic("year 0 has a checkpoint")
}

// The latest moment, up to this one, whose land is at hand.
pub fn Lesson.start_for(self, moment: Size) -> Size { @checkpoint_for(moment).moment }

pub fn Lesson.land_at_start_for(self, moment: Size) -> Landscape {
  @checkpoint_for(moment).land.value.unpack()
}
