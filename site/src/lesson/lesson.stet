// A lesson is an island and all that has happened to it. A moment of it is a count of its changes.
import ../land/captures { Capture }
import ../land/landscape { Landscape, PackedLandscape }
import ./change { Change, replayed, the_log_only_grows }
import ./naming { Names }

pub const island_count = 1_000_000
pub type Island = Int where 0 <= it < island_count

// A line of the log, and the moment just before the change that made it.
pub data Line { capture: Capture, before: Size }

// The land as it was at one moment, so that going to a later one needn't start from year 0.
data Checkpoint { moment: Size, land: Frozen<PackedLandscape> }

// A checkpoint takes about 300 KB, and this much effort about a second. After each 6,000,000 years
// they're that much farther apart again, so a page that's left running stays small.
const checkpoint_effort = 180
const ticks_per_widening = 12_000

// A few more are kept of the moments just passed, so that it's quick to step back.
const recent_spacing = 25
const most_recent = 4

pub type Lesson {
  pub readonly island: Island,
  pub readonly changes: List<Change> = [],
  pub readonly lines: List<Line> = [],
  pub readonly names: Names = Names(),
  checkpoints: List<Checkpoint>,
  recent: List<Checkpoint> = [],
}
  // Each checkpoint has the land just as it was at its moment, and year 0 has one.
  claim every checkpoint in @checkpoints { checkpoint.is_true_to(@island, @changes) }
  claim every checkpoint in @recent { checkpoint.is_true_to(@island, @changes) }
  claim @checkpoints.any(checkpoint => checkpoint.moment == 0)
  // The log has every line of the lesson, in order, and each knows the change that made it.
  claim replayed(@island, @changes) is some(last) and @lines.size == last.captures.count()
  claim every k, line in @lines {
    line.capture.number == k + 1 and line.is_true_to(@island, @changes)
  }

spec fn Line.is_true_to(self, island: Island, changes: [Change]) -> Bool {
  @before < changes.size
    and replayed(island, changes[..@before]) is some(before)
    and replayed(island, changes[..@before + 1]) is some(after)
    and before.captures.count() < @capture.number
    and after.captures.latest.has(@capture)
}

spec fn Checkpoint.is_true_to(self, island: Island, changes: [Change]) -> Bool {
  @moment <= changes.size and identical(some(@land.original), replayed(island, changes[..@moment]))
}

// Whether this is the land as it was at that moment.
pub spec fn Lesson.had(self, land: Landscape, moment: Size) -> Bool {
  moment <= @changes.size and identical(some(land), replayed(@island, @changes[..moment]))
}

// Checkpoints only save time, so they're left out of this.
pub spec fn Lesson.is_same_as(self, other: Lesson) -> Bool {
  @island == other.island
    and identical(@changes, other.changes)
    and @lines == other.lines
    and identical(@names, other.names)
}

// Takes a lesson's island before anything has happened to it.
pub fn Lesson.new(island: Island, land: Landscape) -> Lesson {
  proved require identical(some(land), replayed(island, [])) and land.captures.count() == 0
  claim result.island == island and result.changes.is_empty() and identical(result.names, Names())

  Lesson { island, checkpoints: [Checkpoint { moment: 0, land: Frozen.of(land.pack()) }] }
}

pub fn Lesson.use_names(edit self, take names: Names) {
  claim identical(self, Lesson { ..old self, names })

  @names = names
}

// The moment after all that was done in the year that this many ticks reach.
pub fn Lesson.end_of_year(self, ticks: Int) -> Size {
  claim result <= @changes.size and (@changes.get(result) else :tick) is :tick
  claim if ticks >= 0 {
    @changes[..result].count(change => change is :tick)
      == min(ticks, @changes.count(change => change is :tick))
  }

  var passed = 0
  for moment, change in @changes {
    if change is :tick {
      if passed >= ticks { return moment }
      passed += 1
    }
  }

  @changes.size
}

// Makes a change at the lesson's end, which is where `land` is.
pub fn Lesson.extend(edit self, change: Change, edit land: Landscape) {
  proved require @had(land, @changes.size)
  claim @island == old @island and identical(@changes, old @changes + [change])
  claim @had(land, @changes.size) and identical(@names, old @names)

  (before, count) = (@changes.size, land.captures.count())
  change.apply(edit land)
  @changes.push(change)
  made = land.captures.count() - count
  @lines += List.filled_by(made, k => Line { capture: land.captures.latest[made - 1 - k], before })
  if @is_due_a_checkpoint(land.ticks) { @checkpoints.push(@checkpoint(@changes.size, land)) }
}

fn Lesson.checkpoint(self, moment: Size, land: Landscape) -> Checkpoint {
  claim result.moment == moment and identical(result.land.original, land)

  Checkpoint { moment, land: Frozen.of(land.pack(like: @checkpoints.first()?.land)) }
}

fn Lesson.is_due_a_checkpoint(self, ticks: Int) -> Bool {
  effort = @changes[(@checkpoints.last()?.moment else 0)..].sum(change => change.effort())
  effort >= checkpoint_effort * (1 + ticks / ticks_per_widening)
}

// Tells the lesson that `land` has just come to this moment.
pub fn Lesson.pass(edit self, moment: Size, land: Landscape) {
  proved require @had(land, moment)
  claim @is_same_as(old self)

  if moment % recent_spacing != 0 or @checkpoint_for(moment).moment == moment { return }
  @recent.push(@checkpoint(moment, land))
  if @recent.size > most_recent { _ = @recent.remove(0) }
}

pub fn Lesson.drop_after(edit self, moment: Size, land: Landscape) {
  proved require @had(land, moment)
  claim @island == old @island and identical(@changes[..], (old @changes)[..moment])
  claim identical(@names, old @names)

  proof the_log_only_grows(@island, @changes, moment, @changes.size)
  prove every line in @lines {
    line.capture.number > land.captures.count() or line.before < moment
  } by {
    if moment <= line.before { the_log_only_grows(@island, @changes, moment, line.before) }
  }

  @checkpoints.retain(checkpoint => checkpoint.moment <= moment)
  @recent.retain(checkpoint => checkpoint.moment <= moment)
  @lines.truncate(land.captures.count())
  @changes.truncate(moment)
}

// The latest one that's no later than the moment.
fn Lesson.checkpoint_for(self, moment: Size) -> Checkpoint {
  claim result.moment <= moment and result.is_true_to(@island, @changes)

  (@checkpoints + @recent)
      .filter(checkpoint => checkpoint.moment <= moment)
      .max_by(checkpoint => checkpoint.moment)
    else panic("year 0 has a checkpoint")
}

// The latest moment, up to this one, whose land is at hand.
pub fn Lesson.start_for(self, moment: Size) -> Size { @checkpoint_for(moment).moment }

pub fn Lesson.land_at_start_for(self, moment: Size) -> Landscape {
  claim @had(result, @start_for(moment))

  @checkpoint_for(moment).land.value.unpack()
}
