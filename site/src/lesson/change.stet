// The things that can happen to an island. Each always does the same to the same land, so a list of
// them is enough to make any moment again.
import ../land/brush { Side, Stroke }
import ../land/landscape { Landscape }

// A stroke has no more points than this, so that no one change takes long.
pub const most_points = 100

// The page makes no other kind. Another could make a tool panic, or hold up the page for hours.
pub type Drawn = Stroke
  where it.path.size <= most_points
    and 0 <= it.seconds <= 1
    and it.path.all(at => at.x.abs() <= 1e9 and at.y.abs() <= 1e9)

// One use of a tool is a run of strokes, and the first of them is marked.
pub type Change = tick | tilt(Side) | stroke(Frozen<Drawn>, is_first: Bool)

pub fn Change.apply(self, edit land: Landscape) {
  claim land.captures.has_all_since(old land.captures)

  match self {
    :tick => land.tick()
    :tilt(side) => land.tilt(side)
    :stroke(stroke, _) => land.touch(stroke.value)
  }
}

// An act is a tilt, or one use of a tool from press to release.
pub fn Change.starts_act(self) -> Bool { self is :tilt(_) | :stroke(_, true) }

// About how many ticks could be worked out in the time that this takes.
pub fn Change.effort(self) -> Int {
  if self is :stroke(stroke, _) { 1 + stroke.value.dabs().size / 64 } else { 1 }
}

// The island after these changes, found the slow way. It's none only if one of them would panic.
pub spec fn replayed(island: Int, changes: [Change]) -> Landscape? {
  last = changes.last() else return untouched(island)
  last.applied_to(try replayed(island, changes[..changes.size - 1]))
}

fn untouched(island: Int) -> Landscape? { Landscape.from_seed(island) }

fn Change.applied_to(self, take land: Landscape) -> Landscape? {
  claim if result is some(after) { after.captures.has_all_since(old land.captures) }

  var after = land
  @apply(edit after)
  after
}

pub proof fn the_log_only_grows(island: Int, changes: [Change], earlier: Size, later: Size) {
  decreases later
  require earlier <= later <= changes.size
  claim if replayed(island, changes[..later]) is some(now) {
    replayed(island, changes[..earlier]) is some(then)
      and then.captures.count() <= now.captures.count()
  }

  if earlier < later { the_log_only_grows(island, changes, earlier, later - 1) }
}
