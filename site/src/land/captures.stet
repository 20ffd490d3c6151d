// Notices when one river steals another's headwaters, and keeps the record of it.
import ./drainage { Drainage }
import ./grid { Cell, cell_count, center }
import ./rivers { RiverId, Rivers, is_upland, naming_area }
import ./valleys { Valleys }

// The `elbow` is where the stolen water now turns aside, and `area` is how many cells were stolen.
pub data Capture {
  key number: Int,
  tick: Int,
  elbow: Cell,
  thief: RiverId,
  victim: RiverId,
  area: Int,
}

// A capture, before it's known whether it gets a line in the log.
data Theft { elbow: Cell, thief: RiverId, victim: RiverId, area: Int }

const most_remembered = 30

// Two rivers may tug at one stream for a while, and that counts as a single capture.
const tug_ticks = 150
const tug_distance: F32 = 8

// `owners` has the river whose valley each cell was last in. While a cell is in a hollow, that's
// remembered for as long as the river lasts, so a dammed river that spills into its neighbor counts
// as captured. The latest capture comes first.
pub type Captures { pub readonly latest: List<Capture> = [], owners: Valleys }

pub fn Captures.new(drainage: Drainage, rivers: Rivers) -> Captures {
  Captures { owners: rivers.owners(drainage) }
}

pub fn Captures.count(self) -> Int { @latest.first()?.number else 0 }

// Logs the thefts that one change of the ground has brought. Returns the cells above the flats at
// which a stream has left its course for another river or basin, whether or not that has a line.
pub fn Captures.follow(
  edit self,
  before: Drainage,
  after: Drainage,
  rivers: Rivers,
  tick: Int,
) -> List<Cell> {
  turns = after.order.filter(
    cell => after.next[cell] != before.next[cell]
      and after.areas[cell] >= naming_area
      and is_upland(after, cell)
  )
  found = turns.flat_map(turn => @thefts_at(turn, before, after, rivers.valleys))
  thefts = one_per_stream(found.sorted_by(theft => @rank(theft, before)), after)
  for theft in thefts { @log(theft, tick) }

  for cell, owner in rivers.valleys {
    is_remembered =
      owner is none and after.is_in_hollow(cell) and not rivers.gone.any(id => @owners[cell] == id)
    if not is_remembered { @owners[cell] = owner }
  }

  turns.filter(
    turn => thefts.any(theft => theft.elbow == turn)
      or (before.areas[turn] >= naming_area and has_left_its_basin(before, after, turn))
  )
}

// A stream that only cuts a corner rejoins its old course, and so hasn't left.
fn has_left_its_basin(before: Drainage, after: Drainage, cell: Cell) -> Bool {
  if before.is_in_hollow(cell) { return not after.is_in_hollow(cell) }
  before.path_from(cell)
    .any(below => is_upland(after, below) and after.end[below] != after.end[cell])
}

// What each named river has lost through a turn in a stream.
fn Captures.thefts_at(
  self,
  elbow: Cell,
  before: Drainage,
  after: Drainage,
  owners: Valleys,
) -> List<Theft> {
  thief = owners[elbow] else return []
  if not @crosses_divide(elbow, before, after, owners) { return [] }

  var losses = Map<RiverId, Int>()
  for cell in after.valley_above(elbow) {
    if owners[cell] == thief and @owners[cell] is some(victim) and victim != thief {
      losses.get_or_insert(victim, 0) += 1
    }
  }

  losses
    .map((victim, area) => Theft { elbow, thief, victim, area })
    .filter(theft => theft.area >= naming_area)
}

// Whether a turn leads from one valley into another, and doesn't just cut a corner. Before its old
// and new ways meet, the old one then has land that isn't the thief's, or the new one had some that
// was.
fn Captures.crosses_divide(
  self,
  turn: Cell,
  before: Drainage,
  after: Drainage,
  owners: Valleys,
) -> Bool {
  if before.is_in_hollow(turn) { return after.end[turn] != before.end[turn] }
  (old_way, new_way) = (before.path_from(before.next[turn]), after.path_from(after.next[turn]))
  thief = owners[turn]
  until_meeting(old_way, new_way).any(cell => owners[cell] != thief)
    or (@owners[turn] != thief
      and until_meeting(new_way, old_way).any(cell => @owners[cell] == thief))
}

fn until_meeting(way: [Cell], other: [Cell]) -> [Cell] {
  way[..(way.find_where(cell => other.has(cell)) else way.size)]
}

// The best place for a pin comes first: where a stream of the victim's own turns aside.
fn Captures.rank(self, theft: Theft, before: Drainage) -> (Bool, Bool, Int) {
  // The elbow itself may always have been the thief's, if it's at the far end of a lake.
  was_victims = @owners[theft.elbow] == theft.victim or before.is_in_hollow(theft.elbow)
  was_stream = before.areas[theft.elbow] >= naming_area
  (not was_victims, not was_stream, -theft.area)
}

// A stolen stream may turn in several places at once. The first one listed stands for them all.
fn one_per_stream(found: [Theft], drainage: Drainage) -> List<Theft> {
  var thefts = List<Theft>()
  for theft in found {
    is_repeat = thefts.any(other => {
      other.victim == theft.victim
        and (drainage.path_from(theft.elbow).has(other.elbow)
          or drainage.path_from(other.elbow).has(theft.elbow))
    })

    if not is_repeat { thefts.push(theft) }
  }

  thefts
}

fn Captures.log(edit self, theft: Theft, tick: Int) {
  if @latest.any(earlier => is_tug_of_war(earlier, theft, tick)) { return }
  Theft { elbow, thief, victim, area } = theft
  @latest.insert(0, Capture { number: @count() + 1, tick, elbow, thief, victim, area })
  @latest.truncate(most_remembered)
}

fn is_tug_of_war(earlier: Capture, theft: Theft, tick: Int) -> Bool {
  [earlier.thief, earlier.victim].sorted() == [theft.thief, theft.victim].sorted()
    and (center(earlier.elbow) - center(theft.elbow)).length() < tug_distance
    and tick - earlier.tick < tug_ticks
    and theft.area < earlier.area * 2
}
