// Notices when one river steals another's headwaters, and keeps the record of it.
import ./drainage { Drainage }
import ./grid { Cell, PerCell, cell_count, center }
import ./rivers { RiverId, Rivers, naming_area, top_of_flats }

// The `elbow` is where the stolen water now turns aside, and `area` is how many cells were stolen.
pub data Capture {
  key number: Int,
  tick: Int,
  elbow: Cell,
  thief: RiverId,
  victim: RiverId,
  area: Int,
}

// A capture, before it's known whether it gets a line in the log.
data Theft { elbow: Cell, thief: RiverId, victim: RiverId, area: Int }

const most_remembered = 30

// Two rivers may tug at one stream for a while, and that counts as a single capture.
const tug_ticks = 150
const tug_distance: F32 = 8

// `owners` has the river that each cell last drained to. It's remembered while a cell is in a
// hollow, so a dammed river that spills into its neighbor counts as captured. The latest capture
// comes first.
pub type Captures { pub readonly latest: List<Capture> = [], owners: PerCell<RiverId?> }

pub fn Captures.new(drainage: Drainage, rivers: Rivers) -> Captures {
  Captures { owners: rivers.owners(drainage) }
}

pub fn Captures.count(self) -> Int { @latest.first()?.number else 0 }

// The cells above the flats at which a stream has left its course for another basin.
pub fn diversions(before: Drainage, after: Drainage) -> List<Cell> {
  after.order.filter(cell => {
    after.next[cell] != before.next[cell]
      and min(before.areas[cell], after.areas[cell]) >= naming_area
      and after.heights[cell] > top_of_flats
      and has_left_its_basin(before, after, cell)
  })
}

// A stream that only cuts a corner rejoins its old course, and so hasn't left.
fn has_left_its_basin(before: Drainage, after: Drainage, cell: Cell) -> Bool {
  if before.is_in_hollow(cell) { return not after.is_in_hollow(cell) }
  before.path_from(cell)
    .any(below => after.heights[below] > top_of_flats and after.end[below] != after.end[cell])
}

pub fn Captures.follow(edit self, diverted: [Cell], drainage: Drainage, rivers: Rivers, tick: Int) {
  owners = rivers.owners(drainage)
  var found = List<Theft>()
  for elbow in diverted {
    // The elbow itself may always have been the thief's, if it's at the far end of a lake.
    (some(thief), some(victim)) =
      (owners[elbow], @owners[drainage.heart_of_valley(elbow)]) else continue
    if thief != victim {
      found.push(Theft { elbow, thief, victim, area: drainage.areas[elbow] })
    }
  }

  for theft in one_per_stream(found.sorted_by(theft => -theft.area), drainage) { @log(theft, tick) }

  for cell in 0..cell_count {
    if owners[cell] is not none or not drainage.is_in_hollow(cell) { @owners[cell] = owners[cell] }
  }
}

// A stolen stream may turn in several places at once. The first one listed stands for them all.
fn one_per_stream(found: [Theft], drainage: Drainage) -> List<Theft> {
  var thefts = List<Theft>()
  for theft in found {
    is_repeat = thefts.any(other => {
      other.victim == theft.victim
        and (drainage.path_from(theft.elbow).has(other.elbow)
          or drainage.path_from(other.elbow).has(theft.elbow))
    })

    if not is_repeat { thefts.push(theft) }
  }

  thefts
}

fn Captures.log(edit self, theft: Theft, tick: Int) {
  if @latest.any(earlier => is_tug_of_war(earlier, theft, tick)) { return }
  Theft { elbow, thief, victim, area } = theft
  @latest.insert(0, Capture { number: @count() + 1, tick, elbow, thief, victim, area })
  @latest.truncate(most_remembered)
}

fn is_tug_of_war(earlier: Capture, theft: Theft, tick: Int) -> Bool {
  [earlier.thief, earlier.victim].sorted() == [theft.thief, theft.victim].sorted()
    and (center(earlier.elbow) - center(theft.elbow)).length() < tug_distance
    and tick - earlier.tick < tug_ticks
    and theft.area < earlier.area * 2
}
