// Notices when one river steals another's headwaters, and keeps the record of it.
import ./drainage { Drainage, all_cells, count_is_by_members }
import ./grid { Cell, cell_count, cells_per_km, columns, distance_squared, three_square_km }
import ./ground { meter, sea_level }
import ./lakes { Lakes }
import ./landscape { years_per_tick }
import ./ownership { Ownership, PackedOwnership }
import ./rivers { RiverId, Rivers, is_upland, naming_area }
import ./valleys { Valleys }

// The `elbow` is where the stolen water now turns aside, and `area` is how many cells were stolen.
// A river that shares a mouth may show another's color. The victim's is from just before the theft,
// and the thief's from just after. A victim whose land had lost its name has its own.
pub data Capture {
  key number: Int,
  tick: Int,
  elbow: Cell,
  thief: RiverId,
  victim: RiverId,
  area: Int,
  thief_color: RiverId,
  victim_color: RiverId,
}

// A capture, before it's known whether it gets a line in the log. If all of the land
// `had_lost_name` in a hollow, then the victim's name may be some other stream's by now.
pub data Theft { elbow: Cell, thief: RiverId, victim: RiverId, area: Int, had_lost_name: Bool }

const most_remembered = 30

// Two rivers may tug at one stream for a while, and that counts as a single capture.
const tug_ticks = 150
const tug_distance = 8

// Up to this far above a lake, streams wander over their own silt, as they do beside the sea.
const lake_flats_height = 5 * meter

// The latest capture comes first.
pub type Captures { pub readonly latest: List<Capture> = [], pub readonly ownership: Ownership }
  // No river robs itself, and each line is for 3 km² or more.
  claim every line in @latest { line.thief != line.victim and line.area >= three_square_km }
  // The lines are numbered from 1. The latest 30 are kept, as well as all of the latest change's.
  claim every k, line in @latest { line.number == @latest[0].number - k }
  claim @latest.is_empty() or min(@latest[0].number, 30) <= @latest.size <= @latest[0].number

pub fn Captures.new(rivers: Rivers) -> Captures {
  Captures { ownership: Ownership(rivers.valleys) }
}

pub fn Captures.count(self) -> Int { @latest.first()?.number else 0 }

// No line that has come since `earlier` has been forgotten yet.
pub spec fn Captures.has_all_since(self, earlier: Captures) -> Bool {
  0 <= @count() - earlier.count() <= @latest.size
}

// Logs the thefts that one change of the ground has brought. Returns the cells above the flats at
// which a stream has left its course for another river or basin, whether or not that has a line.
pub fn Captures.follow(
  edit self,
  before: Drainage,
  lakes_before: Lakes,
  after: Drainage,
  rivers: Rivers,
  tick: Int,
) -> List<Cell> {
  spec thefts = find_thefts(old @ownership, turns_of(before, after), before, after, rivers.valleys)
  claim are_the_thefts(thefts, old @ownership, before, after, rivers.valleys)
  claim @latest == logged(last_thirty(old @latest), thefts, rivers, tick)
  claim @has_all_since(old self)

  // No line is made up, or pinned on the flats.
  claim every line in @latest {
    (old @latest).has(line)
      or (line.tick == tick
        and thefts.any(theft => line.tells_of(theft, rivers))
        and result.has(line.elbow))
  }

  claim every theft in thefts { result.has(theft.elbow) }
  claim every cell in 0..cell_count {
    if leaves_channel(before, lakes_before, after, cell) { result.has(cell) }
  }

  claim every cell in result { is_turn(before, after, cell) }
  claim @ownership.has_followed(old @ownership, thefts, rivers, after)

  turns = turns_of(before, after)
  found = find_thefts(@ownership, turns, before, after, rivers.valleys)

  // A trade that's undone is no theft, but its rivers have left their channels all the same.
  undone = if rivers.traded is some(traded) {
    find_thefts(@ownership, turns, before, after, traded)
  } else {
    []
  }

  @latest.truncate(most_remembered)
  @log_all(found, rivers, tick)
  @ownership.follow(found, rivers, after)
  turns.filter(
    turn => found.any(theft => theft.elbow == turn)
      or undone.any(theft => theft.elbow == turn)
      or (before.areas[turn] >= naming_area
        and has_left_its_basin(before, lakes_before, after, turn))
  )
}

// Whether a stream of 3 km² or more has taken a new way here, above 40 m.
pub spec fn is_turn(before: Drainage, after: Drainage, cell: Cell) -> Bool {
  after.next[cell] != before.next[cell]
    and after.areas[cell] >= three_square_km
    and after.heights[cell] > sea_level + 40 * meter
}

// A stream of 3 km² has turned here, and some of its old course is now in another basin. That part
// is above 40 m, and more than 5 m above any lake that it ran to.
pub spec fn leaves_channel(before: Drainage, lakes: Lakes, after: Drainage, turn: Cell) -> Bool {
  is_turn(before, after, turn)
    and before.areas[turn] >= three_square_km
    and any below in 0..cell_count {
      before.drains_through(turn, below)
        and after.end[below] != after.end[turn]
        and after.heights[below] > sea_level + 40 * meter
        and if lakes.of(before, turn) is some(lake) {
          before.heights[below] > lake.level + 5 * meter
        }
    }
}

// A stream has turned across a divide, and 3 km² of the victim's land now drains through that turn
// as the thief's.
spec fn is_theft(
  theft: Theft,
  past: Ownership,
  before: Drainage,
  after: Drainage,
  valleys: Valleys,
) -> Bool {
  is_turn(before, after, theft.elbow)
    and crosses_divide(past, theft.elbow, before, after, valleys)
    and valleys[theft.elbow] == theft.thief
    and theft.thief != theft.victim
    and theft.area >= three_square_km
    and theft.area == land_lost(past, theft.victim, theft.elbow, after, valleys)
    and theft.had_lost_name == past.has_lost_name(theft.victim, theft.elbow, after)
}

spec fn land_lost(
  past: Ownership,
  victim: RiverId,
  elbow: Cell,
  after: Drainage,
  valleys: Valleys,
) -> Int {
  opaque

  all_cells().count(
    cell => after.drains_through(cell, elbow)
      and valleys[cell] == valleys[elbow]
      and past.victim_at(cell, after) == victim
  )
}

// Each of these is a theft, and each stolen stream is here just once.
spec fn are_the_thefts(
  thefts: [Theft],
  past: Ownership,
  before: Drainage,
  after: Drainage,
  valleys: Valleys,
) -> Bool {
  (every theft in thefts { is_theft(theft, past, before, after, valleys) })
    and are_separate(thefts, after)
    and every theft: Theft {
      if is_theft(theft, past, before, after, valleys) {
        thefts.any(listed => are_one_stream(listed, theft, after))
      }
    }
}

spec fn are_one_stream(a: Theft, b: Theft, after: Drainage) -> Bool {
  a.victim == b.victim
    and (after.drains_through(a.elbow, b.elbow) or after.drains_through(b.elbow, a.elbow))
}

spec fn are_separate(thefts: [Theft], after: Drainage) -> Bool {
  every later in 0..thefts.size {
    every earlier in 0..later { not are_one_stream(thefts[earlier], thefts[later], after) }
  }
}

// Each theft adds one line, unless it's in a tug of war with one of the latest 30.
spec fn logged(lines: [Capture], thefts: [Theft], rivers: Rivers, tick: Int) -> [Capture] {
  theft = thefts.last() else return lines
  with_line(logged(lines, thefts[..thefts.size - 1], rivers, tick), theft, rivers, tick)
}

spec fn with_line(lines: [Capture], theft: Theft, rivers: Rivers, tick: Int) -> [Capture] {
  if last_thirty(lines).any(line => tugs_at(line, theft, tick)) { return lines }
  number = (lines.first()?.number else 0).checked_add(1) else return []
  Theft { elbow, thief, victim, area, .. } = theft
  (thief_color, victim_color) = (rivers.color_of(thief), theft.victim_color(rivers))
  [Capture { number, tick, elbow, thief, victim, area, thief_color, victim_color }] + lines
}

spec fn last_thirty(lines: [Capture]) -> [Capture] { lines[..min(lines.size, 30)] }

// The line is between the same two rivers, less than 2 km away and less than 75,000 years old, and
// the theft is less than twice its area.
spec fn tugs_at(line: Capture, theft: Theft, tick: Int) -> Bool {
  east = (line.elbow % columns - theft.elbow % columns).abs()
  south = (line.elbow / columns - theft.elbow / columns).abs()
  ((line.thief, line.victim) == (theft.thief, theft.victim)
      or (line.thief, line.victim) == (theft.victim, theft.thief))
    and east * east + south * south < 4 * cells_per_km * cells_per_km
    and (tick - line.tick) * years_per_tick < 75_000
    and theft.area < 2 * line.area
}

spec fn Capture.tells_of(self, theft: Theft, rivers: Rivers) -> Bool {
  (@elbow, @thief, @victim, @area) == (theft.elbow, theft.thief, theft.victim, theft.area)
    and rivers.shows(@thief, @thief_color)
    and @victim_color == (if theft.had_lost_name { @victim } else { rivers.former_colors[@victim] })
}

fn Theft.victim_color(self, rivers: Rivers) -> RiverId {
  if @had_lost_name { @victim } else { rivers.former_colors[@victim] }
}

fn turns_of(before: Drainage, after: Drainage) -> List<Cell> {
  claim every cell in 0..cell_count { result.has(cell) == is_turn(before, after, cell) }

  after.order.filter(
    cell => after.next[cell] != before.next[cell]
      and after.areas[cell] >= naming_area
      and is_upland(after, cell)
  )
}

fn find_thefts(
  past: Ownership,
  turns: [Cell],
  before: Drainage,
  after: Drainage,
  valleys: Valleys,
) -> List<Theft> {
  proved require every cell in 0..cell_count { turns.has(cell) == is_turn(before, after, cell) }
  claim are_the_thefts(result, past, before, after, valleys)

  var found = List<Theft>()
  for k, turn in turns {
    invariant every theft: Theft {
      found.has(theft)
        == (turns[..k].has(theft.elbow) and is_theft(theft, past, before, after, valleys))
    }

    found += thefts_at(past, turn, before, after, valleys)
  }

  one_per_stream(found.sorted_by(theft => rank(past, theft, before)), after)
}

// A stream that only cuts a corner rejoins its old course, and so hasn't left.
fn has_left_its_basin(before: Drainage, lakes: Lakes, after: Drainage, cell: Cell) -> Bool {
  if before.is_in_hollow(cell) and not after.is_in_hollow(cell) { return true }
  lake = lakes.of(before, cell)
  before.path_from(cell).any(below => {
    is_by_lake = lake is some(water) and before.heights[below] <= water.level + lake_flats_height
    is_upland(after, below) and not is_by_lake and after.end[below] != after.end[cell]
  })
}

// What each named river has lost through a turn in a stream.
fn thefts_at(
  past: Ownership,
  elbow: Cell,
  before: Drainage,
  after: Drainage,
  valleys: Valleys,
) -> List<Theft> {
  proved require is_turn(before, after, elbow)
  claim every theft: Theft {
    result.has(theft) == (theft.elbow == elbow and is_theft(theft, past, before, after, valleys))
  }

  thief = valleys[elbow] else return []
  if not crosses_divide(past, elbow, before, after, valleys) { return [] }
  losses(past, elbow, after, valleys)
    .map((victim, area) => {
      Theft { elbow, thief, victim, area, had_lost_name: past.has_lost_name(victim, elbow, after) }
    })
    .filter(theft => theft.victim != thief and theft.area >= naming_area)
}

// Who had the land that drains through a cell, as far as that's now in the cell's own valley.
fn losses(past: Ownership, elbow: Cell, after: Drainage, valleys: Valleys) -> Map<RiverId, Int> {
  claim every id: RiverId {
    (result.get(id) else 0) == land_lost(past, id, elbow, after, valleys)
  }

  var losses = Map<RiverId, Int>()
  valley = after.valley_above(elbow)
  for k, cell in valley {
    invariant every id: RiverId {
      (losses.get(id) else 0) == valley[..k].count(
        done => valleys[done] == valleys[elbow] and past.victim_at(done, after) == id
      )
    }

    if valleys[cell] == valleys[elbow] and past.victim_at(cell, after) is some(victim) {
      losses.get_or_insert(victim, 0) += 1
    }
  }

  prove every id: RiverId {
    valley.count(cell => valleys[cell] == valleys[elbow] and past.victim_at(cell, after) == id)
      == land_lost(past, id, elbow, after, valleys)
  } by {
    count_is_by_members(
      valley,
      cell => valleys[cell] == valleys[elbow] and past.victim_at(cell, after) == id,
    )
  }

  losses
}

// Whether a turn leads from one valley into another, and doesn't just cut a corner. Before its old
// and new ways meet, the old one then has land that isn't the thief's, or else the stream has a new
// name and the new one leaves its old river's land.
fn crosses_divide(
  past: Ownership,
  turn: Cell,
  before: Drainage,
  after: Drainage,
  valleys: Valleys,
) -> Bool {
  // It always does if the old way's first cell is another's now, and the new way misses that.
  claim if not before.is_in_hollow(turn)
      and valleys[before.next[turn]] != valleys[turn]
      and not after.drains_through(after.next[turn], before.next[turn]) {
    result
  }

  // So it does if the stream has a new name, and steps straight off its old river's land and
  // course.
  claim if not before.is_in_hollow(turn)
      and past.names[turn] != valleys[turn]
      and past.names[turn] != past.names[after.next[turn]]
      and not before.drains_through(before.next[turn], after.next[turn]) {
    result
  }

  if before.is_in_hollow(turn) { return after.end[turn] != before.end[turn] }
  (old_way, new_way) = (before.path_from(before.next[turn]), after.path_from(after.next[turn]))
  thief = valleys[turn]
  until_meeting(old_way, new_way).any(cell => valleys[cell] != thief)
    or (past.names[turn] != thief
      and until_meeting(new_way, old_way).any(cell => past.names[cell] != past.names[turn]))
}

fn until_meeting(way: [Cell], other: [Cell]) -> [Cell] {
  way[..(way.find_where(cell => other.has(cell)) else way.size)]
}

// The best place for a pin comes first: where a stream of the victim's own turns aside.
fn rank(past: Ownership, theft: Theft, before: Drainage) -> (Bool, Bool, Int) {
  // The elbow itself may always have been the thief's, if it's at the far end of a lake.
  was_victims = past.names[theft.elbow] == theft.victim or before.is_in_hollow(theft.elbow)
  was_stream = before.areas[theft.elbow] >= naming_area
  (not was_victims, not was_stream, -theft.area)
}

// A stolen stream may turn in several places at once. The first one listed stands for them all.
fn one_per_stream(found: [Theft], drainage: Drainage) -> List<Theft> {
  claim are_separate(result, drainage) and every theft in result { found.has(theft) }
  claim every theft in found {
    result.any(listed => are_one_stream(listed, theft, drainage))
  }

  var thefts = List<Theft>()
  for theft in found {
    is_repeat = thefts.any(other => {
      other.victim == theft.victim
        and (drainage.path_from(theft.elbow).has(other.elbow)
          or drainage.path_from(other.elbow).has(theft.elbow))
    })

    if not is_repeat { thefts.push(theft) }
  }

  thefts
}

fn Captures.log_all(edit self, thefts: [Theft], rivers: Rivers, tick: Int) {
  proved require every theft in thefts {
    theft.thief != theft.victim and theft.area >= three_square_km
  }

  claim @latest == logged(old @latest, thefts, rivers, tick) and @ownership == old @ownership
  claim @has_all_since(old self)
  claim every line in @latest {
    (old @latest).has(line)
      or (line.tick == tick and thefts.any(theft => line.tells_of(theft, rivers)))
  }

  for theft in thefts { @log(theft, rivers, tick) }
}

fn Captures.log(edit self, theft: Theft, rivers: Rivers, tick: Int) {
  proved require theft.thief != theft.victim and theft.area >= three_square_km
  claim @latest == with_line(old @latest, theft, rivers, tick) and @ownership == old @ownership

  remembered = @latest[..min(@latest.size, most_remembered)]
  if remembered.any(earlier => is_tug_of_war(earlier, theft, tick)) { return }
  Theft { elbow, thief, victim, area, .. } = theft
  (thief_color, victim_color) = (rivers.color_of(thief), theft.victim_color(rivers))
  number = @count() + 1
  @latest.insert(0, Capture { number, tick, elbow, thief, victim, area, thief_color, victim_color })
}

fn is_tug_of_war(earlier: Capture, theft: Theft, tick: Int) -> Bool {
  claim result == tugs_at(earlier, theft, tick)

  min(earlier.thief, earlier.victim) == min(theft.thief, theft.victim)
    and max(earlier.thief, earlier.victim) == max(theft.thief, theft.victim)
    and distance_squared(earlier.elbow, theft.elbow) < tug_distance * tug_distance
    and tick - earlier.tick < tug_ticks
    and theft.area < earlier.area * 2
}

pub type PackedCaptures {
  latest: List<Capture>,
  ownership: PackedOwnership,
  pub readonly original: ProofOnly<Captures>,
}
  claim @latest == @original.latest and identical(@ownership.original, @original.ownership)

pub fn Captures.pack(self) -> PackedCaptures {
  claim identical(result.original, self)

  PackedCaptures { latest: @latest, ownership: @ownership.pack(), original: proof_only(self) }
}

pub fn PackedCaptures.unpack(self) -> Captures {
  claim identical(result, @original)

  Captures { latest: @latest, ownership: @ownership.unpack() }
}
