// Finds where streams have turned in one change of the ground, and which of those turns are thefts.
// `before` and `after` are the drainage on each side of the change. `past` is whose each cell was
// until then, and `valleys` is whose it is now.
import ./drainage { Drainage, all_cells, count_is_by_members }
import ./grid { Cell, cell_count, three_square_km }
import ./ground { meter, sea_level }
import ./ownership { Ownership }
import ./rivers { RiverId, Rivers, is_upland, naming_area }
import ./valleys { Valleys }

// A capture, before it's known whether it gets a line in the log. If all of the land
// `had_lost_name` in a hollow, then the victim's name may be some other stream's by now.
pub data Theft { elbow: Cell, thief: RiverId, victim: RiverId, area: Int, had_lost_name: Bool }

// `cells` has every turn. `undone_thefts` are those that a trade of names would have made, if the
// rivers have had one undone.
pub data Turns { cells: List<Cell>, thefts: List<Theft>, undone_thefts: List<Theft> }

pub fn Turns.new(past: Ownership, before: Drainage, after: Drainage, rivers: Rivers) -> Turns {
  claim result.are_all(before, after)
  claim are_the_thefts(result.thefts, past, before, after, rivers.valleys)

  cells = turning_cells(before, after)
  thefts = find_thefts(past, cells, before, after, rivers.valleys)
  traded = rivers.traded else return Turns { cells, thefts, undone_thefts: [] }
  Turns { cells, thefts, undone_thefts: find_thefts(past, cells, before, after, traded) }
}

// These are just the cells at which a stream has turned, and each theft is at one of them.
pub spec fn Turns.are_all(self, before: Drainage, after: Drainage) -> Bool {
  (every cell in 0..cell_count { @cells.has(cell) == is_turn(before, after, cell) })
    and every theft in @thefts { @cells.has(theft.elbow) }
}

// Whether a stream of 3 km² or more has taken a new way here, above 40 m.
pub spec fn is_turn(before: Drainage, after: Drainage, cell: Cell) -> Bool {
  after.next[cell] != before.next[cell]
    and after.areas[cell] >= three_square_km
    and after.heights[cell] > sea_level + 40 * meter
}

// A stream has turned across a divide, and 3 km² of the victim's land now drains through that turn
// as the thief's.
spec fn is_theft(
  theft: Theft,
  past: Ownership,
  before: Drainage,
  after: Drainage,
  valleys: Valleys,
) -> Bool {
  is_turn(before, after, theft.elbow)
    and crosses_divide(past, theft.elbow, before, after, valleys)
    and valleys[theft.elbow] == theft.thief
    and theft.thief != theft.victim
    and theft.area >= three_square_km
    and theft.area == land_lost(past, theft.victim, theft.elbow, after, valleys)
    and theft.had_lost_name == past.has_lost_name(theft.victim, theft.elbow, after)
}

spec fn land_lost(
  past: Ownership,
  victim: RiverId,
  elbow: Cell,
  after: Drainage,
  valleys: Valleys,
) -> Int {
  opaque

  all_cells().count(
    cell => after.drains_through(cell, elbow)
      and valleys[cell] == valleys[elbow]
      and past.victim_at(cell, after) == victim
  )
}

// Each of these is a theft, and each stolen stream is here just once.
pub spec fn are_the_thefts(
  thefts: [Theft],
  past: Ownership,
  before: Drainage,
  after: Drainage,
  valleys: Valleys,
) -> Bool {
  (every theft in thefts { is_theft(theft, past, before, after, valleys) })
    and are_separate(thefts, after)
    and every theft: Theft {
      if is_theft(theft, past, before, after, valleys) {
        thefts.any(listed => are_one_stream(listed, theft, after))
      }
    }
}

spec fn are_one_stream(a: Theft, b: Theft, after: Drainage) -> Bool {
  a.victim == b.victim
    and (after.drains_through(a.elbow, b.elbow) or after.drains_through(b.elbow, a.elbow))
}

spec fn are_separate(thefts: [Theft], after: Drainage) -> Bool {
  every later in 0..thefts.size {
    every earlier in 0..later { not are_one_stream(thefts[earlier], thefts[later], after) }
  }
}

fn turning_cells(before: Drainage, after: Drainage) -> List<Cell> {
  claim every cell in 0..cell_count { result.has(cell) == is_turn(before, after, cell) }

  after.order.filter(
    cell => after.next[cell] != before.next[cell]
      and after.areas[cell] >= naming_area
      and is_upland(after, cell)
  )
}

fn find_thefts(
  past: Ownership,
  turns: [Cell],
  before: Drainage,
  after: Drainage,
  valleys: Valleys,
) -> List<Theft> {
  proved require every cell in 0..cell_count { turns.has(cell) == is_turn(before, after, cell) }
  claim are_the_thefts(result, past, before, after, valleys)

  var found = List<Theft>()
  for k, turn in turns {
    invariant every theft: Theft {
      found.has(theft)
        == (turns[..k].has(theft.elbow) and is_theft(theft, past, before, after, valleys))
    }

    found += thefts_at(past, turn, before, after, valleys)
  }

  one_per_stream(found.sorted_by(theft => rank(past, theft, before)), after)
}

// What each named river has lost through a turn in a stream.
fn thefts_at(
  past: Ownership,
  elbow: Cell,
  before: Drainage,
  after: Drainage,
  valleys: Valleys,
) -> List<Theft> {
  proved require is_turn(before, after, elbow)
  claim every theft: Theft {
    result.has(theft) == (theft.elbow == elbow and is_theft(theft, past, before, after, valleys))
  }

  thief = valleys[elbow] else return []
  if not crosses_divide(past, elbow, before, after, valleys) { return [] }
  losses(past, elbow, after, valleys)
    .map((victim, area) => {
      Theft { elbow, thief, victim, area, had_lost_name: past.has_lost_name(victim, elbow, after) }
    })
    .filter(theft => theft.victim != thief and theft.area >= naming_area)
}

// Who had the land that drains through a cell, as far as that's now in the cell's own valley.
fn losses(past: Ownership, elbow: Cell, after: Drainage, valleys: Valleys) -> Map<RiverId, Int> {
  claim every id: RiverId {
    (result.get(id) else 0) == land_lost(past, id, elbow, after, valleys)
  }

  var losses = Map<RiverId, Int>()
  valley = after.valley_above(elbow)
  for k, cell in valley {
    invariant every id: RiverId {
      (losses.get(id) else 0) == valley[..k].count(
        done => valleys[done] == valleys[elbow] and past.victim_at(done, after) == id
      )
    }

    if valleys[cell] == valleys[elbow] and past.victim_at(cell, after) is some(victim) {
      losses.get_or_insert(victim, 0) += 1
    }
  }

  prove every id: RiverId {
    valley.count(cell => valleys[cell] == valleys[elbow] and past.victim_at(cell, after) == id)
      == land_lost(past, id, elbow, after, valleys)
  } by {
    count_is_by_members(
      valley,
      cell => valleys[cell] == valleys[elbow] and past.victim_at(cell, after) == id,
    )
  }

  losses
}

// Whether a turn leads from one valley into another, and doesn't just cut a corner. Before its old
// and new ways meet, the old one then has land that isn't the thief's, or else the stream has a new
// name and the new one leaves its old river's land.
fn crosses_divide(
  past: Ownership,
  turn: Cell,
  before: Drainage,
  after: Drainage,
  valleys: Valleys,
) -> Bool {
  // It always does if the old way's first cell is another's now, and the new way misses that.
  claim if not before.is_in_hollow(turn)
      and valleys[before.next[turn]] != valleys[turn]
      and not after.drains_through(after.next[turn], before.next[turn]) {
    result
  }

  // So it does if the stream has a new name, and steps straight off its old river's land and
  // course.
  claim if not before.is_in_hollow(turn)
      and past.names[turn] != valleys[turn]
      and past.names[turn] != past.names[after.next[turn]]
      and not before.drains_through(before.next[turn], after.next[turn]) {
    result
  }

  if before.is_in_hollow(turn) { return after.end[turn] != before.end[turn] }
  (old_way, new_way) = (before.path_from(before.next[turn]), after.path_from(after.next[turn]))
  thief = valleys[turn]
  until_meeting(old_way, new_way).any(cell => valleys[cell] != thief)
    or (past.names[turn] != thief
      and until_meeting(new_way, old_way).any(cell => past.names[cell] != past.names[turn]))
}

fn until_meeting(way: [Cell], other: [Cell]) -> [Cell] {
  way[..(way.find_where(cell => other.has(cell)) else way.size)]
}

// The best place for a pin comes first: where a stream of the victim's own turns aside.
fn rank(past: Ownership, theft: Theft, before: Drainage) -> (Bool, Bool, Int) {
  // The elbow itself may always have been the thief's, if it's at the far end of a lake.
  was_victims = past.names[theft.elbow] == theft.victim or before.is_in_hollow(theft.elbow)
  was_stream = before.areas[theft.elbow] >= naming_area
  (not was_victims, not was_stream, -theft.area)
}

// A stolen stream may turn in several places at once. The first one listed stands for them all.
fn one_per_stream(found: [Theft], drainage: Drainage) -> List<Theft> {
  claim are_separate(result, drainage) and every theft in result { found.has(theft) }
  claim every theft in found {
    result.any(listed => are_one_stream(listed, theft, drainage))
  }

  var thefts = List<Theft>()
  for theft in found {
    is_repeat = thefts.any(other => {
      other.victim == theft.victim
        and (drainage.path_from(theft.elbow).has(other.elbow)
          or drainage.path_from(other.elbow).has(theft.elbow))
    })

    if not is_repeat { thefts.push(theft) }
  }

  thefts
}
