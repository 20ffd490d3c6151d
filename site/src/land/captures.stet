// The log of the times when one river has stolen another's headwaters.
import ./drainage { Drainage }
import ./grid { Cell, cells_per_km, columns, distance_squared, three_square_km }
import ./landscape { years_per_tick }
import ./ownership { Ownership, PackedOwnership }
import ./rivers { RiverId, Rivers }
import ./thefts { Theft, Turns, are_the_thefts }

// The `elbow` is where the stolen water now turns aside, and `area` is how many cells were stolen.
// A river that shares a mouth may show another's color. The victim's is from just before the theft,
// and the thief's from just after. A victim whose land had lost its name has its own.
pub data Capture {
  key number: Int,
  tick: Int,
  elbow: Cell,
  thief: RiverId,
  victim: RiverId,
  area: Int,
  thief_color: RiverId,
  victim_color: RiverId,
}

const most_remembered = 30

// Two rivers may tug at one stream for a while, and that counts as a single capture.
const tug_ticks = 150
const tug_distance = 8

// The latest capture comes first.
pub type Captures { pub readonly latest: List<Capture> = [], pub readonly ownership: Ownership }
  // No river robs itself, and each line is for 3 km² or more.
  claim every line in @latest { line.thief != line.victim and line.area >= three_square_km }
  // The lines are numbered from 1. The latest 30 are kept, as well as all of the latest change's.
  claim every k, line in @latest { line.number == @latest[0].number - k }
  claim @latest.is_empty() or min(@latest[0].number, 30) <= @latest.size <= @latest[0].number

pub fn Captures.new(rivers: Rivers) -> Captures {
  Captures { ownership: Ownership(rivers.valleys) }
}

pub fn Captures.count(self) -> Int { @latest.first()?.number else 0 }

// No line that has come since `earlier` has been forgotten yet.
pub spec fn Captures.has_all_since(self, earlier: Captures) -> Bool {
  0 <= @count() - earlier.count() <= @latest.size
}

// Logs the thefts that one change of the ground has brought. Returns all of that change's turns,
// whether or not they have lines.
pub fn Captures.follow(
  edit self,
  before: Drainage,
  after: Drainage,
  rivers: Rivers,
  tick: Int,
) -> Turns {
  claim result.are_all(before, after)
  claim are_the_thefts(result.thefts, old @ownership, before, after, rivers.valleys)
  claim @latest == logged(last_thirty(old @latest), result.thefts, rivers, tick)
  claim @has_all_since(old self)
  claim @ownership.has_followed(old @ownership, result.thefts, rivers, after)

  // No line is made up.
  claim every line in @latest {
    (old @latest).has(line)
      or (line.tick == tick and result.thefts.any(theft => line.tells_of(theft, rivers)))
  }

  turns = Turns(@ownership, before, after, rivers)
  @latest.truncate(most_remembered)
  @log_all(turns.thefts, rivers, tick)
  @ownership.follow(turns.thefts, rivers, after)
  turns
}

// Each theft adds one line, unless it's in a tug of war with one of the latest 30.
spec fn logged(lines: [Capture], thefts: [Theft], rivers: Rivers, tick: Int) -> [Capture] {
  theft = thefts.last() else return lines
  with_line(logged(lines, thefts[..thefts.size - 1], rivers, tick), theft, rivers, tick)
}

spec fn with_line(lines: [Capture], theft: Theft, rivers: Rivers, tick: Int) -> [Capture] {
  if last_thirty(lines).any(line => tugs_at(line, theft, tick)) { return lines }
  number = (lines.first()?.number else 0).checked_add(1) else return []
  Theft { elbow, thief, victim, area, .. } = theft
  (thief_color, victim_color) = (rivers.color_of(thief), victim_color_in(theft, rivers))
  [Capture { number, tick, elbow, thief, victim, area, thief_color, victim_color }] + lines
}

spec fn last_thirty(lines: [Capture]) -> [Capture] { lines[..min(lines.size, 30)] }

// The line is between the same two rivers, less than 2 km away and less than 75,000 years old, and
// the theft is less than twice its area.
spec fn tugs_at(line: Capture, theft: Theft, tick: Int) -> Bool {
  east = (line.elbow % columns - theft.elbow % columns).abs()
  south = (line.elbow / columns - theft.elbow / columns).abs()
  ((line.thief, line.victim) == (theft.thief, theft.victim)
      or (line.thief, line.victim) == (theft.victim, theft.thief))
    and east * east + south * south < 4 * cells_per_km * cells_per_km
    and (tick - line.tick) * years_per_tick < 75_000
    and theft.area < 2 * line.area
}

spec fn Capture.tells_of(self, theft: Theft, rivers: Rivers) -> Bool {
  (@elbow, @thief, @victim, @area) == (theft.elbow, theft.thief, theft.victim, theft.area)
    and rivers.shows(@thief, @thief_color)
    and @victim_color == (if theft.had_lost_name { @victim } else { rivers.former_colors[@victim] })
}

fn victim_color_in(theft: Theft, rivers: Rivers) -> RiverId {
  if theft.had_lost_name { theft.victim } else { rivers.former_colors[theft.victim] }
}

fn Captures.log_all(edit self, thefts: [Theft], rivers: Rivers, tick: Int) {
  proved require every theft in thefts {
    theft.thief != theft.victim and theft.area >= three_square_km
  }

  claim @latest == logged(old @latest, thefts, rivers, tick) and @ownership == old @ownership
  claim @has_all_since(old self)
  claim every line in @latest {
    (old @latest).has(line)
      or (line.tick == tick and thefts.any(theft => line.tells_of(theft, rivers)))
  }

  for theft in thefts { @log(theft, rivers, tick) }
}

fn Captures.log(edit self, theft: Theft, rivers: Rivers, tick: Int) {
  proved require theft.thief != theft.victim and theft.area >= three_square_km
  claim @latest == with_line(old @latest, theft, rivers, tick) and @ownership == old @ownership

  remembered = @latest[..min(@latest.size, most_remembered)]
  if remembered.any(earlier => is_tug_of_war(earlier, theft, tick)) { return }
  Theft { elbow, thief, victim, area, .. } = theft
  (thief_color, victim_color) = (rivers.color_of(thief), victim_color_in(theft, rivers))
  number = @count() + 1
  @latest.insert(0, Capture { number, tick, elbow, thief, victim, area, thief_color, victim_color })
}

fn is_tug_of_war(earlier: Capture, theft: Theft, tick: Int) -> Bool {
  claim result == tugs_at(earlier, theft, tick)

  min(earlier.thief, earlier.victim) == min(theft.thief, theft.victim)
    and max(earlier.thief, earlier.victim) == max(theft.thief, theft.victim)
    and distance_squared(earlier.elbow, theft.elbow) < tug_distance * tug_distance
    and tick - earlier.tick < tug_ticks
    and theft.area < earlier.area * 2
}

pub type PackedCaptures {
  latest: List<Capture>,
  ownership: PackedOwnership,
  pub readonly original: ProofOnly<Captures>,
}
  claim @latest == @original.latest and identical(@ownership.original, @original.ownership)

pub fn Captures.pack(self) -> PackedCaptures {
  claim identical(result.original, self)

  PackedCaptures { latest: @latest, ownership: @ownership.pack(), original: proof_only(self) }
}

pub fn PackedCaptures.unpack(self) -> Captures {
  claim identical(result, @original)

  Captures { latest: @latest, ownership: @ownership.unpack() }
}
