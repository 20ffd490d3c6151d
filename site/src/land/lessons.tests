// Whole islands, watched while a teacher dams, digs, paints and tilts them. The checks go by the
// README's rules, and follow the water for themselves.
import math { tau }
import random
import shading { direction }
import ../map/snapshot { Snapshot, tint_of }
import ./brush { Side, Stroke, Tool }
import ./captures { Capture }
import ./drainage { Drainage }
import ./grid { Cell, PerCell, cell_at, center }
import ./ground { meter, sea_level }
import ./islands { river_named }
import ./landscape { Landscape }
import ./rivers { RiverId }

// An island, with books of its own by which each change is checked.
// `owners` has the river that each cell belongs to, which in a hollow is still the one that had it.
// `names` has the name that it last went by, unless that has been given up. `before` is the land
// until its latest change. The counts are of the lines that each kind of change has brought.
data Audit {
  land: Landscape,
  before: Landscape,
  owners: PerCell<RiverId?>,
  names: PerCell<RiverId?>,
  by_hand: Int = 0,
  by_tilt: Int = 0,
  by_rain: Int = 0,
}

fn Audit.new(seed: Int) -> Audit {
  land = Landscape.from_seed(seed)
  Audit { owners: land.rivers.valleys, names: land.rivers.valleys, before: land, land }
}

// Makes a change and checks it. Returns how many lines it added to the log.
fn Audit.watch(edit self, change: fn(edit Landscape)) -> Int {
  @before = @land
  change(edit @land)
  lines = @land.captures.latest.filter(line => line.number > @before.captures.count())
  losses = @losses()
  for line in lines {
    @check_line(line, losses)
    check_scar(line, @before, @land)
    is_on_map = @land.drainage.valley_above(line.elbow).any(cell => @names[cell] == line.victim)
    expect line.victim_color
      == if is_on_map { tint_on_map(@before, line.victim) } else { line.victim }
    expect line.thief_color == tint_on_map(@land, line.thief)
  }

  @check_thefts(losses, @before.drainage)
  @check_names(@before)

  for cell, owner in @land.rivers.valleys {
    is_in_hollow = @land.drainage.is_in_hollow(cell)
    is_logged = lines.any(
      line => @owners[cell] == line.victim
        and owner == line.thief
        and @land.drainage.path_from(cell).has(line.elbow)
    )
    if not is_in_hollow or is_logged or @owners[cell] is none { @owners[cell] = owner }
    is_held = owner is none and is_in_hollow
    if not is_held or @land.rivers.gone.any(id => @names[cell] == id) { @names[cell] = owner }
  }

  lines.size
}

// Land that has just gone from the victim to the thief, and drains through a cell of the thief's.
data Loss { victim: RiverId, thief: RiverId, through: Cell }

// The area of each loss, in cells. A river that ends in a hollow robs only the names on the map.
fn Audit.losses(self) -> Map<Loss, Int> {
  var areas = Map<Loss, Int>()
  for cell, owner in @land.rivers.valleys {
    loser = if @land.drainage.is_in_hollow(cell) { @names[cell] } else { @owners[cell] }
    (some(victim), some(thief)) = (loser, owner) else continue
    if victim == thief { continue }
    for through in @land.drainage.path_from(cell) {
      if @land.rivers.valleys[through] == thief {
        areas.get_or_insert(Loss { victim, thief, through }, 0) += 1
      }
    }
  }

  areas
}

fn is_above_flats(land: Landscape, cell: Cell) -> Bool {
  land.ground.height(cell) > sea_level + 40 * meter
}

fn Audit.check_line(self, line: Capture, losses: Map<Loss, Int>) {
  loss = Loss { victim: line.victim, thief: line.thief, through: line.elbow }
  expect losses.get(loss) == line.area and line.area >= 3 * 16
  expect is_above_flats(@land, line.elbow) and line.tick == @land.ticks
}

// The tint that goes to the GPU for the land in a river's own valley.
fn tint_on_map(land: Landscape, river: RiverId) -> Int {
  cell = land.drainage.order.first_where(
    cell => land.rivers.valleys[cell] == river and not land.drainage.is_sea(cell)
  ) else panic("it has no valley")
  Int(tint_of(Snapshot(land).drains[cell]))
}

// The old course shows as a scar just below the pin, unless a flood or an overflow is running in
// it.
fn check_scar(line: Capture, before: Landscape, land: Landscape) {
  below = before.drainage.next[line.elbow]
  if below == line.elbow { return }
  is_flooded = land.flows[below] > land.drainage.areas[below] and land.scars.by_cell.has(below)
  is_shown = Snapshot(land).scars
    .any(dry => dry.age == 0 and (dry.reach.start - center(line.elbow)).length() < 2.5)
  expect is_shown or is_flooded
}

// Wherever a stream turns above the flats, and takes 3 km² out of its victim's land or out of a
// hollow, the log has a line for that stream. That's a new one, or else one with which it's in a
// tug of war.
fn Audit.check_thefts(self, losses: Map<Loss, Int>, before: Drainage) {
  drainage = @land.drainage
  for loss, area in losses {
    exit = loss.through
    if area < 3 * 16 or drainage.next[exit] == before.next[exit] { continue }
    leaves_victim = @names[exit] == loss.victim and @names[drainage.next[exit]] != loss.victim
    leaves_hollow = before.is_in_hollow(exit) and not drainage.is_in_hollow(exit)
    if not (leaves_victim or leaves_hollow) { continue }
    if not is_above_flats(@land, exit) or @is_within_shared_hollow(loss) { continue }

    turns = (drainage.valley_above(exit) + drainage.path_from(exit)).filter(
      cell => drainage.next[cell] != before.next[cell]
    )
    expect @land.captures.latest.any(line => turns.any(turn => {
      [(loss.thief, loss.victim), (loss.victim, loss.thief)].has((line.thief, line.victim))
        and (center(line.elbow) - center(turn)).length() / 4 < 2
        and (@land.ticks - line.tick) * 500 < 75_000
        and 3 * 16 <= (losses.get(Loss { ..loss, through: turn }) else 0) < line.area * 2
    }))
  }
}

// Whether the stream still ends in the same hollow, where both rivers already ended. That has no
// line until it reaches the sea.
fn Audit.is_within_shared_hollow(self, loss: Loss) -> Bool {
  (before, bottom) = (@before.drainage, @land.drainage.end[loss.through])
  before.end[loss.through] == bottom
    and before.is_in_hollow(bottom)
    and [loss.victim, loss.thief].all(
      river => before.valley_above(bottom).any(cell => @before.rivers.valleys[cell] == river)
    )
}

// If most of a river's valley, and 6 km² or more, still reaches the sea together, then it has kept
// its name unless the log says why.
fn Audit.check_names(self, before: Landscape) {
  var had = [0; 48], renamed = Map<(RiverId, Cell), Int>()
  for cell, owner in before.rivers.valleys {
    id = owner else continue
    had[id] += 1
    if @land.rivers.valleys[cell] != id and not @land.drainage.is_in_hollow(cell) {
      renamed.get_or_insert((id, @land.drainage.end[cell]), 0) += 1
    }
  }

  for key, area in renamed {
    (id, _) = key
    if area < 6 * 16 or area * 4 <= had[id] * 3 { continue }
    expect @land.captures.latest.any(line => {
      is_tug = [line.thief, line.victim].has(id)
        and (@land.ticks - line.tick) * 500 < 75_000
        and line.area * 2 > area
      is_tug or (line.victim == id and line.number > before.captures.count())
    })
  }
}

// Hills and canals bring the most thefts, so they come twice as often.
const tools = [Tool.raise, :dig, :raise, :dig, :harden, :soften, :storm]

// Each stroke starts on a stream, and moves up to `speed` cells in a tick. The lesson stops early
// at a touch in `last_year`, or when it comes to that year between strokes.
fn teach(seed: Int, speed: Int, last_year: Int? = none) -> Audit {
  var audit = Audit(seed), dice = random.new(seed)
  for round in 0..40 {
    drainage = copy audit.land.drainage
    streams =
      drainage.order.filter(cell => not drainage.is_sea(cell) and drainage.areas[cell] >= 100)
    start = center(streams[dice.below(streams.size)])
    way = direction(F32(dice.float()) * tau) * F32(dice.below(speed))
    tool = tools[dice.below(tools.size)]
    for k in 0..4 {
      stroke = Stroke {
        tool,
        path: [start + way * F32(k), start + way * F32(k + 1)],
        seconds: 0.06,
      }

      audit.by_hand += audit.watch((edit land) => land.touch(stroke))
      if audit.land.ticks * 500 == last_year { return audit }
      audit.by_rain += audit.watch((edit land) => land.tick())
    }

    if round % 10 == 5 {
      audit.by_tilt += audit.watch((edit land) => land.tilt(Side.all[round / 10]))
    }

    for _ in 0..15 {
      audit.by_rain += audit.watch((edit land) => land.tick())
      if audit.land.ticks * 500 == last_year { return audit }
    }
  }

  audit
}

test "through a lesson of strokes and tilts, the names, the log and the scars all keep their rules" {
  set_time_limit(15m)
  (seed, speed) = each((45, 10), (34, 40))
  Audit { by_hand, by_tilt, by_rain, .. } = teach(seed, speed)
  expect by_hand > 0 and by_tilt > 0 and by_rain > 20
}

// In year 360,000, a river here used to lose most of its valley and then its name, with no line.
test "a stream that has swung while it shares a mouth doesn't change hands unseen a tick later" {
  set_time_limit(15m)
  Audit { by_hand, by_tilt, by_rain, .. } = teach(115, 40)
  expect by_hand + by_tilt + by_rain > 20
}

test "a lesson keeps its rules, though a stream moves within a shared hollow with no line" {
  set_time_limit(15m)
  Audit { by_hand, by_tilt, by_rain, .. } = teach(231, 3)
  expect by_hand + by_tilt + by_rain > 20
}

test "a lesson keeps its rules, though its canals cross the courses that they steal" {
  set_time_limit(5m)
  (seed, year) = each((1037, 15_000), (2138, 5000))
  expect teach(seed, 40, last_year: year).by_hand > 0
}

test "two rivers that find new mouths at once keep their names, with no line, and leave scars" {
  set_time_limit(15m)
  (seed, year, turns) = each(
    (84, 335_000, [("Thrift", cell_at(129, 172), 102), ("Rowan", cell_at(52, 153), 162)]),
    (112, 240_000, [("Bracken", cell_at(32, 127), 196), ("Mallard", cell_at(35, 135), 260)]),
  )

  Audit { land, before, .. } = teach(seed, 3, last_year: year)
  expect land.ticks * 500 == year
  for (name, elbow, area) in turns {
    river = river_named(name)
    turned = land.drainage.valley_above(elbow).filter(cell => before.rivers.valleys[cell] == river)
    expect turned.size == area and turned.all(cell => land.rivers.valleys[cell] == river)
    expect land.rivers.ending_at(land.drainage.end[elbow]) == river
    expect not land.captures.latest.any(
      line => line.tick == land.ticks and [line.thief, line.victim].has(river)
    )
    expect land.scars.by_cell.get(before.drainage.next[elbow])?.tick == land.ticks
  }
}

// The Spruce's turn would have no scar if it were judged as any other that isn't a theft.
test "a trade that's undone leaves every scar that its thefts would have" {
  Audit { land, before, .. } = teach(103, 40, last_year: 10_000)
  for elbow in [cell_at(90, 27), cell_at(98, 31)] {
    expect land.rivers.valleys[elbow] == before.rivers.valleys[elbow]
    below = before.drainage.next[elbow]
    expect land.scars.by_cell.has(below) and not before.scars.by_cell.has(below)
  }
}
