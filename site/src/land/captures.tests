import ./grid { PerCell, center }
import ./ground { Ground, meter, sea_level }
import ./islands { Gorge, at, breach, cell_colors, in_gorge, mesa, two_valleys }
import ./lakes { Lakes }
import ./scars { diversions }

// Watches ground that changes only when a test reshapes it.
data Watch {
  drainage: Drainage,
  rivers: Rivers,
  captures: Captures,
  tick: Int = 0,
  scarred: List<Cell> = [],
}

fn Watch.new(take heights: PerCell<Int>) -> Watch {
  drainage = Drainage(heights)
  rivers = Rivers(drainage)
  Watch { captures: Captures(rivers), drainage, rivers }
}

fn Watch.see(edit self, take heights: PerCell<Int>, ticks_later: Int = 1) {
  before = replace(edit @drainage, Drainage(heights))
  @tick += ticks_later
  @rivers.follow(@drainage)
  turns = @captures.follow(before, @drainage, @rivers, @tick)
  @scarred = diversions(turns, before, Lakes(before), @drainage)
}

fn Watch.color_of(self, cell: Cell) -> RiverId {
  @rivers.ending_at(@drainage.end[cell]) else panic("no name")
}

// The captures that are seen as the ground takes each of these shapes in turn, some ticks apart.
fn captures_over(grounds: [Ground], ticks_apart: Int = 1) -> List<Capture> {
  var watch = Watch(grounds[0].heights())
  for ground in grounds[1..] { watch.see(ground.heights(), ticks_later: ticks_apart) }
  watch.captures.latest
}

fn breached(take ground: Ground) -> Ground {
  breach(edit ground, 20)
  ground
}

fn dammed(take ground: Ground) -> Ground {
  for row in 1..12 { ground.raise(at(21, row), 100 * meter) }
  ground
}

test "cutting the ridge is a capture, by the lower river, of all that's above the elbow" {
  drainage = Drainage(two_valleys().heights())
  colors = cell_colors(Rivers(drainage), drainage)
  [capture] = captures_over([two_valleys(), breached(two_valleys())]) else panic("not one capture")
  expect colors[at(30, 18)] == capture.thief and colors[at(30, 6)] == capture.victim
  expect capture.elbow == at(19, 6)

  // That's columns 1 to 19 of rows 1 to 10, less four cells that drain straight into the cut.
  expect capture.area == 19 * 10 - 4
}

test "a dam steals nothing, but the river that drains its lake does" {
  expect captures_over([two_valleys(), dammed(two_valleys()), two_valleys()]).is_empty()
  expect captures_over([two_valleys(), dammed(two_valleys()), breached(dammed(two_valleys()))]).size
    == 1
}

test "a stream that's stolen back only counts again after a while" {
  tug = [two_valleys(), breached(two_valleys()), two_valleys()]
  expect captures_over(tug).size == 1
  expect captures_over(tug, ticks_apart: tug_ticks).map(capture => capture.number) == [2, 1]
}

test "a third river that takes the same 10 km², close by and soon after, gets a line of its own" {
  var gorges = [Gorge { length: 72 }, Gorge { length: 20 }, Gorge { length: 20 }]
  var watch = Watch(mesa(gorges))
  [second, first, third] =
    [0, 1, 2].map(k => watch.color_of(in_gorge(k, 3))) else panic("not three")
  gorges[0].cuts = [20]
  watch.see(mesa(gorges))
  gorges[1].cuts = [18]
  watch.see(mesa(gorges), ticks_later: 10)
  expect watch.captures.latest.map(line => (line.thief, line.victim, line.area / 16))
    == [(third, first, 10), (first, second, 10)]
}

fn Watch.lines(self) -> List<(RiverId, RiverId, Cell)> {
  @captures.latest.map(line => (line.thief, line.victim, line.elbow))
}

test "a stream that only reaches 3 km² as it's stolen has a line" {
  var watch = Watch(mesa([Gorge { length: 100, cuts: [86] }, Gorge { length: 100 }]))
  watch.see(mesa([Gorge { length: 100 }, Gorge { length: 100 }]))
  expect watch.captures.latest.map(line => line.area) == [48]
}

test "a river that shares a mouth is robbed under its own name, even by the river that it has joined" {
  var gorges = [Gorge { length: 60 }, Gorge { length: 100 }], watch = Watch(mesa(gorges))
  (victim, thief) = (watch.color_of(in_gorge(0, 3)), watch.color_of(in_gorge(1, 3)))
  gorges[0].joins_next = true
  watch.see(mesa(gorges))
  gorges[0].cuts = [20]
  watch.see(mesa(gorges))
  expect watch.lines() == [(thief, victim, in_gorge(0, 20))]
  expect watch.scarred == [in_gorge(0, 20)]
}

test "a theft has its line, though it costs a victim that shared the thief's mouth its name" {
  var gorges = List.filled(48, Gorge { length: 32 }) + [Gorge { length: 22 }]
  var watch = Watch(mesa(gorges))
  (victim, thief) = (watch.color_of(in_gorge(0, 3)), watch.color_of(in_gorge(1, 3)))
  gorges[0].joins_next = true
  watch.see(mesa(gorges))
  gorges[0].cuts = [12]
  watch.see(mesa(gorges))
  expect watch.color_of(in_gorge(48, 3)) == victim
  expect watch.lines() == [(thief, victim, in_gorge(0, 12))]
}

test "a change that makes more than 30 lines has them all, until the next change" {
  var gorges = List.filled(36, Gorge { length: 150 }), watch = Watch(mesa(gorges))
  for k in 0..35 { gorges[k].cuts = [10 + 2 * k] }
  watch.see(mesa(gorges))
  expect watch.captures.latest.map(line => line.number) == List.filled_by(35, k => 35 - k)
  watch.see(mesa(gorges))
  expect watch.captures.latest.map(line => line.number) == List.filled_by(30, k => 35 - k)
}

test "a theft from a basin that has no name isn't logged" {
  var gorges = [Gorge { length: 30 }] + List.filled(48, Gorge { length: 32 })
  var watch = Watch(mesa(gorges))
  gorges[0].cuts = [8]
  watch.see(mesa(gorges))
  expect watch.lines().is_empty() and watch.scarred == [in_gorge(0, 8)]
}

test "a stream that turns from one hollow to another leaves a scar, unless it's by the lake" {
  // The lake behind the first gorge's dam stands at 53 m, and its stream falls 1 m in each cell.
  (cut, is_scarred) = each((10, false), (20, false), (22, true), (60, true))
  var gorges = List.filled(2, Gorge { length: 100 }), watch = Watch(mesa(gorges))
  for cuts in [List<Int>(), [cut]] {
    gorges[0].cuts = cuts
    var heights = mesa(gorges)
    for k in 0..2 { heights[in_gorge(k, 5)] += 10 * meter }
    watch.see(heights)
  }

  expect watch.scarred.has(in_gorge(0, cut)) == is_scarred
}

test "a lake is stolen from the name that it had, though that has passed to another river" {
  var gorges = List.filled(48, Gorge { length: 32 }) + [Gorge { length: 22 }]
  var watch = Watch(mesa(gorges))
  name = watch.color_of(in_gorge(0, 3))
  for cuts in [List<Int>(), [6]] {
    gorges[0].cuts = cuts
    var heights = mesa(gorges)
    heights[in_gorge(0, 5)] += 100 * meter
    watch.see(heights)
    expect watch.color_of(in_gorge(48, 3)) == name
  }

  expect watch.color_of(in_gorge(0, 20)) == watch.color_of(in_gorge(1, 3))
  expect watch.lines() == [(watch.color_of(in_gorge(1, 3)), name, in_gorge(0, 6))]
}

test "a line doesn't give its victim the color of a river that has only inherited its name" {
  var gorges = List.filled(47, Gorge { length: 32 }) + [Gorge { length: 22 }, Gorge { length: 40 }]
  var watch = Watch(mesa(gorges))
  name = watch.color_of(in_gorge(0, 3))
  for (joins, is_cut) in [(false, false), (true, false), (true, true)] {
    gorges[47].joins_next = joins
    if is_cut { gorges[0].cuts = [6] }
    var heights = mesa(gorges)
    heights[in_gorge(0, 5)] += 100 * meter
    watch.see(heights)
  }

  expect watch.rivers.valleys[in_gorge(47, 9)] == name and watch.color_of(in_gorge(47, 9)) != name
  expect watch.captures.latest.map(line => (line.victim, line.victim_color)) == [(name, name)]
}

// A dam at the mouth takes the river's name into its lake. One near it leaves too little to keep
// the name, and one far up leaves enough.
table Dam  | inland: Int {
  at_mouth | 2
  near     | 5
  far      | 20
}

// Each of three gorges may be dammed, and may be cut through to the next, above any dam.
type Works = List<[(Dam?, Bool); 3]> where it.size <= 8

test "however valleys are dammed and drained, one that comes back under another name has a line" (
  works: Works,
  are_names_short: Bool,
) {
  set_time_limit(5m)
  var gorges = List.filled(4, Gorge { length: 100 })
  if are_names_short {
    gorges += List.filled(44, Gorge { length: 32 }) + [Gorge { length: 22 }]
  }

  var watch = Watch(mesa(gorges))
  heads = [0, 1, 2].map(k => in_gorge(k, 70))

  // Each valley's name when it last reached the sea, and how many lines there were then.
  var last_seen = heads.map(head => (watch.rivers.valleys[head], 0))
  for work in works + [[(none, false); 3]] {
    for k in 0..3 {
      gorges[k].cuts = if work[k].1 { [30 + 2 * k] } else { [] }
    }

    var heights = mesa(gorges)
    for k in 0..3 {
      if work[k].0 is some(dam) { heights[in_gorge(k, dam.inland)] += 100 * meter }
    }

    watch.see(heights, ticks_later: tug_ticks)
    for k, head in heads {
      if watch.drainage.is_in_hollow(head) { continue }
      ((was, count), now) = (last_seen[k], watch.rivers.valleys[head])
      since = watch.captures.latest.filter(line => line.number > count)

      // Neighbors that come back at once with each other's names are in a tug of war.
      is_tug =
        since.any(line => line.tick == watch.tick and was == line.thief and now == line.victim)
      expect now == was
        or is_tug
        or (since.any(line => was == line.victim) and since.any(line => now == line.thief))
      last_seen[k] = (now, watch.captures.count())
    }
  }
}

test "a river that finds a new way over its cliff hasn't been stolen" {
  var ground = two_valleys(), watch = Watch(ground.heights())
  north = watch.color_of(at(5, 6))
  breach(edit ground, 39)
  watch.see(ground.heights())
  expect watch.lines().is_empty() and watch.color_of(at(5, 6)) == north
}

test "rivers that find new ways over their cliffs keep their names, with no chance to swap them" {
  var ground = two_valleys(), watch = Watch(ground.heights())
  original = [6, 18].map(row => watch.color_of(at(5, row)))
  for row in [7, 19] { ground.lift(at(39, row), 100 * meter) }
  watch.see(ground.heights())
  expect [6, 18].map(row => watch.color_of(at(5, row))) == original
  expect watch.lines().is_empty() and watch.rivers.gone.is_empty()
}

test "a river that bends round one cell of its bed keeps its name, though that cell drains elsewhere" {
  var gorges = [Gorge { length: 100 }, Gorge { length: 10 }], watch = Watch(mesa(gorges))
  name = watch.color_of(in_gorge(0, 50))
  gorges[0].skirts = true
  watch.see(mesa(gorges))
  expect watch.color_of(in_gorge(0, 50)) == name
}

test "a river that bends round one cell of its bed, just as it steals another, is still the thief" {
  var gorges = [Gorge { length: 100 }, Gorge { length: 60 }], watch = Watch(mesa(gorges))
  (victim, thief) = (watch.color_of(in_gorge(0, 50)), watch.color_of(in_gorge(1, 50)))
  (gorges[0].cuts, gorges[1].skirts) = ([6], true)
  watch.see(mesa(gorges))
  expect watch.lines() == [(thief, victim, in_gorge(0, 6))]
  expect watch.color_of(in_gorge(0, 50)) == thief
}

test "a large river that's stolen whole takes the color of a smaller thief" {
  var gorges = [Gorge { length: 100 }, Gorge { length: 30 }], watch = Watch(mesa(gorges))
  (victim, thief) = (watch.color_of(in_gorge(0, 3)), watch.color_of(in_gorge(1, 3)))
  gorges[0].cuts = [3]
  watch.see(mesa(gorges))
  expect watch.lines() == [(thief, victim, in_gorge(0, 3))]
  expect watch.color_of(in_gorge(0, 50)) == thief
}

test "two rivers that are robbed through one channel each have a line for their own land" {
  var gorges = List.filled(3, Gorge { length: 100 }), watch = Watch(mesa(gorges))
  names = [0, 1, 2].map(k => watch.color_of(in_gorge(k, 3)))
  (gorges[0].cuts, gorges[1].cuts) = ([60], [20])
  watch.see(mesa(gorges))
  expect watch.lines()
    == [(names[2], names[0], in_gorge(0, 60)), (names[2], names[1], in_gorge(1, 20))]
  expect watch.captures.latest.map(line => line.area / 16) == [7, 15]
}

// All the names are in use. The second gorge is about to turn into the third, and that into a
// gully.
fn before_a_trade(lengths: [Int; 3]) -> (List<Gorge>, Watch, List<RiverId>) {
  gorges =
    (lengths[..] + [3]).map(length => Gorge { length }) + List.filled(45, Gorge { length: 32 })
  watch = Watch(mesa(gorges))
  names = [0, 1, 2].map(k => watch.color_of(in_gorge(k, 3)))
  (gorges, watch, names)
}

test "a river that's robbed as it robs keeps its name at its mouth, if it has 3 km² of its own there" {
  (cut, is_trade) = each((5, true), (17, true), (18, false))
  var (gorges, watch, names) = before_a_trade([32, 60, 100])
  (gorges[1].cuts, gorges[2].cuts, gorges[3].length) = ([3], [cut], cut)
  watch.see(mesa(gorges))
  colors = [1, 2].map(k => watch.color_of(in_gorge(k, 50)))
  expect colors == if is_trade { [names[1], names[2]] } else { [names[2], names[1]] }
  expect watch.lines().size == if is_trade { 0 } else { 2 }
  expect watch.scarred.has(in_gorge(1, 3)) and watch.scarred.has(in_gorge(2, cut))
}

test "a mouth that's shared after a trade is undone shows the larger of the rivers that are there" {
  (lengths, larger) = each(([70, 40, 100], 0), ([70, 100, 40], 1))
  var (gorges, watch, names) = before_a_trade(lengths)
  (gorges[1].cuts, gorges[2].cuts, gorges[3].length) = ([3], [5], 5)

  // A spit leads the first river along the shore, to the third's old mouth.
  var heights = mesa(gorges)
  for step in -1..6 {
    shore = in_gorge(0, 1) + step * columns
    (heights[shore], heights[shore + 1]) =
      (sea_level + (10 - step) * meter, sea_level + 900 * meter)
  }

  watch.see(heights)
  expect [0, 1, 2].map(k => watch.rivers.valleys[in_gorge(k, 30)]) == names.map(name => some(name))
  expect watch.rivers.traded is not none and watch.color_of(in_gorge(0, 30)) == names[larger]
}

// These distances, in cells and in ticks, fall on both sides of the limits of a tug of war.
const cut_places = [12, 16, 20, 24, 60, 64, 68, 72, 76, 80, 84, 88]
const pauses = [0, 1, 74, 149, 150]

type Upper = Int where 0 <= it <= 1
type CutPlace = Int where 0 <= it < cut_places.size
type Pause = Int where 0 <= it < pauses.size

// A cut is made, or filled in if it's there already. Either way, one stream changes gorges. At the
// same moment a stream may bend or straighten, and two rivers may join or part on the flats.
data Event { gorge: Upper, place: CutPlace, pause: Pause, also_bends: Bool, also_joins: Upper? }
type Events = List<Event> where it.size <= 24

// Which gorge takes a cell's water down to the flats.
fn gorge_of(drainage: Drainage, cell: Cell) -> Int? {
  path = drainage.path_from(cell)
  [0, 1, 2].first_where(k => path.has(in_gorge(k, 3)))
}

test "each theft of 3 km² has exactly one line, unless it's part of a tug of war" (events: Events) {
  set_time_limit(5m)
  var gorges = List.filled(3, Gorge { length: 100 }), watch = Watch(mesa(gorges))
  names = [0, 1, 2].map(k => watch.color_of(in_gorge(k, 3)))
  var log = List<Capture>()
  for event in events {
    cut = cut_places[event.place] + event.gorge * 2  // No cut leads straight into another.
    edit cuts = gorges[event.gorge].cuts
    if cuts.has(cut) { cuts.retain(other => other != cut) } else { cuts.push(cut) }
    if event.also_bends {
      gorges[0].bends = if gorges[0].bends.is_empty() { [40, 50] } else { [] }
    }

    if event.also_joins is some(k) { gorges[k].joins_next = not gorges[k].joins_next }
    before = copy watch.drainage
    colors = [0, 1, 2].map(k => watch.color_of(in_gorge(k, 3)))
    watch.see(mesa(gorges), ticks_later: pauses[event.pause])

    // A stream that's too small by itself may reach 3 km² with the land along a new cut.
    var elbow = in_gorge(event.gorge, cut)
    if watch.drainage.areas[elbow] < 3 * 16 and gorges[event.gorge].cuts.has(cut) {
      elbow += columns
    }

    (some(from), some(to)) =
      (gorge_of(before, elbow), gorge_of(watch.drainage, elbow)) else panic("a gorge is dammed")
    (thief, victim) = (names[to], names[from])
    area = watch.drainage.valley_above(elbow).count(cell => gorge_of(before, cell) == from)
    is_tug = log.any(line => {
      [(thief, victim), (victim, thief)].has((line.thief, line.victim))
        and (center(line.elbow) - center(elbow)).length() / 4 < 2
        and (watch.tick - line.tick) * 500 < 75_000
        and area < line.area * 2
    })

    if from != to and area >= 3 * 16 and not is_tug {
      log.push(Capture {
        number: log.size + 1,
        tick: watch.tick,
        elbow,
        thief,
        victim,
        area,
        thief_color: watch.color_of(elbow),
        victim_color: colors[from],
      })
    }

    expect watch.captures.latest == log.reversed()
  }
}

type GorgeLength = Int where 8 <= it <= 100

// Whether each of three gorges skirts its last cell, and whether it joins the next.
type Shapes = List<[(Bool, Bool); 3]> where it.size <= 6

fn check_names_through(lengths: [GorgeLength; 4], shapes: Shapes) {
  var gorges = lengths.map(length => Gorge { length }), watch = Watch(mesa(gorges))
  var names = [0, 1, 2, 3].map(k => watch.rivers.valleys[in_gorge(k, 8)])
  for shape in shapes {
    for k, wanted in shape { (gorges[k].skirts, gorges[k].joins_next) = wanted }
    watch.see(mesa(gorges))
    expect watch.lines().is_empty()
    for k in 0..4 {
      name = names[k] else continue
      expect watch.rivers.valleys[in_gorge(k, 8)] == name

      // Once gullies have made a stream less than a third of its river, another may take the lead.
      own_area = watch.rivers.valleys.count(owner => owner == name)
      if watch.drainage.areas[in_gorge(k, 5)] * 3 < own_area { names[k] = none }
    }
  }
}

test "however streams bend and join as they reach the flats, each valley keeps its river's name" (
  lengths: [GorgeLength; 4],
  shapes: Shapes,
) {
  set_time_limit(5m)

  // Going straight from a bend to a join, or back, crosses a divide above the flats. That's a
  // theft.
  var harmless = copy shapes
  for at in 1..harmless.size {
    for k in 0..3 {
      (skirts, joins) = harmless[at][k]
      if skirts != joins and harmless[at - 1][k] == (joins, skirts) { harmless[at][k].1 = skirts }
    }
  }

  check_names_through(lengths, harmless)
}

test "a gully doesn't leave with the name of a river that shifts its bed as they join or part" {
  plain = (false, false)
  skirts = (true, false)
  joins = (false, true)
  check_names_through([9, 16, 8, 8], [[plain, skirts, plain], [joins, plain, plain], [plain; 3]])
  check_names_through([8, 9, 16, 15], [[plain, plain, skirts], [plain, joins, plain], [plain; 3]])
  check_names_through([18, 8, 8, 8], [[joins, joins, plain], [skirts, plain, plain]])
  check_names_through([8, 8, 16, 16], [[joins; 3], [(true, true); 3], [plain; 3]])
}
