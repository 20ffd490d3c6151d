import ./ground { Ground, meter }
import ./islands { Gorge, at, breach, in_gorge, mesa, two_valleys }

// Watches ground that changes only when a test reshapes it.
data Watch { drainage: Drainage, rivers: Rivers, captures: Captures, tick: Int = 0 }

fn Watch.new(take heights: PerCell<Int>) -> Watch {
  drainage = Drainage(heights)
  rivers = Rivers(drainage)
  Watch { captures: Captures(drainage, rivers), drainage, rivers }
}

fn Watch.see(edit self, take heights: PerCell<Int>, ticks_later: Int = 1) {
  before = replace(edit @drainage, Drainage(heights))
  @tick += ticks_later
  @rivers.follow(@drainage)
  @captures.follow(diversions(before, @drainage), @drainage, @rivers, @tick)
}

fn Watch.color_of(self, cell: Cell) -> RiverId {
  @rivers.ending_at(@drainage.end[cell]) else panic("no name")
}

// The captures that are seen as the ground takes each of these shapes in turn, some ticks apart.
fn captures_over(grounds: [Ground], ticks_apart: Int = 1) -> List<Capture> {
  var watch = Watch(grounds[0].heights())
  for ground in grounds[1..] { watch.see(ground.heights(), ticks_later: ticks_apart) }
  watch.captures.latest
}

fn breached(take ground: Ground) -> Ground {
  breach(edit ground, 20)
  ground
}

fn dammed(take ground: Ground) -> Ground {
  for row in 1..12 { ground.raise(at(21, row), 100 * meter) }
  ground
}

test "cutting the ridge is a capture, by the lower river, of all that's above the elbow" {
  drainage = Drainage(two_valleys().heights())
  owners = Rivers(drainage).owners(drainage)
  [capture] = captures_over([two_valleys(), breached(two_valleys())]) else panic("not one capture")
  expect owners[at(30, 18)] == capture.thief and owners[at(30, 6)] == capture.victim
  expect capture.elbow == at(19, 6)

  // That's columns 1 to 19 of rows 1 to 10, less four cells that drain straight into the cut.
  expect capture.area == 19 * 10 - 4
}

test "a dam steals nothing, but the river that drains its lake does" {
  expect captures_over([two_valleys(), dammed(two_valleys()), two_valleys()]).is_empty()
  expect captures_over([two_valleys(), dammed(two_valleys()), breached(dammed(two_valleys()))]).size
    == 1
}

test "a stream that's stolen back only counts again after a while" {
  tug = [two_valleys(), breached(two_valleys()), two_valleys()]
  expect captures_over(tug).size == 1
  expect captures_over(tug, ticks_apart: tug_ticks).map(capture => capture.number) == [2, 1]
}

test "a third river that takes the same 10 km², close by and soon after, gets a line of its own" {
  var gorges = [Gorge { length: 72 }, Gorge { length: 20 }, Gorge { length: 20 }]
  var watch = Watch(mesa(gorges))
  [second, first, third] =
    [0, 1, 2].map(k => watch.color_of(in_gorge(k, 3))) else panic("not three")
  gorges[0].cuts = [20]
  watch.see(mesa(gorges))
  gorges[1].cuts = [17]
  watch.see(mesa(gorges), ticks_later: 10)
  expect watch.captures.latest.map(line => (line.thief, line.victim, line.area / 16))
    == [(third, first, 10), (first, second, 10)]
}
