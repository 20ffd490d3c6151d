import ./ground { Ground, meter }
import ./islands { at, breach, two_valleys }

// The captures that are seen as the ground takes each of these shapes in turn, some ticks apart.
fn captures_over(grounds: [Ground], ticks_apart: Int = 1) -> List<Capture> {
  var before = Drainage(grounds[0].heights()), rivers = Rivers(before)
  var captures = Captures(before, rivers)
  for k, ground in grounds {
    after = Drainage(ground.heights())
    rivers.follow(after)
    captures.follow(diversions(before, after), after, rivers, k * ticks_apart)
    before = after
  }

  captures.latest
}

fn breached(take ground: Ground) -> Ground {
  breach(edit ground, 20)
  ground
}

fn dammed(take ground: Ground) -> Ground {
  for row in 1..12 { ground.raise(at(21, row), 100 * meter) }
  ground
}

test "cutting the ridge is a capture, by the lower river, of all that's above the elbow" {
  drainage = Drainage(two_valleys().heights())
  owners = Rivers(drainage).owners(drainage)
  [capture] = captures_over([two_valleys(), breached(two_valleys())]) else panic("not one capture")
  expect owners[at(30, 18)] == capture.thief and owners[at(30, 6)] == capture.victim
  expect capture.elbow == at(19, 6)

  // That's columns 1 to 19 of rows 1 to 10, less four cells that drain straight into the cut.
  expect capture.area == 19 * 10 - 4
}

test "a dam steals nothing, but the river that drains its lake does" {
  expect captures_over([two_valleys(), dammed(two_valleys()), two_valleys()]).is_empty()
  expect captures_over([two_valleys(), dammed(two_valleys()), breached(dammed(two_valleys()))]).size
    == 1
}

test "a stream that's stolen back only counts again after a while" {
  tug = [two_valleys(), breached(two_valleys()), two_valleys()]
  expect captures_over(tug).size == 1
  expect captures_over(tug, ticks_apart: tug_ticks).map(capture => capture.number) == [2, 1]
}
