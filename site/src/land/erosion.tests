import ./islands { at, island }

// A steep valley that levels out before it reaches the sea.
fn valley() -> Ground {
  var ground = island(["99999999", "98511111", "99999999"])
  for column in 3..8 { ground.raise(at(column, 1), (8 - column) * 100) }
  ground
}

fn after_rain(take ground: Ground, hardness: Hardness, ticks: Int) -> Ground {
  for _ in 0..ticks {
    drainage = Drainage(ground.heights())
    erode(edit ground, drainage, Lakes(drainage), drainage.areas, List.filled(cell_count, hardness))
  }

  ground
}

test "rain lifts steep ground, and drops it on the flat below" {
  (before, after) = (valley(), after_rain(valley(), 20, 10))
  (steep, flat) = (at(2, 1), at(4, 1))
  expect after.rock[steep] < before.rock[steep] and after.soil[steep] == 0
  expect after.rock[flat] == before.rock[flat] and after.soil[flat] > 0
}

test "32 more points of hardness slow the wear to a quarter" {
  stream = Stream { flow: 100, drop: 30 * meter, slope: 331 * meter, silt: 0 }
  expect (stream.cut(0), stream.cut(32)) == (1900, 475)
}

test "silt moves one cell in a tick" {
  var ground = island(["99999", "98642", "99999"])
  ground.lift(at(1, 1), 2 * meter)
  after = after_rain(ground, 100, 1)
  expect after.silt[at(2, 1)] >= 2 * meter and after.silt[at(3, 1)] < meter
}

test "silt fills a hollow until it drains" {
  var ground = island(["99999", "98341", "99999"])
  ground.lift(at(1, 1), 20 * meter)
  expect Drainage(ground.heights()).is_in_hollow(at(2, 1))
  after = after_rain(ground, 100, 8)
  expect after.soil[at(2, 1)] > 9 * meter
  expect not Drainage(after.heights()).is_in_hollow(at(2, 1))
}

test "an overflow cuts a soft dam faster than a hard one" {
  crests = [10, 90].map(hardness => {
    var ground = island(["99999", "98341", "99999"])
    cut_rims(
      edit ground,
      Lakes(Drainage(ground.heights())),
      List.filled(cell_count, 500),
      List.filled(cell_count, hardness),
    )
    (ground.height(at(3, 1)) - sea_level) / meter
  })

  expect crests == [36, 39]
}
