import shading { random, vec2 }
import ./brush { Tool }
import ./grid { Cell, cell_at, center, map_size }
import ./islands { at, river_named, run_until, two_valleys }
import ./rivers { RiverId }

test "rain wears a plateau down, without losing any of it or digging a hollow" {
  var land = Landscape.from_seed(1)
  total = land.ground.rock.sum()
  run_until(edit land, 30_000)
  (rock, soil, silt) = (land.ground.rock.sum(), land.ground.soil.sum(), land.ground.silt.sum())
  expect soil > 0 and silt > 0
  expect rock + soil + silt == total
  expect not land.drainage.order.any(cell => land.drainage.is_in_hollow(cell))
}

fn rock_after_a_tick(hardness_of: fn(Cell) -> Hardness) -> List<Size> {
  var land = Landscape(two_valleys(), List.filled_by(cell_count, cell => hardness_of(cell)))
  land.tick()
  land.ground.rock
}

test "a tick wears each cell by its own hardness" {
  soft = rock_after_a_tick(_ => 0)
  hard = rock_after_a_tick(_ => 80)
  banded = rock_after_a_tick(cell => cell % 2 * 80)

  // These cells are on the cliffs, and drain straight into the sea.
  for row in 0..24 {
    (even, odd) = (at(0, row), at(39, row))
    expect soft[even] == banded[even] < hard[even]
    expect soft[odd] < banded[odd] == hard[odd]
  }
}

test "left alone, a plateau has a large valley stolen within two minutes" {
  set_time_limit(3m)
  var land = Landscape.from_seed(each(1..=3))
  while not land.captures.latest.any(capture => capture.area > 300) {
    expect land.ticks < 1200
    land.tick()
  }
}

test "after a rowdy lesson the total holds, and all the rain still reaches the sea" {
  set_time_limit(3m)
  var land = Landscape.from_seed(4)
  for k in 0..150 {
    path = List.filled_by(2, end => vec2(random(k * 4 + end), random(k * 4 + end + 2)) * map_size)
    land.touch(Stroke { tool: Tool.all[k % Tool.all.size], path, seconds: 0.1 })
    if k % 40 == 0 { land.tilt(Side.all[k / 40]) }
    land.tick()
  }

  (ground, sea_cells) =
    (land.ground, land.drainage.order.filter(cell => land.drainage.is_sea(cell)))
  expect ground.rock.sum() + ground.soil.sum() + ground.silt.sum()
    == Plateau(4).rock().sum() + ground.raised
  expect sea_cells.sum(cell => land.flows[cell]) == land.weather.rain().sum()
}

const opening_seed = 13

test "on the opening island, two valleys share a mouth for a while, and come back as they were" {
  set_time_limit(10m)
  var land = Landscape.from_seed(opening_seed)
  run_until(edit land, 402_500)
  damson = land.rivers.ending_at(cell_at(210, 31)) else panic("no name")
  valley = land.drainage.heart_of_valley(cell_at(210, 31))
  speedwell = land.rivers.ending_at(land.drainage.end[cell_at(194, 53)]) else panic("no name")

  run_until(edit land, 403_000)
  expect land.rivers.ending_at(land.drainage.end[valley]) == speedwell
  expect not land.rivers.flowing.any(river => river.id == damson)
  run_until(edit land, 404_500)
  expect land.rivers.ending_at(cell_at(210, 31)) == damson

  run_until(edit land, 1_156_500)
  lichen = land.rivers.ending_at(cell_at(138, 15)) else panic("no name")
  run_until(edit land, 1_159_000)
  expect land.rivers.ending_at(cell_at(138, 15)) == lichen
}

// The year, the km² and the pin of each line that's pinned within 3 km of a place, oldest first.
fn lines_near(land: Landscape, place: Cell) -> List<(Int, Int, Cell)> {
  land.captures.latest.reversed()
    .filter(line => (center(line.elbow) - center(place)).length() < 12)
    .map(line => (line.tick * years_per_tick, line.area / 16, line.elbow))
}

test "a great theft is logged, though the same rivers had a small one close by" {
  set_time_limit(3m)
  var land = Landscape.from_seed(777)
  run_until(edit land, 259_000)
  expect lines_near(land, cell_at(160, 142))
    == [(187_500, 5, cell_at(154, 144)), (259_000, 97, cell_at(160, 142))]
}

test "a valley that's taken, taken back and taken again has one line" {
  set_time_limit(3m)
  var land = Landscape.from_seed(opening_seed)
  run_until(edit land, 354_500)
  expect lines_near(land, cell_at(32, 107)) == [(340_000, 36, cell_at(32, 107))]
}

test "a valley has one line, though its stream cuts a corner just as it's stolen" {
  set_time_limit(10m)
  var land = Landscape.from_seed(1)
  run_until(edit land, 1_330_500)
  expect land.captures.latest
      .filter(line => line.tick == land.ticks)
      .map(line => (line.area / 16, line.elbow))
    == [(56, cell_at(114, 38))]
  expect not land.captures.latest.any(line => line.elbow == cell_at(108, 48))
}

fn touch_with_hill(edit land: Landscape, column: F32, row: F32) {
  land.touch(Stroke { tool: :raise, path: [vec2(column, row)], seconds: 0.06 })
}

fn valley_of(land: Landscape, river: RiverId) -> List<Cell> {
  land.drainage.order.filter(
    cell => land.rivers.valleys[cell] == river and not land.drainage.is_sea(cell)
  )
}

// Expects that this many cells of a valley drain to a mouth, and have a river's name and color.
fn check_piece(land: Landscape, valley: [Cell], mouth: Cell, area: Int, river: RiverId) {
  piece = valley.filter(cell => land.drainage.end[cell] == mouth)
  expect piece.size == area and piece.all(cell => land.rivers.valleys[cell] == river)
  expect land.rivers.ending_at(mouth) == river
}

test "a hill that dams part of the Rowan leaves its name on the land that still reaches its mouth" {
  set_time_limit(10m)
  var land = Landscape.from_seed(opening_seed)
  run_until(edit land, 750_000)
  rowan = river_named("Rowan")
  (valley, lines) = (valley_of(land, rowan), land.captures.count())
  expect valley.size == 223

  touch_with_hill(edit land, 108, 27)
  check_piece(land, valley, cell_at(114, 15), 87, rowan)
  expect land.captures.count() == lines
}

test "a hill that turns the Mallow into the Tern's bed, and the Tern aside, leaves each its name" {
  var land = Landscape.from_seed(opening_seed)
  (mallow, tern) = (river_named("Mallow"), river_named("Tern"))
  (mallows, terns) = (valley_of(land, mallow), valley_of(land, tern))
  expect mallows.size == 110 and terns.size == 87

  touch_with_hill(edit land, 138, 24)
  check_piece(land, mallows, cell_at(129, 20), 81, mallow)
  check_piece(land, terns, cell_at(128, 21), 78, tern)
  expect land.captures.latest.is_empty()
  expect land.scars.by_cell.size == 7
}

test "when the Sorrel robs the Speedwell, the scar runs all the way down the old course" {
  set_time_limit(3m)
  var land = Landscape.from_seed(opening_seed)
  run_until(edit land, 401_500)
  elbow = cell_at(166, 64)
  course = land.drainage.path_from(elbow)[1..=27].list()
  expect course.last() == cell_at(192, 53)

  land.tick()
  line = land.captures.latest[0]
  expect (line.thief, line.victim) == (river_named("Sorrel"), river_named("Speedwell"))
  expect line.elbow == elbow
  expect land.scars.by_cell.keys().filter(cell => land.scars.by_cell.get(cell)?.tick == land.ticks)
    == course
}

test "a landscape comes out of its packing as it went in" {
  set_time_limit(5m)
  var land = Landscape.from_seed(13)
  expect land.pack().unpack() == land
  for tool in Tool.all {
    land.touch(Stroke {
      tool,
      path: [center(cell_at(120, 60)), center(cell_at(120, 130))],
      seconds: 0.1,
    })

    land.tick()
    expect land.pack().unpack() == land
  }
}

// The km² of each line that the land's latest year has for these two rivers.
fn robbed(land: Landscape, thief: Str, victim: Str) -> List<Int> {
  land.captures.latest
    .filter(line => line.tick == land.ticks)
    .filter(line => line.thief == river_named(thief) and line.victim == river_named(victim))
    .map(line => line.area / 16)
}

test "the great valleys that a tilt puts in hollows have their lines as they drain" {
  set_time_limit(5m)
  var land = Landscape.from_seed(4)
  run_until(edit land, 10_000)
  land.tilt(:north)
  for (year, thief, victim) in [
    (12_000, "Rowan", "Juniper"),
    (16_500, "Amber", "Madder"),
    (25_500, "Thrift", "Primrose"),
  ] {
    run_until(edit land, year)
    expect robbed(land, thief, victim).any(km => km > 100)
  }
}

test "the Juniper is robbed long after a hill has cost it its name" {
  set_time_limit(5m)
  var land = Landscape.from_seed(opening_seed)
  run_until(edit land, 10_000)
  for _ in 0..10 { touch_with_hill(edit land, 210, 83) }
  run_until(edit land, 179_000)
  expect robbed(land, "Primrose", "Juniper").any(km => km > 150)
}

test "a canal steals the Woad, though it only meets the old course again on the flats" {
  var land = Landscape.from_seed(1037)
  (drop, offset) = (cell_at(191, 147), each(F32(0), 0.5))
  expect land.rivers.valleys[drop] == river_named("Woad")
  places = [vec2(76, 164), vec2(112, 164), vec2(148, 163), vec2(184, 162), vec2(220, 161)]
  for k in 0..4 {
    land.touch(Stroke {
      tool: :dig,
      path: [places[k] + offset, places[k + 1] + offset],
      seconds: 0.06,
    })
  }

  expect land.rivers.valleys[drop] == river_named("Moss")
  expect robbed(land, "Moss", "Woad") is [15..=19]
}
