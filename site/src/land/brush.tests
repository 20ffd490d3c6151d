import ./islands { at, run_until, two_valleys }
import ./landscape { Landscape }

fn valleys() -> Landscape { Landscape(two_valleys(), List.filled(cell_count, 30)) }

fn drag(edit land: Landscape, tool: Tool, from: Cell, to: Cell) {
  land.touch(Stroke { tool, path: [center(from), center(to)], seconds: 0.1 })
}

test "a hill rises under the pointer, and all of it is counted as raised" {
  var land = valleys()
  drag(edit land, :raise, at(10, 12), at(10, 12))
  before = two_valleys()
  expect land.ground.height(at(10, 12)) > before.height(at(10, 12)) + 40 * meter
  expect land.ground.height(at(24, 12)) == before.height(at(24, 12))
  expect land.ground.raised == land.ground.rock.sum() - before.rock.sum()
}

test "an island can be raised from the deepest sea, but only so high" {
  var land = Landscape(Ground.new(List.filled(cell_count, 0)), List.filled(cell_count, 30))
  for _ in 0..150 { drag(edit land, :raise, at(0, 0), at(0, 0)) }
  expect 2300 * meter < land.ground.height(at(0, 0)) - sea_level <= 2400 * meter
}

test "a slow frame doesn't throw the seabed into the sky" {
  var land =
    Landscape(Ground.new(List.filled(cell_count, 4000 * meter)), List.filled(cell_count, 30))
  land.touch(Stroke { tool: :raise, path: [center(at(0, 0))], seconds: 0.2 })
  expect land.drainage.heights.all(height => height < sea_level + 500 * meter)
}

test "a fast drag paints an unbroken band, and moves no ground" {
  var land = valleys()
  drag(edit land, :harden, at(20, 0), at(20, 23))
  for row in 0..24 {
    expect (land.hardness[at(20, row)], land.hardness[at(26, row)]) == (96, 30)
  }

  drag(edit land, :soften, at(20, 0), at(20, 0))
  expect land.hardness[at(20, 0)] == 6
  expect land.ground == two_valleys()
}

test "digging through the ridge hands the higher river to the lower" {
  var land = valleys()
  drag(edit land, :dig, at(20, 6), at(20, 16))
  run_until(edit land, 10_000)
  expect land.drainage.end[at(10, 6)] == land.drainage.end[at(30, 18)]
  expect land.captures.count() == 1 and land.scars.by_cell.has(at(26, 6))
  expect land.ground.raised == 0
}

test "a canal leaves the old course as a scar, though the river was already dammed farther down" {
  var ground = two_valleys()
  for row in [6, 18] { ground.raise(at(36, row), 3 * meter) }
  var land = Landscape(ground, List.filled(cell_count, 30))
  expect land.drainage.is_in_hollow(at(10, 6))
  drag(edit land, :dig, at(20, 6), at(20, 16))
  expect land.drainage.end[at(10, 6)] != land.drainage.end[at(26, 6)]
  expect land.scars.by_cell.has(at(26, 6))
}

test "a tilt lifts the named side most, leaves the sea alone, and keeps the scars" {
  var land = valleys()
  drag(edit land, :dig, at(20, 6), at(20, 16))
  before = land.drainage.heights
  land.tilt(:north)
  rises = [at(5, 0), at(5, 23), at(5, 30)].map(cell => land.ground.height(cell) - before[cell])
  expect rises[0] > 0 and rises[1] > 0 and rises[2] == 0
  expect land.ground.height(at(5, 1)) > land.ground.height(at(5, 11))
    and before[at(5, 1)] == before[at(5, 11)]
  expect land.scars.by_cell.has(at(26, 6))
}

test "any stroke, on the map or off it, keeps the total" (tool: Tool, points: [(i16, i16); 2]) {
  var land = valleys()
  land.touch(Stroke {
    tool,
    path: points.map(((x, y)) => vec2(F32(x), F32(y)) + 110),
    seconds: 0.1,
  })

  ground = land.ground
  expect ground.rock.sum() + ground.soil.sum() + ground.silt.sum()
    == two_valleys().rock.sum() + ground.raised
}
