import ./islands { at, island }

// A sea of one depth, some ticks after a load of silt was tipped in at one place.
fn after_spill(depth: Int, place: Cell, silt: Size) -> Ground {
  var ground = Ground.new(List.filled(cell_count, sea_level - depth))
  ground.raise(place, silt)
  ground.lift(place, silt)
  for tick in 0..6 { drift(edit ground, Drainage(ground.heights()), tick) }
  ground
}

test "silt spreads every way, and sinks in deep water" {
  ground = after_spill(2000 * meter, at(0, 0), 100 * meter)
  expect [at(2, 0), at(-2, 0), at(0, 2), at(0, -2)].all(cell => ground.soil[cell] > 0)
}

test "only a heavy load builds a delta" {
  expect after_spill(meter, at(0, 0), 100 * meter).height(at(0, 0)) < sea_level
  expect after_spill(meter, at(0, 0), 9000 * meter).height(at(0, 0)) > sea_level
}

test "no delta reaches the edge of the map" {
  beside_edge = 50 * columns + 1
  expect after_spill(meter, beside_edge, 9000 * meter).height(beside_edge) < sea_level
}
