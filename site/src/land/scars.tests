import ./islands { at, breach, two_valleys }

// The scars of a capture at column 20, and the drainage before and after it.
fn beheaded() -> (Scars, Drainage, Drainage) {
  var ground = two_valleys(), scars = Scars()
  before = Drainage(ground.heights())
  breach(edit ground, 20)
  after = Drainage(ground.heights())
  scars.abandon(at(19, 6), before, after, 0)
  (scars, before, after)
}

test "a scar runs down the old course from the elbow, and heals if the river returns" {
  var (scars, before, after) = beheaded()
  scars.heal(after.heights, after.areas)
  expect scars.by_cell.keys() == List.filled_by(20, k => at(20 + k, 6))

  scars.heal(before.heights, before.areas)
  expect scars.by_cell.is_empty()
}

test "a scar outlasts the wearing down of the land, but not its burial" {
  var (scars, _, after) = beheaded()
  scars.heal(after.heights.map(height => height - 100 * meter), after.areas)
  expect scars.by_cell.size == 20
  scars.heal(after.heights.map(height => height + 10 * meter), after.areas)
  expect scars.by_cell.is_empty()
}
