import ./grid { cell_count }
import ./islands { at, breach, two_valleys }

fn soil_of(meters: Size) -> PerCell<Size> { List.filled(cell_count, meters * meter) }

// The scars of a capture at column 20, and the drainage before and after it.
fn beheaded() -> (Scars, Drainage, Drainage) {
  var ground = two_valleys(), scars = Scars()
  before = Drainage(ground.heights())
  breach(edit ground, 20)
  after = Drainage(ground.heights())
  scars.abandon(at(19, 6), before, after, soil_of(0), 0)
  (scars, before, after)
}

test "a scar runs down the old course from the elbow, and heals if the river returns" {
  var (scars, before, after) = beheaded()
  scars.heal(soil_of(0), after)
  expect scars.by_cell.keys() == List.filled_by(20, k => at(20 + k, 6))

  scars.heal(soil_of(0), before)
  expect scars.by_cell.is_empty()
}

test "a scar outlasts a little silt, but not eight meters of it" {
  var (scars, _, after) = beheaded()
  scars.heal(soil_of(7), after)
  expect scars.by_cell.size == 20
  scars.heal(soil_of(8), after)
  expect scars.by_cell.is_empty()
}

test "a scar stays when a small stream that ran in its bed is stolen, and comes back" {
  var (scars, _, small) = beheaded()
  original = scars.by_cell.values().map(scar => scar.reach)
  var ground = two_valleys()
  breach(edit ground, 20)
  breach(edit ground, 30)
  dry = Drainage(ground.heights())
  scars.abandon(at(29, 6), small, dry, soil_of(0), 1)
  scars.heal(soil_of(0), small)
  expect scars.by_cell.values().map(scar => scar.reach) == original
}

test "a stream that's stolen just above a larger one leaves a scar on its last step, until it's back" {
  var ground = two_valleys(), scars = Scars()
  joined = Drainage(ground.heights())
  (elbow, river) = (at(37, 7), at(37, 6))
  expect joined.next[elbow] == river

  // A gully takes the hillside's stream straight to the sea.
  for column in 38..40 { ground.lift(at(column, 8), 150 * meter + column) }
  stolen = Drainage(ground.heights())
  scars.follow([elbow], joined, stolen, soil_of(0), 0)
  scars.follow([], stolen, stolen, soil_of(7), 1)
  expect scars.by_cell.is_empty() and scars.by_step.keys() == [(elbow, river)]

  if each(true, false) { scars.heal(soil_of(0), joined) } else { scars.heal(soil_of(8), stolen) }
  expect scars.by_step.is_empty()
}
