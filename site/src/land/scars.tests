import ./islands { at, breach, two_valleys }

test "a scar runs down the old course from the elbow, and heals if the river returns" {
  var ground = two_valleys(), scars = Scars()
  before = Drainage(ground.heights())
  breach(edit ground, 20)
  after = Drainage(ground.heights())
  scars.abandon(at(19, 6), before, after)
  scars.heal(after)
  expect scars.reaches.keys() == List.filled_by(20, k => at(20 + k, 6))

  scars.heal(before)
  expect scars.reaches.is_empty()
}
