test "rain wears a plateau down, without losing any of it or digging a hollow" {
  var land = Landscape.from_seed(1)
  total = land.ground.rock.sum()
  for _ in 0..60 { land.tick() }
  (rock, soil, silt) = (land.ground.rock.sum(), land.ground.soil.sum(), land.ground.silt.sum())
  expect soil > 0 and silt > 0
  expect rock + soil + silt == total
  expect not land.drainage.order.any(cell => land.drainage.is_in_hollow(cell))
}
