fn slab() -> Ground { Ground.new(List.filled(cell_count, 100)) }

test "lifted rock is carried as silt, and settles as soil" {
  var ground = slab()
  ground.lift(0, 30)
  ground.carry(0, 1, 20)
  ground.settle(1, 5)
  expect ground.rock[..2] == [70, 100]
  expect ground.silt[..2] == [10, 15]
  expect ground.heights()[..2] == [70, 105]
}

test "soil is lifted before the rock under it" {
  var ground = slab()
  ground.lift(0, 30)
  ground.settle(0, 10)
  ground.lift(0, 6)
  expect (ground.rock[0], ground.soil[0]) == (70, 4)
  ground.lift(0, 6)
  expect (ground.rock[0], ground.soil[0]) == (68, 0)
}

test "asking for more than there is moves only what there is" {
  var ground = slab()
  ground.raise(0, 11)
  ground.lift(0, 999)
  ground.carry(0, 1, 999)
  ground.settle(1, 999)
  expect ground.heights()[..2] == [0, 211]
  expect ground.raised == 11
}
