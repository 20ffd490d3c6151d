import ../land/grid { cell_count }

test "a slab of 64 by 48 by 9 kilometers, with a little of it moved" {
  var ground = Ground.new(List.filled(cell_count, 9000 * meter))
  ground.raise(0, 16_000 * meter)
  ground.lift(1, 8000 * meter)
  ground.settle(1, 3200 * meter)
  expect Ledger(ground) == Ledger { rock: 276_485, soil: 2, silt: 3, starting: 276_480, raised: 10 }
}
