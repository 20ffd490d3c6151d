test "a cell lies under its own center" (cell: Cell) { expect cell_under(center(cell)) == cell }

test "the steps from an inner cell lead to its neighbors" (cell: Cell) {
  if margin(cell) > 0 { expect steps.all(step => are_neighbors(cell, cell + step)) }
}

expect Set.of(steps).size == 8
expect not are_neighbors(cell_at(columns - 1, 3), cell_at(0, 4))
expect cell_under(vec2(-0.1, 5)) is none and cell_under(vec2(5, F32(rows))) is none
expect cells_within(center(0), 1) == [0, 1, columns] and cells_within(vec2(-9, 5), 3).is_empty()
