import ../land/islands { at, island }

test "a river is drawn unbroken through a lake" {
  land = Landscape(island(["9999999", "9823421", "9999999"]), List.filled(cell_count, 0))
  pieces = overflows(land).map(stream => stream.reach)
  expect pieces.last()?.start == bed(land.drainage, at(2, 1))
  expect pieces.first()?.end == bed(land.drainage, at(4, 1))
}
