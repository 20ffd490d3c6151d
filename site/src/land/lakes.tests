import shading { random }
import ./grid { cell_count }
import ./ground { sea_level }
import ./islands { at, island }

test "two hollows behind one dam fill to its top, and all their rain spills over it" {
  drainage = Drainage(island(["99999999", "92423651", "99999999"]).heights())
  lakes = Lakes(drainage)
  expect lakes.by_bottom.keys() == [at(3, 1), at(1, 1)]
  expect lakes.by_bottom.all((_, lake) => lake.level == sea_level + 60 * meter)
  expect lakes.flows(drainage, List.filled(cell_count, 1))[at(6, 1)] == 6
}

test "on rough ground, every drop of rain reaches the sea, once" {
  seed = each(0..3) * cell_count
  drainage = Drainage(
    List.filled_by(cell_count, cell => sea_level + (random(seed + cell) * 200).to_int_clamped())
  )
  flows = Lakes(drainage).flows(drainage, List.filled(cell_count, 1))
  expect drainage.order.filter(cell => drainage.is_sea(cell)).sum(cell => flows[cell]) == cell_count
}
