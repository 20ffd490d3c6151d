import ./drainage { Drainage }
import ./grid { margin }

test "a new plateau is an island with long rivers, hard and soft rock, and no hollows" {
  plateau = Plateau(each(1..5))
  drainage = Drainage(plateau.rock().map(height => Int(height)))
  land = drainage.order.filter(cell => not drainage.is_sea(cell))
  expect land.size > cell_count / 2
  expect land.all(cell => margin(cell) > 6 and not drainage.is_in_hollow(cell))
  expect drainage.areas.any(area => area > 2000)

  hardness = plateau.hardness()
  expect land.size / 8 < land.count(cell => hardness[cell] > 60) < land.size / 2
}
