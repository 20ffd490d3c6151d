import ../land/grid { cell_count }
import ../land/islands { at, island }

test "a drop goes down to the sea, or stops in a hollow" {
  land = Landscape(island(["9999999", "9372321", "9999999"]), List.filled(cell_count, 0))
  [some(to_sea), some(to_hollow), none] =
    [5, 2, 7].map(column => from(land, at(column, 1))) else panic("wrong drops")
  expect to_sea.waypoints.map(point => point.meters) == [20, 10, 0] and to_sea.destination == :gully
  expect to_hollow.waypoints.map(point => point.meters) == [70, 20]
    and to_hollow.destination == :hollow
}
