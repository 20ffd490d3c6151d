// The way that one raindrop goes, which the panel draws from the side and the map from above.
import ../land/grid { Cell, cells_per_km, distance_squared }
import ../land/ground { meter, sea_level }
import ../land/landscape { Landscape }
import ../land/reach { Reach }
import ../land/rivers { RiverId }

pub type Destination = river(RiverId) | gully | hollow

// `km` is how far the drop has come, and `meters` is its height above the sea.
pub data Waypoint { km: F64, meters: Int, is_hard: Bool, reach: Reach }

pub data Journey { waypoints: List<Waypoint>, destination: Destination, basin_area: Int }

// It's none for a drop that falls on the sea.
pub fn from(land: Landscape, start: Cell) -> Journey? {
  drainage = land.drainage
  if drainage.is_sea(start) { return none }
  var waypoints = List<Waypoint>(), km = 0.0
  for cell in drainage.path_from(start) {
    waypoints.push(Waypoint {
      km,
      meters: max(drainage.heights[cell] - sea_level, 0) / meter,
      is_hard: land.hardness[cell] > 57,
      reach: Reach(drainage, cell, land.flows[cell]),
    })

    km += F64(distance_squared(cell, drainage.next[cell])).sqrt() / F64(cells_per_km)
  }

  end = drainage.end[start]
  Journey { waypoints, destination: destination_at(land, end), basin_area: drainage.areas[end] }
}

pub fn down_largest_river(land: Landscape) -> Journey? {
  var source = (try land.rivers.flowing.first()).end
  while land.drainage.main_inflow(source) is some(above) { source = above }
  from(land, source)
}

fn destination_at(land: Landscape, end: Cell) -> Destination {
  if land.drainage.is_in_hollow(end) { return :hollow }
  if land.rivers.ending_at(end) is some(river) { :river(river) } else { :gully }
}
