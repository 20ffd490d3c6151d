// Rivers that share a mouth make one basin, but each still has a valley of its own within it.
import ./drainage {
  Drainage, all_cells, area_at_end_is_basin, count_is_by_members, ends_are_found_downhill,
  runs_upstream,
}
import ./grid { Cell, PerCell, cell_count }
import ./rivers { River, RiverId, is_upland, river_limit }

part proofs/valleys

// The named river whose own valley each cell is in.
pub type Valleys = PerCell<RiverId?>

// One river's part of its basin. Its `foot` is the cell of it that carries the most water.
pub data Share { area: Size = 0, foot: Cell? = none }

// How many cells of land are in a river's own valley.
pub spec fn valley_area(valleys: Valleys, drainage: Drainage, id: RiverId) -> Int {
  opaque

  all_cells().count(cell => not drainage.is_sea(cell) and valleys[cell] == id)
}

// How many of those drain to one end. Once the ground has changed, a valley may have many pieces.
pub spec fn piece_area(valleys: Valleys, drainage: Drainage, id: RiverId, end: Cell) -> Int {
  opaque

  all_cells()
    .count(cell => not drainage.is_sea(cell) and valleys[cell] == id and drainage.end[cell] == end)
}

// Each cell is in the valley of a river that ends where its water does, if there's one.
pub spec fn lie_in_basins(valleys: Valleys, drainage: Drainage, rivers: [River]) -> Bool {
  every cell in 0..cell_count {
    if valleys[cell] is some(id) {
      any river in rivers { river.id == id and river.end == drainage.end[cell] }
    } else {
      every river in rivers { river.end != drainage.end[cell] }
    }
  }
}

pub spec fn is_alone(river: River, rivers: [River]) -> Bool {
  every other in rivers { other.end != river.end or other.id == river.id }
}

// Each basin of `valleys` comes whole, and is divided here if several rivers end there. `former`
// has their valleys from before the ground changed. Returns each river's share, by its id.
pub fn divide(
  edit valleys: Valleys,
  former: Valleys,
  drainage: Drainage,
  rivers: [River],
) -> List<Share> {
  proved require rivers.all_distinct(river => river.id)
  proved require every river in rivers { river.drains_its_basin(drainage) }
  proved require lie_in_basins(valleys, drainage, rivers)
  claim lie_in_basins(valleys, drainage, rivers)
  claim result.size == river_limit
  claim every river in rivers {
    result[river.id].area == valley_area(valleys, drainage, river.id)
  }

  var shares = List.filled(river_limit, Share {})
  var sharing: List<River?> = List.filled(river_limit, none)
  for k, river in rivers {
    invariant every id, entry in sharing {
      if entry is some(sharer) { sharer.id == id and rivers[..k].has(sharer) }
    }

    invariant every later in rivers[k..] { shares[later.id].area == 0 }
    invariant every earlier in rivers[..k] {
      if sharing[earlier.id] is none {
        shares[earlier.id].area == earlier.area and is_alone(earlier, rivers)
      } else {
        sharing[earlier.id] == earlier
          and shares[earlier.id].area == 0
          and rivers.count(other => other.end == earlier.end) > 1
      }
    }

    if rivers.count(other => other.end == river.end) > 1 {
      sharing[river.id] = river
    } else {
      shares[river.id] = Share { area: river.area, foot: river.end }
    }
  }

  prove every river in rivers {
    if sharing[river.id] is none { valley_area(valleys, drainage, river.id) == river.area }
  } by {
    valley_is_within_basin(valleys, drainage, rivers, river)
  }

  if sharing.all(river => river is none) { return shares }
  cells = drainage.order.filter(cell => valleys[cell] is some(id) and sharing[id] is not none)

  prove runs_upstream(cells, drainage.next)

  prove every cell in 0..cell_count {
    every river in rivers {
      if river.end == drainage.end[cell] { cells.has(cell) == (sharing[river.id] is not none) }
    }
  }

  // Where each cell's water first comes to an anchor, or else where it ends.
  var landings = copy drainage.end
  for cell in cells {
    next = drainage.next[cell]
    (valleys[cell], landings[cell]) = (valleys[next], landings[next])
    river = sharing[former[cell] else continue] else continue
    if cell == river.anchor { landings[cell] = cell }
    if keeps(river, cell, landings[cell], drainage) { valleys[cell] = river.id }
  }

  // A channel belongs to the river that brings it the most water, whoever's land it crosses.
  for at, cell in reverse cells {
    invariant lie_in_basins(valleys, drainage, rivers) and shares.size == river_limit
    invariant every river in rivers {
      shares[river.id].area
        == (if sharing[river.id] is none {
          river.area
        } else {
          area_among(cells[at..], valleys, drainage, river.id)
        })
    }

    prove every river in rivers {
      if drainage.is_sea(cell) {
        area_among(cells[at..], valleys, drainage, river.id)
          == area_among(cells[at + 1..], valleys, drainage, river.id)
      }
    }

    if drainage.is_sea(cell) { continue }
    (id, next) = (valleys[cell] else panic("a shared basin has a name"), drainage.next[cell])
    spec before = valleys
    if valleys[next] != id and drainage.main_inflow(next) == cell { valleys[next] = id }
    prove every river in rivers {
      area_among(cells[at..], valleys, drainage, river.id)
        == area_among(cells[at + 1..], before, drainage, river.id) + Int(river.id == id)
    } by {
      counting_one_more(cells, at, before, valleys, drainage, river.id)
    }

    edit share = shares[id]
    share.area += 1
    if drainage.areas[cell] >= drainage.areas[share.foot else cell] { share.foot = cell }
  }

  prove every river in rivers {
    shares[river.id].area == valley_area(valleys, drainage, river.id)
  } by {
    valley_is_within_basin(valleys, drainage, rivers, river)
    if sharing[river.id] is not none { valley_is_counted_in(cells, valleys, drainage, river.id) }
  }

  shares
}

// Whether a cell stays a river's own, even if the next one down is another's. Land only changes
// hands above the flats, and not because the whole stream has found a new way down to them.
fn keeps(river: River, cell: Cell, landing: Cell, drainage: Drainage) -> Bool {
  if drainage.end[cell] != river.end { return false }
  landing == river.anchor
    or not is_upland(drainage, drainage.next[cell])
    or river.has_left_anchor(drainage)
    or (river.has_mostly_left_anchor(drainage) and not is_upland(drainage, landing))
}

// Goes up a river's main stream from `start`, until no other river's water is in it.
pub fn above_confluence(river: River, start: Cell, shares: [Share], drainage: Drainage) -> Cell {
  var mixed = List<Cell>(), cell = start
  for id, share in shares {
    if id != river.id and share.foot is some(foot) and drainage.end[foot] == river.end {
      mixed += drainage.path_from(foot)
    }
  }

  while mixed.has(cell) and drainage.main_inflow(cell) is some(above) { cell = above }
  cell
}
