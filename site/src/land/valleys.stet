// Rivers that share a mouth make one basin, but each still has a valley of its own within it.
import ./drainage { Drainage }
import ./grid { Cell, PerCell }
import ./rivers { River, RiverId, is_upland, river_limit }

// The named river whose own valley each cell is in.
pub type Valleys = PerCell<RiverId?>

// One river's part of its basin. Its `foot` is the cell of it that carries the most water.
pub data Share { area: Size = 0, foot: Cell? = none }

// Each basin of `valleys` comes whole, and is divided here if several rivers end there. `former`
// has their valleys from before the ground changed. Returns each river's share, by its id.
pub fn divide(
  edit valleys: Valleys,
  former: Valleys,
  drainage: Drainage,
  rivers: [River],
) -> List<Share> {
  var shares = List.filled(river_limit, Share {})
  var sharing: List<River?> = List.filled(river_limit, none)
  for river in rivers {
    if rivers.count(other => other.end == river.end) > 1 {
      sharing[river.id] = river
    } else {
      shares[river.id] = Share { area: river.area, foot: river.end }
    }
  }

  if sharing.all(river => river is none) { return shares }
  cells = drainage.order.filter(cell => valleys[cell] is some(id) and sharing[id] is not none)

  // Where each cell's water first comes to an anchor, or else where it ends.
  var landings = copy drainage.end
  for cell in cells {
    next = drainage.next[cell]
    (valleys[cell], landings[cell]) = (valleys[next], landings[next])
    river = sharing[former[cell] else continue] else continue
    if cell == river.anchor { landings[cell] = cell }
    if keeps(river, cell, landings[cell], drainage) { valleys[cell] = river.id }
  }

  // A channel belongs to the river that brings it the most water, whoever's land it crosses.
  for cell in reverse cells {
    if drainage.is_sea(cell) { continue }
    (id, next) = (valleys[cell] else panic("a shared basin has a name"), drainage.next[cell])
    if valleys[next] != id and drainage.main_inflow(next) == cell { valleys[next] = id }
    edit share = shares[id]
    share.area += 1
    if drainage.areas[cell] >= drainage.areas[share.foot else cell] { share.foot = cell }
  }

  shares
}

// Whether a cell stays a river's own, even if the next one down is another's. Land only changes
// hands above the flats, and not because the whole stream has found a new way down to them.
fn keeps(river: River, cell: Cell, landing: Cell, drainage: Drainage) -> Bool {
  if drainage.end[cell] != river.end { return false }
  landing == river.anchor
    or not is_upland(drainage, drainage.next[cell])
    or river.has_left_anchor(drainage)
    or (river.has_mostly_left_anchor(drainage) and not is_upland(drainage, landing))
}

// Goes up a river's main stream from `start`, until no other river's water is in it.
pub fn above_confluence(river: River, start: Cell, shares: [Share], drainage: Drainage) -> Cell {
  var mixed = List<Cell>(), cell = start
  for id, share in shares {
    if id != river.id and share.foot is some(foot) and drainage.end[foot] == river.end {
      mixed += drainage.path_from(foot)
    }
  }

  while mixed.has(cell) and drainage.main_inflow(cell) is some(above) { cell = above }
  cell
}
