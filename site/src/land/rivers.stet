// The named rivers. An outlet shifts whenever a delta grows, so this keeps track of which river is
// which, and a valley only changes color when its water has really gone over to another.
import ./drainage { Drainage }
import ./grid { Cell, PerCell, cell_count, center }
import ./ground { meter, sea_level }

// A river's id fixes its name and its color, so no two rivers share either. The colors come in
// three tones of each hue.
pub const hue_count = 16
pub const river_limit = hue_count * 3
pub type RiverId = Int where 0 <= it < river_limit

pub const names: [Str; river_limit] = [
  "Madder", "Rowan", "Copper", "Amber", "Gorse", "Sedge", "Willow", "Fern", "Mallard", "Teal",
  "Heron", "Flax", "Harebell", "Iris", "Heather", "Foxglove", "Garnet", "Ember", "Sorrel",
  "Bracken", "Ochre", "Moss", "Nettle", "Holly", "Juniper", "Spruce", "Dipper", "Jay", "Woad",
  "Sloe", "Damson", "Bramble", "Thrift", "Salmon", "Linnet", "Barley", "Primrose", "Catkin",
  "Linden", "Mint", "Lichen", "Minnow", "Tern", "Chicory", "Speedwell", "Lilac", "Mallow",
  "Campion",
]

// A basin earns a name at this many cells, and loses it at half as many.
pub const naming_area = 48

// Below this height, rivers wander freely over their own silt.
pub const top_of_flats = sea_level + 40 * meter

// The `anchor` is on the main stream, just above the flats. Wherever its water goes, the river
// goes.
pub data River { id: RiverId, anchor: Cell, end: Cell, area: Int }

// The largest come first. A river that has joined another on the flats is `merged`, and gets its
// name back if they part again.
pub type Rivers { pub readonly flowing: List<River> = [], merged: List<River> = [] }
  // No two rivers have the same name at once.
  claim every id: RiverId { bearers(@flowing, id) + bearers(@merged, id) <= 1 }

spec fn bearers(rivers: [River], id: RiverId) -> Int { rivers.count(river => river.id == id) }

pub fn Rivers.new(drainage: Drainage) -> Rivers {
  var rivers = Rivers {}
  rivers.follow(drainage)
  rivers
}

fn Rivers.all(self) -> List<River> { @flowing + @merged }

pub fn Rivers.ending_at(self, end: Cell) -> RiverId? {
  @flowing.first_where(river => river.end == end)?.id
}

// The river that each cell drains to, if it has a name.
pub fn Rivers.owners(self, drainage: Drainage) -> PerCell<RiverId?> {
  var by_end: List<RiverId?> = List.filled(cell_count, none)
  for river in @flowing { by_end[river.end] = river.id }
  drainage.end.map(end => by_end[end])
}

pub fn Rivers.follow(edit self, drainage: Drainage) {
  known = replace(edit @flowing, []) + replace(edit @merged, [])
  for river in known {
    end = drainage.end[river.anchor]
    if @ending_at(end) is not none {
      @merged.push(river)
    } else if drainage.areas[end] >= naming_area / 2 {
      @flowing.push(river_at(drainage, end, river.id))
    }
  }

  for end in @unnamed_outlets(drainage) { @name(drainage, end) }
  @flowing.sort_by(river => -river.area)
}

// The largest come first, so that they have the pick of the colors.
fn Rivers.unnamed_outlets(self, drainage: Drainage) -> List<Cell> {
  drainage.order
    .filter(
      cell => drainage.areas[cell] >= naming_area
        and drainage.is_sea(cell)
        and @ending_at(cell) is none
    )
    .sorted_by(cell => -drainage.areas[cell])
}

// If every name is taken, a merged river gives up its own, or else a much smaller one does.
fn Rivers.name(edit self, drainage: Drainage, end: Cell) {
  // Each river keeps its name, unless it's the smallest and this larger basin needs it.
  spec known = old @all()
  claim every river in known {
    @all().any(kept => kept.id == river.id and kept.end == river.end)
      or (known.size == river_limit
        and river.area < drainage.areas[end]
        and known.all(other => river.area <= other.area))
  }

  if @flowing.size + @merged.size == river_limit and @merged.pop() is none {
    smaller =
      @flowing.find_last_where(river => river.area * 3 < drainage.areas[end] * 2) else return
    _ = @flowing.remove(smaller)
  }

  taken = @all().map(river => river.id)
  ids: List<RiverId> = List.filled_by(river_limit, id => id)
  best =
    ids.filter(id => not taken.has(id)).min_by(id => @clash(id, end)) else panic("a name was freed")
  @flowing.push(river_at(drainage, end, best))
}

// How easily a river of this color, at this place, could be mistaken for the large ones nearby.
fn Rivers.clash(self, id: RiverId, end: Cell) -> F32 {
  var total: F32 = 0
  for other in @flowing {
    turn = (id - other.id).floor_mod(hue_count)
    difference =
      min(turn, hue_count - turn) + (if id / hue_count == other.id / hue_count { 0 } else { 1 })
    distance = (center(end) - center(other.end)).length()
    total += F32(other.area).sqrt() / (distance + 30) / F32(difference * difference)
  }

  total
}

fn river_at(drainage: Drainage, end: Cell, id: RiverId) -> River {
  area = drainage.areas[end]
  var anchor = end
  while drainage.heights[anchor] < top_of_flats and drainage.main_inflow(anchor) is some(above) {
    if anchor != end and drainage.areas[above] * 3 < area { break }
    anchor = above
  }

  River { id, anchor, end, area }
}
