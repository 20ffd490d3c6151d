// The named rivers. An outlet shifts whenever a delta grows, so this keeps track of which river is
// which, and a valley only changes color when its water has really gone over to another.
import ./drainage {
  Drainage, all_cells, area_at_end_is_basin, ends_are_found_downhill, way_down_has_one_end,
}
import ./grid { Cell, PerCell, cell_count, center, three_square_km }
import ./ground { meter, sea_level }
import ./packing { Packed }
import ./valleys {
  Share, Valleys, above_confluence, divide, is_alone, lie_in_basins, piece_area,
  piece_is_within_basin, pieces_are_apart, pieces_are_counted_in, valley_area,
  valley_is_within_basin,
}

part rivers/moving, rivers/sharing, rivers/trades, rivers/dividing, rivers/packing
part proofs/sharing, proofs/trades

// A river's id fixes its name and its color, so no two rivers share either. The colors come in
// three tones of each hue.
pub const hue_count = 16
pub const river_limit = hue_count * 3
pub type RiverId = Int where 0 <= it < river_limit

// A list with one item for each id.
pub type PerRiver<T> = List<T> where it.size == river_limit

pub const all_ids: List<RiverId> = List.filled_by(river_limit, id => id)

pub const names: [Str; river_limit] = [
  "Madder", "Rowan", "Copper", "Amber", "Gorse", "Sedge", "Willow", "Fern", "Mallard", "Teal",
  "Heron", "Flax", "Harebell", "Iris", "Heather", "Foxglove", "Garnet", "Ember", "Sorrel",
  "Bracken", "Ochre", "Moss", "Nettle", "Holly", "Juniper", "Spruce", "Dipper", "Jay", "Woad",
  "Sloe", "Damson", "Bramble", "Thrift", "Salmon", "Linnet", "Barley", "Primrose", "Catkin",
  "Linden", "Mint", "Lichen", "Minnow", "Tern", "Chicory", "Speedwell", "Lilac", "Mallow",
  "Campion",
]

// A basin earns a name at this many cells, and loses it at half as many.
pub const naming_area = 48
const least_area = naming_area / 2

// Below this height, rivers wander freely over their own silt.
pub const top_of_flats = sea_level + 40 * meter

pub fn is_upland(drainage: Drainage, cell: Cell) -> Bool { drainage.heights[cell] > top_of_flats }

// The `anchor` is on the main stream, just above the flats. Wherever its water goes, the river
// goes. The `heart` is farther up that stream. `area` counts all the cells that drain to its `end`,
// and `own_area` leaves out the valleys of any rivers that share it.
pub data River { id: RiverId, anchor: Cell, heart: Cell, end: Cell, area: Int, own_area: Size }

pub spec fn River.drains_its_basin(self, drainage: Drainage) -> Bool {
  drainage.next[@end] == @end and @area == drainage.areas[@end]
}

// On a fan of silt, a stream may swing to one side, and pass its anchor by.
pub fn River.has_mostly_left_anchor(self, drainage: Drainage) -> Bool {
  drainage.areas[@anchor] * 4 < @own_area
}

// Too little is left there to count as a river that has been robbed.
pub fn River.has_left_anchor(self, drainage: Drainage) -> Bool {
  @has_mostly_left_anchor(drainage) and drainage.areas[@anchor] < least_area
}

// Each named basin has the color of one `flowing` river, and the largest come first. A river that
// has joined one of those on the flats is `merged`, and shows its own name again when they part.
// `gone` has the names that were given up at the latest change, which may be in use again already.
// If that change would have traded names, `traded` has the valleys as the trade would have left
// them. `former_colors` has whose color each river showed until that change.
pub type Rivers {
  pub readonly flowing: List<River> = [],
  merged: List<River> = [],
  pub readonly gone: List<RiverId> = [],
  pub readonly valleys: Valleys = List.filled(cell_count, none),
  pub readonly traded: Valleys? = none,
  pub readonly former_colors: PerRiver<RiverId> = all_ids,
}
  // No two rivers have the same name at once.
  claim every id: RiverId { bearers(@flowing, id) + bearers(@merged, id) <= 1 }
  // A basin shows just one river's color, and each merged river has joined one that's shown.
  claim @flowing.all_distinct(river => river.end)
  claim every river in @merged { @flowing.any(other => other.end == river.end) }

// Whether these are the rivers of this ground, with each one's basin and valley rightly measured.
pub spec fn Rivers.fit(self, drainage: Drainage) -> Bool {
  lie_in_basins(@valleys, drainage, @named()) and every river in @named() {
    river.drains_its_basin(drainage) and river.own_area == valley_area(@valleys, drainage, river.id)
  }
}

pub spec fn Rivers.named(self) -> [River] { @flowing + @merged }

spec fn bearers(rivers: [River], id: RiverId) -> Int { rivers.count(river => river.id == id) }

// Whether a river still has its name, at the same mouth.
spec fn Rivers.has(self, river: River) -> Bool {
  is_among(@flowing, river) or is_among(@merged, river)
}

pub spec fn Rivers.has_mouth(self, end: Cell) -> Bool { @flowing.any(river => river.end == end) }

// Whether the map gives a river's mouth, and so all of its valley, this river's color.
pub spec fn Rivers.shows(self, id: RiverId, color: RiverId) -> Bool {
  every river in @named() {
    if river.id == id {
      @flowing.any(shown => shown.end == river.end and shown.id == color)
    }
  }
}

spec fn is_among(rivers: [River], river: River) -> Bool {
  rivers.any(other => other.id == river.id and other.end == river.end)
}

pub fn Rivers.new(drainage: Drainage) -> Rivers {
  claim result.fit(drainage) and result.name_large_basins(drainage)

  var rivers = Rivers {}
  rivers.follow(drainage)
  rivers
}

pub fn Rivers.all(self) -> List<River> { @flowing + @merged }

pub fn Rivers.ending_at(self, end: Cell) -> RiverId? {
  @flowing.first_where(river => river.end == end)?.id
}

// A river shows its own color, unless it has joined another at its mouth.
pub fn Rivers.color_of(self, id: RiverId) -> RiverId {
  claim @shows(id, result)

  joined = @merged.first_where(river => river.id == id) else return id
  @ending_at(joined.end) else panic("it has joined one that's shown")
}

// Takes in one change of the ground. Each of its three steps has a file in rivers/.
pub fn Rivers.follow(edit self, drainage: Drainage) {
  claim @fit(drainage) and @name_large_basins(drainage)

  // Each river goes where its water does, and then only gives up its name to a larger basin, or to
  // undo a trade.
  spec moved = (old self).after_moving(drainage)
  spec shared = moved.after_sharing(drainage)
  claim has_moved_names(old self, moved, drainage) and spares_the_living(old self, moved, drainage)
  claim has_shared_out_names(moved, shared, drainage)
  claim has_undone_trades(old self, shared, self, drainage)

  // A dam never takes a river's name from its mouth for a smaller piece of its valley.
  claim outlasts_dams(old self, self, drainage)

  // Two rivers never trade names.
  claim has_no_trade(old @valleys, @valleys, drainage)

  // The log needs the color that a victim showed before it was robbed.
  claim every id: RiverId { (old self).shows(id, @former_colors[id]) }

  before = copy self
  @move_names(drainage)
  @share_out_names(drainage)
  spec traded = self
  @undo_trades(before, drainage)
  proof undoing_trades_outlasts_dams(before, traded, self, drainage)
  @former_colors = all_ids.map(id => before.color_of(id))
}

// Only a claim calls these, since it can't call a method that edits.
fn Rivers.after_moving(self, drainage: Drainage) -> Rivers {
  var rivers = copy self
  rivers.move_names(drainage)
  rivers
}

fn Rivers.after_sharing(self, drainage: Drainage) -> Rivers {
  proved require @fit(drainage) and every river in @named() { not @gone.has(river.id) }

  var rivers = copy self
  rivers.share_out_names(drainage)
  rivers
}
