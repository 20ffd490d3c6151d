// The named rivers. An outlet shifts whenever a delta grows, so this keeps track of which river is
// which, and a valley only changes color when its water has really gone over to another.
import ./drainage { Drainage, area_at_end_is_basin, ends_are_found_downhill, way_down_has_one_end }
import ./grid { Cell, PerCell, cell_count, center, three_square_km }
import ./ground { meter, sea_level }
import ./packing { Packed }
import ./trades {
  Partners, are_swapped, find_partners, has_no_trade, is_trade, swap_valleys,
  swapping_leaves_no_trade, trader_has_most,
}
import ./valleys {
  Share, Valleys, above_confluence, divide, is_alone, lie_in_basins, piece_area,
  piece_is_within_basin, pieces_are_apart, pieces_are_counted_in, valley_area,
  valley_is_within_basin,
}

part proofs/rivers

// A river's id fixes its name and its color, so no two rivers share either. The colors come in
// three tones of each hue.
pub const hue_count = 16
pub const river_limit = hue_count * 3
pub type RiverId = Int where 0 <= it < river_limit

// A list with one item for each id.
pub type PerRiver<T> = List<T> where it.size == river_limit

pub const names: [Str; river_limit] = [
  "Madder", "Rowan", "Copper", "Amber", "Gorse", "Sedge", "Willow", "Fern", "Mallard", "Teal",
  "Heron", "Flax", "Harebell", "Iris", "Heather", "Foxglove", "Garnet", "Ember", "Sorrel",
  "Bracken", "Ochre", "Moss", "Nettle", "Holly", "Juniper", "Spruce", "Dipper", "Jay", "Woad",
  "Sloe", "Damson", "Bramble", "Thrift", "Salmon", "Linnet", "Barley", "Primrose", "Catkin",
  "Linden", "Mint", "Lichen", "Minnow", "Tern", "Chicory", "Speedwell", "Lilac", "Mallow",
  "Campion",
]

// A basin earns a name at this many cells, and loses it at half as many.
pub const naming_area = 48
const least_area = naming_area / 2

// Below this height, rivers wander freely over their own silt.
pub const top_of_flats = sea_level + 40 * meter

pub fn is_upland(drainage: Drainage, cell: Cell) -> Bool { drainage.heights[cell] > top_of_flats }

// The `anchor` is on the main stream, just above the flats. Wherever its water goes, the river
// goes. The `heart` is farther up that stream. `area` counts all the cells that drain to its `end`,
// and `own_area` leaves out the valleys of any rivers that share it.
pub data River { id: RiverId, anchor: Cell, heart: Cell, end: Cell, area: Int, own_area: Size }

pub spec fn River.drains_its_basin(self, drainage: Drainage) -> Bool {
  drainage.next[@end] == @end and @area == drainage.areas[@end]
}

// On a fan of silt, a stream may swing to one side, and pass its anchor by.
pub fn River.has_mostly_left_anchor(self, drainage: Drainage) -> Bool {
  drainage.areas[@anchor] * 4 < @own_area
}

// Too little is left there to count as a river that has been robbed.
pub fn River.has_left_anchor(self, drainage: Drainage) -> Bool {
  @has_mostly_left_anchor(drainage) and drainage.areas[@anchor] < least_area
}

// Each named basin has the color of one `flowing` river, and the largest come first. A river that
// has joined one of those on the flats is `merged`, and shows its own name again when they part.
// `gone` has the names that were given up at the latest change, which may be in use again already.
// If that change would have traded names, `traded` has the valleys as the trade would have left
// them. `former_colors` has whose color each river showed until that change.
pub type Rivers {
  pub readonly flowing: List<River> = [],
  merged: List<River> = [],
  pub readonly gone: List<RiverId> = [],
  pub readonly valleys: Valleys = List.filled(cell_count, none),
  pub readonly traded: Valleys? = none,
  pub readonly former_colors: PerRiver<RiverId> = List.filled_by(river_limit, id => id),
}
  // No two rivers have the same name at once.
  claim every id: RiverId { bearers(@flowing, id) + bearers(@merged, id) <= 1 }
  // A basin shows just one river's color, and each merged river has joined one that's shown.
  claim @flowing.all_distinct(river => river.end)
  claim every river in @merged { @flowing.any(other => other.end == river.end) }

// Whether these are the rivers of this ground, with each one's basin and valley rightly measured.
pub spec fn Rivers.fit(self, drainage: Drainage) -> Bool {
  lie_in_basins(@valleys, drainage, @named()) and every river in @named() {
    river.drains_its_basin(drainage) and river.own_area == valley_area(@valleys, drainage, river.id)
  }
}

pub spec fn Rivers.named(self) -> [River] { @flowing + @merged }

spec fn bearers(rivers: [River], id: RiverId) -> Int { rivers.count(river => river.id == id) }

// Whether a river still has its name, at the same mouth.
spec fn Rivers.has(self, river: River) -> Bool {
  is_among(@flowing, river) or is_among(@merged, river)
}

pub spec fn Rivers.has_mouth(self, end: Cell) -> Bool { @flowing.any(river => river.end == end) }

// Whether the map gives a river's mouth, and so all of its valley, this river's color.
pub spec fn Rivers.shows(self, id: RiverId, color: RiverId) -> Bool {
  every river in @named() {
    if river.id == id {
      @flowing.any(shown => shown.end == river.end and shown.id == color)
    }
  }
}

spec fn is_among(rivers: [River], river: River) -> Bool {
  rivers.any(other => other.id == river.id and other.end == river.end)
}

pub fn Rivers.new(drainage: Drainage) -> Rivers {
  claim result.fit(drainage) and result.name_large_basins(drainage)

  var rivers = Rivers {}
  rivers.follow(drainage)
  rivers
}

pub fn Rivers.all(self) -> List<River> { @flowing + @merged }

pub fn Rivers.ending_at(self, end: Cell) -> RiverId? {
  @flowing.first_where(river => river.end == end)?.id
}

// A river shows its own color, unless it has joined another at its mouth.
pub fn Rivers.color_of(self, id: RiverId) -> RiverId {
  claim @shows(id, result)

  joined = @merged.first_where(river => river.id == id) else return id
  @ending_at(joined.end) else panic("it has joined one that's shown")
}

// Gives each basin to the first of these rivers that ends there.
fn basins(drainage: Drainage, rivers: [River]) -> PerCell<RiverId?> {
  claim lie_in_basins(result, drainage, rivers)

  var by_end: List<RiverId?> = List.filled(cell_count, none)
  for river in reverse rivers { by_end[river.end] = river.id }
  drainage.end.map(end => by_end[end])
}

pub fn Rivers.follow(edit self, drainage: Drainage) {
  claim @fit(drainage) and @name_large_basins(drainage)

  // Each river goes where its water does, and then only gives up its name to a larger basin, or to
  // undo a trade.
  spec moved = (old self).after_moving(drainage)
  spec shared = moved.after_sharing(drainage)
  claim has_moved_on(old self, moved, drainage) and spares_the_living(old self, moved, drainage)
  claim has_shared_out_names(moved, shared, drainage)
  claim has_undone_trades(old self, shared, self, drainage)

  // A dam never takes a river's name from its mouth for a smaller piece of its valley.
  claim outlasts_dams(old self, self, drainage)

  // Two rivers never trade names.
  claim has_no_trade(old @valleys, @valleys, drainage)

  // The log needs the color that a victim showed before it was robbed.
  claim every id: RiverId { (old self).shows(id, @former_colors[id]) }

  before = copy self
  @move_on(drainage)
  @share_out_names(drainage)
  spec traded = self
  @undo_trades(before, drainage)
  proof undoing_trades_outlasts_dams(before, traded, self, drainage)
  @former_colors = List.filled_by(river_limit, id => before.color_of(id))
}

// A basin of 3 km² only goes without a name if they're all in use.
pub spec fn Rivers.name_large_basins(self, drainage: Drainage) -> Bool {
  @named().size == river_limit or every end in 0..cell_count {
    if earns_name(drainage, end) { @has_mouth(end) }
  }
}

// A river is gone if less than 1.5 km² is left of its basin, and otherwise keeps its name.
spec fn has_moved_on(before: Rivers, after: Rivers, drainage: Drainage) -> Bool {
  known = before.reanchored(drainage)
  known.map(river => river.id) == before.named().map(river => river.id) and every river in known {
    now = before.moved(river, known, drainage)
    if now.area * 2 < three_square_km {
      after.gone.has(river.id)
    } else {
      after.has(now) and not after.gone.has(river.id)
    }
  }
}

// No river is gone while 1.5 km² drains to its old mouth, unless another's stream does too.
spec fn spares_the_living(before: Rivers, after: Rivers, drainage: Drainage) -> Bool {
  every river in before.named() {
    area = drainage.areas[drainage.end[river.end]]
    if before.has_own_mouth(river, drainage) and area * 2 >= three_square_km {
      not after.gone.has(river.id)
    }
  }
}

spec fn Rivers.has_own_mouth(self, river: River, drainage: Drainage) -> Bool {
  mouth = drainage.end[river.end]
  every other in @named() {
    other.id == river.id
      or (drainage.end[other.anchor] != mouth and drainage.end[other.heart] != mouth)
  }
}

// A river that's partly dammed, and has a mouth of its own, is where the dam allows. If its name is
// gone, a larger basin has taken it.
spec fn outlasts_dams(before: Rivers, after: Rivers, drainage: Drainage) -> Bool {
  every river in before.named() {
    if before.has_own_mouth(river, drainage) and not after.gone.has(river.id) {
      any now in after.named() {
        now.id == river.id and before.dam_allows(river, now.end, drainage)
      }
    }
  }
}

// While part of a valley is dammed and 1.5 km² of it drains to its old mouth, its name may only go
// to a hollow that has more of it, or with most of it to the sea.
spec fn Rivers.dam_allows(self, river: River, end: Cell, drainage: Drainage) -> Bool {
  mouth = drainage.end[river.end]
  left = piece_area(@valleys, drainage, river.id, mouth)
  taken = piece_area(@valleys, drainage, river.id, end)
  is_dammed = any cell in 0..cell_count {
    @valleys[cell] == river.id and drainage.is_in_hollow(cell) and drainage.end[cell] != mouth
  }

  if is_dammed and left * 2 >= three_square_km and end != mouth {
    taken > left
      and if drainage.is_sea(end) { taken * 2 > valley_area(@valleys, drainage, river.id) }
  }
}

// Only a claim calls these, since it can't call a method that edits.
fn Rivers.after_moving(self, drainage: Drainage) -> Rivers {
  var rivers = copy self
  rivers.move_on(drainage)
  rivers
}

fn Rivers.after_sharing(self, drainage: Drainage) -> Rivers {
  proved require @fit(drainage) and every river in @named() { not @gone.has(river.id) }

  var rivers = copy self
  rivers.share_out_names(drainage)
  rivers
}

fn Rivers.move_on(edit self, drainage: Drainage) {
  claim @fit(drainage) and has_moved_on(old self, self, drainage)
  claim spares_the_living(old self, self, drainage) and outlasts_dams(old self, self, drainage)
  claim every river in @named() { not @gone.has(river.id) }

  known = @reanchored(drainage)
  moved = known.map(river => @moved(river, known, drainage))
  @gone = moved.filter(river => river.area < least_area).map(river => river.id)
  proof names_differ(known)
  prove moved.all_distinct(river => river.id)
  prove every id: RiverId { bearers(moved, id) == bearers(known, id) }
  prove every river in moved { @gone.has(river.id) == (river.area < least_area) }
  living = moved.filter(river => river.area >= least_area)
  @settle(drainage, living.sorted_by(river => @precedence(river, living)))
}

// Of the rivers that meet at a mouth, the largest comes first. Those that already shared one count
// together, and the one whose color they had leads them.
fn Rivers.precedence(self, river: River, moved: [River]) -> (Int, Bool, Int) {
  party = moved.filter(other => other.end == river.end and @end_of(other.id) == @end_of(river.id))
  was_shown = @flowing.any(shown => shown.id == river.id)
  (-party.sum(other => other.own_area), not was_shown, -river.own_area)
}

fn Rivers.end_of(self, id: RiverId) -> Cell? { @all().first_where(river => river.id == id)?.end }

// Names go from the smallest rivers to larger basins, and a basin of 3 km² that had none is only
// refused if it isn't large enough to take one.
spec fn has_shared_out_names(before: Rivers, after: Rivers, drainage: Drainage) -> Bool {
  (every id in before.gone { after.gone.has(id) })
    and (every river in before.named() {
      if after.gone.has(river.id) { gave_way(river, before, after) } else { after.has(river) }
    })
    and (after.gone == before.gone or took_from_smallest(before, after))
    and every end in 0..cell_count {
      if earns_name(drainage, end) and not before.has_mouth(end) {
        after.has_mouth(end) or after.refuses(drainage.areas[end])
      }
    }
}

// Whether all the names are in use, and a basin isn't half as large again as any river's valley.
spec fn Rivers.refuses(self, area: Int) -> Bool {
  @named().size == river_limit and every river in @named() { river.own_area * 3 >= area * 2 }
}

spec fn took_from_smallest(before: Rivers, after: Rivers) -> Bool {
  after.named().size == river_limit and any smallest in before.named() {
    after.gone.has(smallest.id) and before.is_smallest(smallest)
  }
}

spec fn Rivers.is_smallest(self, river: River) -> Bool {
  every other in @named() { river.own_area <= other.own_area }
}

// Its name went to a basin that had none. If it had its own basin to itself, that new one is more
// than half as large again, and no river with a smaller basin has kept its name.
spec fn gave_way(river: River, before: Rivers, after: Rivers) -> Bool {
  had_own_basin = is_alone(river, before.named())
  (any taker in after.named() {
    taker.id == river.id
      and not before.has_mouth(taker.end)
      and if had_own_basin { taker.area * 2 > river.area * 3 }
  })
    and if had_own_basin {
      every other in before.named() { after.gone.has(other.id) or other.area >= river.area }
    }
}

fn Rivers.share_out_names(edit self, drainage: Drainage) {
  proved require @fit(drainage) and every river in @named() { not @gone.has(river.id) }
  claim @fit(drainage) and @name_large_basins(drainage)
  claim has_shared_out_names(old self, self, drainage)

  outlets = @unnamed_outlets(drainage)
  for k, end in outlets {
    invariant @fit(drainage) and has_shared_so_far(old self, self, drainage, outlets[..k])
    invariant every later in outlets[k..] { not @has_mouth(later) }

    spec before = self
    @name(drainage, end)
    proof naming_goes_on_fairly(old self, before, self, drainage, outlets, k)
  }

  spec unsorted = self
  @flowing.sort_by(river => -river.area)
  proof all_is_shared_at_last(old self, unsorted, self, drainage, outlets)
}

// The two rivers of a trade each have their own name back, and neither is gone. No other changes.
spec fn has_undone_trades(
  before: Rivers,
  traded: Rivers,
  after: Rivers,
  drainage: Drainage,
) -> Bool {
  after.named().size == traded.named().size and every a: RiverId {
    if every b: RiverId { not is_trade(before.valleys, traded.valleys, drainage, a, b) } {
      after.gone.has(a) == traded.gone.has(a) and has_passed_on(traded, after, a, a)
    } else {
      not after.gone.has(a) and every b: RiverId {
        if is_trade(before.valleys, traded.valleys, drainage, a, b) {
          has_passed_on(traded, after, b, a)
        }
      }
    }
  }
}

// Whether the mouth and the valley that had one name now have the other.
spec fn has_passed_on(before: Rivers, after: Rivers, from: RiverId, to: RiverId) -> Bool {
  (every river in before.named() {
    if river.id == from { after.has(River { ..river, id: to }) }
  })
    and every cell in 0..cell_count {
      (before.valleys[cell] == from) == (after.valleys[cell] == to)
    }
}

// A trade can come of any two moves or takings, so it's looked for once they're all made.
fn Rivers.undo_trades(edit self, before: Rivers, drainage: Drainage) {
  proved require @fit(drainage)
  claim @fit(drainage) and has_undone_trades(before, old self, self, drainage)
  claim every end in 0..cell_count { @has_mouth(end) == (old self).has_mouth(end) }
  claim has_no_trade(before.valleys, @valleys, drainage)

  partners = find_partners(before.valleys, @valleys, drainage)
  traders = partners.filter(id => partners[id] != id)
  if traders.is_empty() {
    @traded = none
    return
  }

  @traded = @valleys
  @swap_names(partners, drainage)
  proof swapping_leaves_no_trade(before.valleys, old @valleys, @valleys, drainage, partners)
  @gone.retain(id => not traders.has(id))
  @choose_colors(before, @all().filter(river => traders.has(river.id)).map(river => river.end))
  prove every id: RiverId { has_passed_on(old self, self, partners[id], id) }
  prove every id: RiverId { traders.has(id) == (partners[id] != id) }
}

fn Rivers.swap_names(edit self, partners: Partners, drainage: Drainage) {
  proved require @fit(drainage) and every id: RiverId { partners[partners[id]] == id }
  claim @fit(drainage) and are_swapped(old @valleys, @valleys, partners) and @gone == old @gone
  claim @flowing == renamed(old @flowing, partners) and @merged == renamed(old @merged, partners)

  @valleys = swap_valleys(@valleys, partners)
  (@flowing, @merged) = (renamed(@flowing, partners), renamed(@merged, partners))
  prove every id: RiverId {
    valley_area(@valleys, drainage, partners[id]) == valley_area(old @valleys, drainage, id)
  }
}

fn renamed(rivers: [River], partners: Partners) -> List<River> {
  proved require every id: RiverId { partners[partners[id]] == id }
  claim every id: RiverId { bearers(result, id) == bearers(rivers, partners[id]) }

  rivers.map(river => River { ..river, id: partners[river.id] })
}

// The colors at these mouths were chosen by the traded names, so they're chosen again.
fn Rivers.choose_colors(edit self, before: Rivers, mouths: [Cell]) {
  claim is_permutation(@named(), old @named()) and @valleys == old @valleys and @gone == old @gone

  named = @all()
  for k in 0..@merged.size {
    invariant is_permutation(@flowing + @merged, named) and @merged.size == old @merged.size
    invariant @flowing.map(river => river.end) == old @flowing.map(river => river.end)
    invariant every river in @merged { @flowing.any(other => other.end == river.end) }

    at = @flowing.find_where(shown => shown.end == @merged[k].end) else panic("it has joined one")
    if mouths.has(@merged[k].end)
        and before.precedence(@merged[k], named) < before.precedence(@flowing[at], named) {
      (@flowing[at], @merged[k]) = (@merged[k], @flowing[at])
    }
  }
}

// An anchor that its stream has passed by may drain anywhere, so it's first put back on the stream.
fn Rivers.reanchored(self, drainage: Drainage) -> List<River> {
  @all().map(river => River { ..river, anchor: @new_anchor(river, drainage) else river.anchor })
}

// It's none unless the main stream reaches the sea by a way that misses the anchor, and hasn't been
// stolen.
fn Rivers.new_anchor(self, river: River, drainage: Drainage) -> Cell? {
  claim if result is some(anchor) {
    drainage.areas[river.anchor] * 2 < three_square_km
      and drainage.drains_through(river.heart, anchor)
      and drainage.end[anchor] == drainage.end[river.heart]
  }

  if not river.has_left_anchor(drainage) or drainage.is_in_hollow(river.heart) { return none }
  (stream, old_mouth) = (drainage.path_from(river.heart), drainage.end[river.end])
  keeps_to_valley = stream.all(cell => @valleys[cell] == river.id or not is_upland(drainage, cell))
  is_own = if drainage.end[river.heart] == old_mouth {
    // Only a river that shares that mouth could have stolen it.
    keeps_to_valley or river.own_area == river.area
  } else {
    // The name stays with any river that's left on the old course.
    keeps_to_valley
      and (drainage.end[river.anchor] != old_mouth or drainage.areas[old_mouth] < least_area)
  }

  if not is_own { return none }
  prove every cell in stream { drainage.end[cell] == drainage.end[river.heart] } by {
    way_down_has_one_end(drainage, river.heart, cell)
  }

  stream.first_where(
    cell => @valleys[cell] == river.id and drainage.areas[cell] * 4 >= river.own_area
  )
}

// A river goes with its stream. If too little is left of that, or a dam has cut it off from more of
// the valley, it's whatever reaches its old mouth.
fn Rivers.moved(self, river: River, known: [River], drainage: Drainage) -> River {
  claim result.id == river.id
  claim result.area == 0 or result.drains_its_basin(drainage)
  claim result.area == 0
    or [river.anchor, river.heart, river.end].any(cell => drainage.end[cell] == result.end)

  // It follows its own stream, unless that now runs into another river's valley above the flats, or
  // a dam keeps it at its mouth.
  claim @is_led_astray(river, known, drainage)
    or (result.drains_its_basin(drainage)
      and (result.end == drainage.end[river.anchor]
        or (result.end == drainage.end[river.end]
          and not @dam_allows(river, drainage.end[river.anchor], drainage))
        or ((result.end == drainage.end[river.heart] or result.end == drainage.end[river.end])
          and (river.own_area < river.area
            or drainage.areas[drainage.end[river.anchor]] * 2 < three_square_km))))

  // It's never lost while its main stream takes most of its water to a mouth that's no other's.
  spec mouth = drainage.end[river.heart]
  claim if drainage.is_sea(mouth)
      and drainage.areas[mouth] * 2 > max(river.own_area, three_square_km)
      and every other in known { other == river or drainage.end[other.anchor] != mouth } {
    result.area * 2 >= three_square_km
  }

  // Nor is it lost while 1.5 km² drains to its old mouth, if that's no other's.
  spec old_mouth = drainage.end[river.end]
  claim if drainage.areas[old_mouth] * 2 >= three_square_km
      and every other in known { other == river or drainage.end[other.anchor] != old_mouth } {
    result.area * 2 >= three_square_km and @dam_allows(river, result.end, drainage)
  }

  followed = @followed(river, known, drainage)
  if followed.area >= least_area and not @is_kept_by_dam(river, followed.end, drainage) {
    return followed
  }

  is_mouth_taken =
    known.any(other => other != river and drainage.end[other.anchor] == drainage.end[river.end])
  if is_mouth_taken { followed } else { river.moved_to(river.end, drainage) }
}

// Whether a dam leaves a river's name at its old mouth, though its stream now goes to another end.
// A puddle mustn't hold back the name of a river that has only shifted on its delta.
fn Rivers.is_kept_by_dam(self, river: River, end: Cell, drainage: Drainage) -> Bool {
  claim result == not @dam_allows(river, end, drainage)
  claim if result {
    drainage.areas[drainage.end[river.end]] * 2 >= three_square_km
  }

  mouth = drainage.end[river.end]
  proof piece_is_within_basin(@valleys, drainage, river.id, river.end)
  if end == mouth or drainage.areas[mouth] < least_area { return false }
  valley = drainage.order.filter(cell => @valleys[cell] == river.id and not drainage.is_sea(cell))
  proof pieces_are_counted_in(valley, @valleys, drainage, river.id)
  left = valley.count(cell => drainage.end[cell] == mouth)
  taken = valley.count(cell => drainage.end[cell] == end)
  left >= least_area
    and valley.any(cell => drainage.is_in_hollow(cell) and drainage.end[cell] != mouth)
    and if drainage.is_sea(end) { taken * 2 <= valley.size } else { taken <= left }
}

// A river goes where its anchor's water goes, unless that has been stolen. Then it stays at its old
// mouth, and if that has been stolen too, nothing is left of it. It goes with its heart instead if
// that has found a new way to the sea, and it would otherwise be lost or still share a mouth.
fn Rivers.followed(self, river: River, known: [River], drainage: Drainage) -> River {
  has_new_mouth = river.has_new_mouth(known, drainage)
  if has_new_mouth and river.own_area < river.area and river.has_left_anchor(drainage) {
    return river.moved_to(river.heart, drainage)
  }

  anchor =
    [river.anchor, river.end].first_where(cell => not @is_stolen(cell, river, known, drainage))
  stayed = if anchor is some(cell) {
    river.moved_to(cell, drainage)
  } else {
    River { ..river, area: 0 }
  }

  if has_new_mouth and stayed.area < least_area {
    river.moved_to(river.heart, drainage)
  } else {
    stayed
  }
}

// Whether a river's water now runs through another's valley above 40 m, and on to that one's mouth.
spec fn Rivers.is_led_astray(self, river: River, known: [River], drainage: Drainage) -> Bool {
  any other in known {
    other.end != river.end
      and drainage.end[other.anchor] == drainage.end[river.anchor]
      and any cell in 0..cell_count {
        drainage.drains_through(river.anchor, cell)
          and drainage.heights[cell] > sea_level + 40 * meter
          and @valleys[cell] == other.id
      }
  }
}

fn River.moved_to(self, anchor: Cell, drainage: Drainage) -> River {
  claim result.id == @id
    and result.end == drainage.end[anchor]
    and result.drains_its_basin(drainage)

  proof ends_are_found_downhill(drainage, anchor)
  end = drainage.end[anchor]
  River { ..self, anchor, end, area: drainage.areas[end] }
}

// Whether most of its water reaches the sea at a mouth of its own, by a way that misses its anchor.
fn River.has_new_mouth(self, known: [River], drainage: Drainage) -> Bool {
  end = drainage.end[@heart]
  drainage.is_sea(end)
    and drainage.areas[end] * 2 > @own_area
    and not known.any(other => drainage.end[other.anchor] == end)
}

// Whether a cell of a river's now drains to a neighbor, and runs into its valley above the flats.
fn Rivers.is_stolen(self, cell: Cell, river: River, known: [River], drainage: Drainage) -> Bool {
  known.any(other => {
    other.end != river.end
      and drainage.end[other.anchor] == drainage.end[cell]
      and drainage.path_from(cell)
        .any(below => is_upland(drainage, below) and @valleys[below] == other.id)
  })
}

// Shares the land among these rivers. Where several have one mouth, the first gives it its color.
fn Rivers.settle(edit self, drainage: Drainage, rivers: [River]) {
  proved require every id: RiverId { bearers(rivers, id) <= 1 }
  proved require every river in rivers { river.drains_its_basin(drainage) }
  claim every river in rivers { @has(river) }
  claim every river in @named() { is_among(rivers, river) }
  claim @named().size == rivers.size and @gone == old @gone
  claim @fit(drainage)

  former = replace(edit @valleys, basins(drainage, rivers))
  shares = divide(edit @valleys, former, drainage, rivers)

  (@flowing, @merged) = ([], [])
  for k, river in rivers {
    invariant every id: RiverId {
      bearers(@flowing, id) + bearers(@merged, id) == bearers(rivers[..k], id)
    }

    invariant every earlier in rivers[..k] {
      is_among(@flowing, earlier) or is_among(@merged, earlier)
    }

    invariant every done in @flowing + @merged {
      is_among(rivers, done)
        and done.drains_its_basin(drainage)
        and done.own_area == valley_area(@valleys, drainage, done.id)
    }

    invariant @flowing.size + @merged.size == k and @flowing.all_distinct(done => done.end)

    settled = river.settled(shares, @valleys, drainage)

    if @flowing.any(other => other.end == river.end) {
      @merged.push(settled)
    } else {
      @flowing.push(settled)
    }
  }
}

// Whether a basin of 3 km² or more reaches the sea here.
pub spec fn earns_name(drainage: Drainage, end: Cell) -> Bool {
  drainage.is_sea(end) and drainage.areas[end] >= three_square_km
}

// The largest come first, so that they have the pick of the colors.
fn Rivers.unnamed_outlets(self, drainage: Drainage) -> List<Cell> {
  claim every cell in 0..cell_count {
    result.has(cell) == (earns_name(drainage, cell) and not @has_mouth(cell))
  }

  claim every later in 0..result.size {
    every earlier in 0..later {
      result[earlier] != result[later]
        and drainage.areas[result[earlier]] >= drainage.areas[result[later]]
    }
  }

  drainage.order
    .filter(
      cell => drainage.areas[cell] >= naming_area
        and drainage.is_sea(cell)
        and @ending_at(cell) is none
    )
    .sorted_by(cell => -drainage.areas[cell])
}

// If every name is taken, the smallest river gives its own to a much larger basin. Without that
// margin, two of about the same size would keep trading it.
fn Rivers.name(edit self, drainage: Drainage, end: Cell) {
  proved require @fit(drainage) and drainage.is_sea(end) and not @has_mouth(end)
  claim @fit(drainage)
  claim every other in 0..cell_count {
    if @has_mouth(other) { other == end or (old self).has_mouth(other) }
  }

  // Each river keeps its name, unless it's the smallest and this larger basin needs it.
  spec known = old @all()
  claim every river in known {
    @has(river)
      or (known.size == river_limit
        and river.own_area < drainage.areas[end]
        and known.all(other => river.own_area <= other.own_area))
  }

  claim has_named(old self, self, drainage, end)

  proof rivers_are_sound(self, drainage)
  named = @all()
  if named.size == river_limit {
    smallest = named.min_by(river => river.own_area) else panic("there are rivers")
    if smallest.own_area * 3 >= drainage.areas[end] * 2 { return }
    @forget(drainage, smallest)
  }

  @give_free_name(drainage, end)
}

fn Rivers.forget(edit self, drainage: Drainage, loser: River) {
  proved require @fit(drainage) and @named().has(loser)
  claim @fit(drainage)
    and @gone == old @gone + [loser.id]
    and @named().size == old @named().size - 1
  claim every river in old @named() { river.id == loser.id or @has(river) }
  claim every river in @named() { river.id != loser.id and (old self).has(river) }

  proof one_name_fewer(@named(), loser.id)
  @gone.push(loser.id)
  @settle(drainage, @all().filter(river => river.id != loser.id))
}

fn Rivers.give_free_name(edit self, drainage: Drainage, end: Cell) {
  proved require @fit(drainage) and drainage.is_sea(end) and not @has_mouth(end)
  claim @fit(drainage) and @gone == old @gone and @merged == old @merged
  claim @flowing.last() is some(taker)
    and taker.end == end
    and @flowing == old @flowing + [taker]
    and every river in old @named() { river.id != taker.id }

  taken = @all()
  ids: List<RiverId> = List.filled_by(river_limit, id => id)
  best = ids.filter(id => taken.count(river => river.id == id) == 0).min_by(id => @clash(id, end))
    else panic("a name was freed")
  paint_basin(edit @valleys, drainage, end, best)
  @flowing.push(river_at(drainage, end, best))
}

// The basin gets a name that's free, or else the smallest river's, if it's large enough.
spec fn has_named(before: Rivers, after: Rivers, drainage: Drainage, end: Cell) -> Bool {
  if before.refuses(drainage.areas[end]) { return identical(after, before) }
  taker = after.flowing.last() else return false
  if taker.end != end { return false }
  if before.named().size < river_limit {
    return after.gone == before.gone
      and after.flowing == before.flowing + [taker]
      and after.merged == before.merged
  }

  after.gone == before.gone + [taker.id]
    and after.named().size == river_limit
    and (every river in before.named() {
      if river.id == taker.id {
        before.is_smallest(river) and drainage.areas[end] * 2 > river.own_area * 3
      } else {
        after.has(river)
      }
    })
    and every river in after.named() {
      river == taker or (river.id != taker.id and before.has(river))
    }
}

fn paint_basin(edit valleys: Valleys, drainage: Drainage, end: Cell, id: RiverId) {
  proved require drainage.next[end] == end
  proved require every cell in 0..cell_count {
    valleys[cell] != id and (drainage.end[cell] != end or valleys[cell] is none)
  }

  claim every cell in 0..cell_count {
    valleys[cell] == (if drainage.end[cell] == end { some(id) } else { (old valleys)[cell] })
  }

  claim every other: RiverId {
    valley_area(valleys, drainage, other)
      == (if other == id { drainage.areas[end] } else { valley_area(old valleys, drainage, other) })
  }

  proof area_at_end_is_basin(drainage, end)
  basin = drainage.valley_above(end)
  for at, cell in basin {
    invariant every other in 0..cell_count {
      valleys[other] == (if basin[..at].has(other) { some(id) } else { (old valleys)[other] })
    }

    valleys[cell] = id
  }
}

// How easily a river of this color, at this place, could be mistaken for the large ones nearby.
fn Rivers.clash(self, id: RiverId, end: Cell) -> F32 {
  var total: F32 = 0
  for other in @flowing {
    turn = (id - other.id).floor_mod(hue_count)
    difference =
      min(turn, hue_count - turn) + (if id / hue_count == other.id / hue_count { 0 } else { 1 })
    distance = (center(end) - center(other.end)).length()
    total += F32(other.area).sqrt() / (distance + 30) / F32(difference * difference)
  }

  total
}

fn river_at(drainage: Drainage, end: Cell, id: RiverId) -> River {
  area = drainage.areas[end]
  anchor = anchor_above(end, area, drainage)
  River { id, anchor, heart: drainage.heart_of_valley(anchor), end, area, own_area: area }
}

// A river is anchored in its own valley, and keeps to one stream while that drains a third of it.
// So nothing that joins it for a while can leave with its name.
fn River.settled(self, shares: [Share], valleys: Valleys, drainage: Drainage) -> River {
  claim result.id == @id and result.end == @end and result.area == @area
  claim result.own_area == shares[@id].area

  own_area = shares[@id].area
  foot = shares[@id].foot else return River { ..self, own_area }
  same_stream = drainage.path_from(@anchor).first_where(
    cell => valleys[cell] == @id
      and drainage.areas[cell] * 3 >= own_area
      and not is_upland(drainage, drainage.next[cell])
  )

  // If it shares a mouth and has swung to a new way down, its anchor has to go too. Otherwise that
  // stream would count as the other river's at the next change.
  has_swung = own_area < @area and @has_left_anchor(drainage)
  lowest = if has_swung { foot } else { same_stream else foot }
  start = above_confluence(self, lowest, shares, drainage)
  anchor = anchor_above(start, own_area, drainage)
  River { ..self, anchor, heart: drainage.heart_of_valley(anchor), own_area }
}

// Goes up to the top of the flats, unless the stream forks into small branches before that.
fn anchor_above(start: Cell, area: Int, drainage: Drainage) -> Cell {
  var anchor = start
  while not is_upland(drainage, anchor) and drainage.main_inflow(anchor) is some(above) {
    if anchor != drainage.end[anchor] and drainage.areas[above] * 3 < area { break }
    anchor = above
  }

  anchor
}

pub type PackedRivers {
  flowing: List<River>,
  merged: List<River>,
  gone: List<RiverId>,
  valleys: Packed,
  traded: Packed?,
  former_colors: PerRiver<RiverId>,
  pub readonly original: ProofOnly<Rivers>,
}
  claim @flowing == @original.flowing and @merged == @original.merged and @gone == @original.gone
  claim @valleys.valleys() == @original.valleys and @traded?.valleys() == @original.traded
  claim @former_colors == @original.former_colors

pub fn Rivers.pack(self) -> PackedRivers {
  claim identical(result.original, self)

  PackedRivers {
    flowing: @flowing,
    merged: @merged,
    gone: @gone,
    valleys: Packed.of_valleys(@valleys),
    traded: @traded.map(traded => Packed.of_valleys(traded)),
    former_colors: @former_colors,
    original: proof_only(self),
  }
}

pub fn PackedRivers.unpack(self) -> Rivers {
  claim identical(result, @original)

  Rivers {
    flowing: @flowing,
    merged: @merged,
    gone: @gone,
    valleys: @valleys.valleys(),
    traded: @traded?.valleys(),
    former_colors: @former_colors,
  }
}
