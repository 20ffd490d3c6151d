// The second step: free names go to the large basins that have none.
part of rivers

// A basin of 3 km² only goes without a name if they're all in use.
pub spec fn Rivers.name_large_basins(self, drainage: Drainage) -> Bool {
  @named().size == river_limit or every end in 0..cell_count {
    if earns_name(drainage, end) { @has_mouth(end) }
  }
}

// Whether a basin of 3 km² or more reaches the sea here.
pub spec fn earns_name(drainage: Drainage, end: Cell) -> Bool {
  drainage.is_sea(end) and drainage.areas[end] >= three_square_km
}

// Names go from the smallest rivers to larger basins, and a basin of 3 km² that had none is only
// refused if it isn't large enough to take one.
spec fn has_shared_out_names(before: Rivers, after: Rivers, drainage: Drainage) -> Bool {
  (every id in before.gone { after.gone.has(id) })
    and (every river in before.named() {
      if after.gone.has(river.id) { gave_way(river, before, after) } else { after.has(river) }
    })
    and (after.gone == before.gone or took_from_smallest(before, after))
    and every end in 0..cell_count {
      if earns_name(drainage, end) and not before.has_mouth(end) {
        after.has_mouth(end) or after.refuses(drainage.areas[end])
      }
    }
}

// Whether all the names are in use, and a basin isn't half as large again as any river's valley.
spec fn Rivers.refuses(self, area: Int) -> Bool {
  @named().size == river_limit and every river in @named() { river.own_area * 3 >= area * 2 }
}

spec fn took_from_smallest(before: Rivers, after: Rivers) -> Bool {
  after.named().size == river_limit and any smallest in before.named() {
    after.gone.has(smallest.id) and before.is_smallest(smallest)
  }
}

spec fn Rivers.is_smallest(self, river: River) -> Bool {
  every other in @named() { river.own_area <= other.own_area }
}

// Its name went to a basin that had none. If it had its own basin to itself, that new one is more
// than half as large again, and no river with a smaller basin has kept its name.
spec fn gave_way(river: River, before: Rivers, after: Rivers) -> Bool {
  had_own_basin = is_alone(river, before.named())
  (any taker in after.named() {
    taker.id == river.id
      and not before.has_mouth(taker.end)
      and if had_own_basin { taker.area * 2 > river.area * 3 }
  })
    and if had_own_basin {
      every other in before.named() { after.gone.has(other.id) or other.area >= river.area }
    }
}

fn Rivers.share_out_names(edit self, drainage: Drainage) {
  proved require @fit(drainage) and every river in @named() { not @gone.has(river.id) }
  claim @fit(drainage) and @name_large_basins(drainage)
  claim has_shared_out_names(old self, self, drainage)

  outlets = @unnamed_outlets(drainage)
  for k, end in outlets {
    invariant @fit(drainage) and has_shared_so_far(old self, self, drainage, outlets[..k])
    invariant every later in outlets[k..] { not @has_mouth(later) }

    spec before = self
    @name_outlet(drainage, end)
    proof naming_goes_on_fairly(old self, before, self, drainage, outlets, k)
  }

  spec unsorted = self
  @flowing.sort_by(river => -river.area)
  proof all_is_shared_at_last(old self, unsorted, self, drainage, outlets)
}

// The largest come first, so that they have the pick of the colors.
fn Rivers.unnamed_outlets(self, drainage: Drainage) -> List<Cell> {
  claim every cell in 0..cell_count {
    result.has(cell) == (earns_name(drainage, cell) and not @has_mouth(cell))
  }

  claim every later in 0..result.size {
    every earlier in 0..later {
      result[earlier] != result[later]
        and drainage.areas[result[earlier]] >= drainage.areas[result[later]]
    }
  }

  drainage.order
    .filter(
      cell => drainage.areas[cell] >= naming_area
        and drainage.is_sea(cell)
        and @ending_at(cell) is none
    )
    .sorted_by(cell => -drainage.areas[cell])
}

// If every name is taken, the smallest river gives its own to a much larger basin. Without that
// margin, two of about the same size would keep trading it.
fn Rivers.name_outlet(edit self, drainage: Drainage, end: Cell) {
  proved require @fit(drainage) and drainage.is_sea(end) and not @has_mouth(end)
  claim @fit(drainage)
  claim every other in 0..cell_count {
    if @has_mouth(other) { other == end or (old self).has_mouth(other) }
  }

  // Each river keeps its name, unless it's the smallest and this larger basin needs it.
  spec known = old @all()
  claim every river in known {
    @has(river)
      or (known.size == river_limit
        and river.own_area < drainage.areas[end]
        and known.all(other => river.own_area <= other.own_area))
  }

  claim has_named(old self, self, drainage, end)

  proof rivers_are_sound(self, drainage)
  named = @all()
  if named.size == river_limit {
    smallest = named.min_by(river => river.own_area) else panic("there are rivers")
    if smallest.own_area * 3 >= drainage.areas[end] * 2 { return }
    @forget(drainage, smallest)
  }

  @give_free_name(drainage, end)
}

fn Rivers.forget(edit self, drainage: Drainage, loser: River) {
  proved require @fit(drainage) and @named().has(loser)
  claim @fit(drainage)
    and @gone == old @gone + [loser.id]
    and @named().size == old @named().size - 1
  claim every river in old @named() { river.id == loser.id or @has(river) }
  claim every river in @named() { river.id != loser.id and (old self).has(river) }

  proof one_name_fewer(@named(), loser.id)
  @gone.push(loser.id)
  @divide_land(drainage, @all().filter(river => river.id != loser.id))
}

fn Rivers.give_free_name(edit self, drainage: Drainage, end: Cell) {
  proved require @fit(drainage) and drainage.is_sea(end) and not @has_mouth(end)
  claim @fit(drainage) and @gone == old @gone and @merged == old @merged
  claim @flowing.last() is some(taker)
    and taker.end == end
    and @flowing == old @flowing + [taker]
    and every river in old @named() { river.id != taker.id }

  taken = @all()
  best = all_ids
      .filter(id => taken.count(river => river.id == id) == 0)
      .min_by(id => @clash(id, end))
    else panic("a name was freed")
  paint_basin(edit @valleys, drainage, end, best)
  @flowing.push(river_at(drainage, end, best))
}

// The basin gets a name that's free, or else the smallest river's, if it's large enough.
spec fn has_named(before: Rivers, after: Rivers, drainage: Drainage, end: Cell) -> Bool {
  if before.refuses(drainage.areas[end]) { return identical(after, before) }
  taker = after.flowing.last() else return false
  if taker.end != end { return false }
  if before.named().size < river_limit {
    return after.gone == before.gone
      and after.flowing == before.flowing + [taker]
      and after.merged == before.merged
  }

  after.gone == before.gone + [taker.id]
    and after.named().size == river_limit
    and (every river in before.named() {
      if river.id == taker.id {
        before.is_smallest(river) and drainage.areas[end] * 2 > river.own_area * 3
      } else {
        after.has(river)
      }
    })
    and every river in after.named() {
      river == taker or (river.id != taker.id and before.has(river))
    }
}

fn paint_basin(edit valleys: Valleys, drainage: Drainage, end: Cell, id: RiverId) {
  proved require drainage.next[end] == end
  proved require every cell in 0..cell_count {
    valleys[cell] != id and (drainage.end[cell] != end or valleys[cell] is none)
  }

  claim every cell in 0..cell_count {
    valleys[cell] == (if drainage.end[cell] == end { some(id) } else { (old valleys)[cell] })
  }

  claim every other: RiverId {
    valley_area(valleys, drainage, other)
      == (if other == id { drainage.areas[end] } else { valley_area(old valleys, drainage, other) })
  }

  proof area_at_end_is_basin(drainage, end)
  basin = drainage.valley_above(end)
  for at, cell in basin {
    invariant every other in 0..cell_count {
      valleys[other] == (if basin[..at].has(other) { some(id) } else { (old valleys)[other] })
    }

    valleys[cell] = id
  }
}

// How easily a river of this color, at this place, could be mistaken for the large ones nearby.
fn Rivers.clash(self, id: RiverId, end: Cell) -> F32 {
  var total: F32 = 0
  for other in @flowing {
    turn = (id - other.id).floor_mod(hue_count)
    difference =
      min(turn, hue_count - turn) + (if id / hue_count == other.id / hue_count { 0 } else { 1 })
    distance = (center(end) - center(other.end)).length()
    total += F32(other.area).sqrt() / (distance + 30) / F32(difference * difference)
  }

  total
}

fn river_at(drainage: Drainage, end: Cell, id: RiverId) -> River {
  area = drainage.areas[end]
  anchor = anchor_above(end, area, drainage)
  River { id, anchor, heart: drainage.heart_of_valley(anchor), end, area, own_area: area }
}
