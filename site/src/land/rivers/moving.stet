// The first step after a change of the ground: each river's name goes where its water does.
part of rivers

// A river is gone if less than 1.5 km² is left of its basin, and otherwise keeps its name.
spec fn has_moved_names(before: Rivers, after: Rivers, drainage: Drainage) -> Bool {
  known = before.reanchored(drainage)
  known.map(river => river.id) == before.named().map(river => river.id) and every river in known {
    now = before.destination_of(river, known, drainage)
    if now.area * 2 < three_square_km {
      after.gone.has(river.id)
    } else {
      after.has(now) and not after.gone.has(river.id)
    }
  }
}

// No river is gone while 1.5 km² drains to its old mouth, unless another's stream does too.
spec fn spares_the_living(before: Rivers, after: Rivers, drainage: Drainage) -> Bool {
  every river in before.named() {
    area = drainage.areas[drainage.end[river.end]]
    if before.has_own_mouth(river, drainage) and area * 2 >= three_square_km {
      not after.gone.has(river.id)
    }
  }
}

spec fn Rivers.has_own_mouth(self, river: River, drainage: Drainage) -> Bool {
  mouth = drainage.end[river.end]
  every other in @named() {
    other.id == river.id
      or (drainage.end[other.anchor] != mouth and drainage.end[other.heart] != mouth)
  }
}

// A river that's partly dammed, and has a mouth of its own, is where the dam allows. If its name is
// gone, a larger basin has taken it.
spec fn outlasts_dams(before: Rivers, after: Rivers, drainage: Drainage) -> Bool {
  every river in before.named() {
    if before.has_own_mouth(river, drainage) and not after.gone.has(river.id) {
      any now in after.named() {
        now.id == river.id and before.dam_allows(river, now.end, drainage)
      }
    }
  }
}

// While part of a valley is dammed and 1.5 km² of it drains to its old mouth, its name may only go
// to a hollow that has more of it, or with most of it to the sea.
spec fn Rivers.dam_allows(self, river: River, end: Cell, drainage: Drainage) -> Bool {
  mouth = drainage.end[river.end]
  left = piece_area(@valleys, drainage, river.id, mouth)
  taken = piece_area(@valleys, drainage, river.id, end)
  is_dammed = any cell in 0..cell_count {
    @valleys[cell] == river.id and drainage.is_in_hollow(cell) and drainage.end[cell] != mouth
  }

  if is_dammed and left * 2 >= three_square_km and end != mouth {
    taken > left
      and if drainage.is_sea(end) { taken * 2 > valley_area(@valleys, drainage, river.id) }
  }
}

// Takes each name to its destination, and gives up those that have too little left there.
fn Rivers.move_names(edit self, drainage: Drainage) {
  claim @fit(drainage) and has_moved_names(old self, self, drainage)
  claim spares_the_living(old self, self, drainage) and outlasts_dams(old self, self, drainage)
  claim every river in @named() { not @gone.has(river.id) }

  known = @reanchored(drainage)
  moved = known.map(river => @destination_of(river, known, drainage))
  @gone = moved.filter(river => river.area < least_area).map(river => river.id)
  proof names_differ(known)
  prove moved.all_distinct(river => river.id)
  prove every id: RiverId { bearers(moved, id) == bearers(known, id) }
  prove every river in moved { @gone.has(river.id) == (river.area < least_area) }
  living = moved.filter(river => river.area >= least_area)
  @divide_land(drainage, living.sorted_by(river => @precedence(river, living)))
}

// Of the rivers that meet at a mouth, the largest comes first. Those that already shared one count
// together, and the one whose color they had leads them.
fn Rivers.precedence(self, river: River, moved: [River]) -> (Int, Bool, Int) {
  party = moved.filter(other => other.end == river.end and @end_of(other.id) == @end_of(river.id))
  was_shown = @flowing.any(shown => shown.id == river.id)
  (-party.sum(other => other.own_area), not was_shown, -river.own_area)
}

fn Rivers.end_of(self, id: RiverId) -> Cell? { @all().first_where(river => river.id == id)?.end }

// An anchor that its stream has passed by may drain anywhere, so it's first put back on the stream.
fn Rivers.reanchored(self, drainage: Drainage) -> List<River> {
  @all().map(river => River { ..river, anchor: @new_anchor(river, drainage) else river.anchor })
}

// It's none unless the main stream reaches the sea by a way that misses the anchor, and hasn't been
// stolen.
fn Rivers.new_anchor(self, river: River, drainage: Drainage) -> Cell? {
  claim if result is some(anchor) {
    drainage.areas[river.anchor] * 2 < three_square_km
      and drainage.drains_through(river.heart, anchor)
      and drainage.end[anchor] == drainage.end[river.heart]
  }

  if not river.has_left_anchor(drainage) or drainage.is_in_hollow(river.heart) { return none }
  (stream, old_mouth) = (drainage.path_from(river.heart), drainage.end[river.end])
  keeps_to_valley = stream.all(cell => @valleys[cell] == river.id or not is_upland(drainage, cell))
  is_own = if drainage.end[river.heart] == old_mouth {
    // Only a river that shares that mouth could have stolen it.
    keeps_to_valley or river.own_area == river.area
  } else {
    // The name stays with any river that's left on the old course.
    keeps_to_valley
      and (drainage.end[river.anchor] != old_mouth or drainage.areas[old_mouth] < least_area)
  }

  if not is_own { return none }
  prove every cell in stream { drainage.end[cell] == drainage.end[river.heart] } by {
    way_down_has_one_end(drainage, river.heart, cell)
  }

  stream.first_where(
    cell => @valleys[cell] == river.id and drainage.areas[cell] * 4 >= river.own_area
  )
}

// The river as it will be once its name has moved. It goes with its stream. If too little is left
// of that, or a dam has cut it off from more of the valley, it's whatever reaches its old mouth.
fn Rivers.destination_of(self, river: River, known: [River], drainage: Drainage) -> River {
  claim result.id == river.id
  claim result.area == 0 or result.drains_its_basin(drainage)
  claim result.area == 0
    or [river.anchor, river.heart, river.end].any(cell => drainage.end[cell] == result.end)

  // It follows its own stream, unless that now runs into another river's valley above the flats, or
  // a dam keeps it at its mouth.
  claim @is_led_astray(river, known, drainage)
    or (result.drains_its_basin(drainage)
      and (result.end == drainage.end[river.anchor]
        or (result.end == drainage.end[river.end]
          and not @dam_allows(river, drainage.end[river.anchor], drainage))
        or ((result.end == drainage.end[river.heart] or result.end == drainage.end[river.end])
          and (river.own_area < river.area
            or drainage.areas[drainage.end[river.anchor]] * 2 < three_square_km))))

  // It's never lost while its main stream takes most of its water to a mouth that's no other's.
  spec mouth = drainage.end[river.heart]
  claim if drainage.is_sea(mouth)
      and drainage.areas[mouth] * 2 > max(river.own_area, three_square_km)
      and every other in known { other == river or drainage.end[other.anchor] != mouth } {
    result.area * 2 >= three_square_km
  }

  // Nor is it lost while 1.5 km² drains to its old mouth, if that's no other's.
  spec old_mouth = drainage.end[river.end]
  claim if drainage.areas[old_mouth] * 2 >= three_square_km
      and every other in known { other == river or drainage.end[other.anchor] != old_mouth } {
    result.area * 2 >= three_square_km and @dam_allows(river, result.end, drainage)
  }

  by_stream = @destination_by_stream(river, known, drainage)
  if by_stream.area >= least_area and not @is_kept_by_dam(river, by_stream.end, drainage) {
    return by_stream
  }

  is_mouth_taken =
    known.any(other => other != river and drainage.end[other.anchor] == drainage.end[river.end])
  if is_mouth_taken { by_stream } else { river.with_anchor(river.end, drainage) }
}

// Whether a dam leaves a river's name at its old mouth, though its stream now goes to another end.
// A puddle mustn't hold back the name of a river that has only shifted on its delta.
fn Rivers.is_kept_by_dam(self, river: River, end: Cell, drainage: Drainage) -> Bool {
  claim result == not @dam_allows(river, end, drainage)
  claim if result {
    drainage.areas[drainage.end[river.end]] * 2 >= three_square_km
  }

  mouth = drainage.end[river.end]
  proof piece_is_within_basin(@valleys, drainage, river.id, river.end)
  if end == mouth or drainage.areas[mouth] < least_area { return false }
  valley = drainage.order.filter(cell => @valleys[cell] == river.id and not drainage.is_sea(cell))
  proof pieces_are_counted_in(valley, @valleys, drainage, river.id)
  left = valley.count(cell => drainage.end[cell] == mouth)
  taken = valley.count(cell => drainage.end[cell] == end)
  left >= least_area
    and valley.any(cell => drainage.is_in_hollow(cell) and drainage.end[cell] != mouth)
    and if drainage.is_sea(end) { taken * 2 <= valley.size } else { taken <= left }
}

// A river goes where its anchor's water goes, unless that has been stolen. Then it stays at its old
// mouth, and if that has been stolen too, nothing is left of it. It goes with its heart instead if
// that has found a new way to the sea, and it would otherwise be lost or still share a mouth.
fn Rivers.destination_by_stream(self, river: River, known: [River], drainage: Drainage) -> River {
  has_new_mouth = river.has_new_mouth(known, drainage)
  if has_new_mouth and river.own_area < river.area and river.has_left_anchor(drainage) {
    return river.with_anchor(river.heart, drainage)
  }

  anchor =
    [river.anchor, river.end].first_where(cell => not @is_stolen(cell, river, known, drainage))
  stayed = if anchor is some(cell) {
    river.with_anchor(cell, drainage)
  } else {
    River { ..river, area: 0 }
  }

  if has_new_mouth and stayed.area < least_area {
    river.with_anchor(river.heart, drainage)
  } else {
    stayed
  }
}

// Whether a river's water now runs through another's valley above 40 m, and on to that one's mouth.
spec fn Rivers.is_led_astray(self, river: River, known: [River], drainage: Drainage) -> Bool {
  any other in known {
    other.end != river.end
      and drainage.end[other.anchor] == drainage.end[river.anchor]
      and any cell in 0..cell_count {
        drainage.drains_through(river.anchor, cell)
          and drainage.heights[cell] > sea_level + 40 * meter
          and @valleys[cell] == other.id
      }
  }
}

// The river, if it goes wherever this cell's water does.
fn River.with_anchor(self, anchor: Cell, drainage: Drainage) -> River {
  claim result.id == @id
    and result.end == drainage.end[anchor]
    and result.drains_its_basin(drainage)

  proof ends_are_found_downhill(drainage, anchor)
  end = drainage.end[anchor]
  River { ..self, anchor, end, area: drainage.areas[end] }
}

// Whether most of its water reaches the sea at a mouth of its own, by a way that misses its anchor.
fn River.has_new_mouth(self, known: [River], drainage: Drainage) -> Bool {
  end = drainage.end[@heart]
  drainage.is_sea(end)
    and drainage.areas[end] * 2 > @own_area
    and not known.any(other => drainage.end[other.anchor] == end)
}

// Whether a cell of a river's now drains to a neighbor, and runs into its valley above the flats.
fn Rivers.is_stolen(self, cell: Cell, river: River, known: [River], drainage: Drainage) -> Bool {
  known.any(other => {
    other.end != river.end
      and drainage.end[other.anchor] == drainage.end[cell]
      and drainage.path_from(cell)
        .any(below => is_upland(drainage, below) and @valleys[below] == other.id)
  })
}
