// Gives each river its own valley, and anchors it there. Both moving and sharing names need this.
part of rivers

// Shares the land among these rivers. Where several have one mouth, the first gives it its color.
fn Rivers.divide_land(edit self, drainage: Drainage, rivers: [River]) {
  proved require every id: RiverId { bearers(rivers, id) <= 1 }
  proved require every river in rivers { river.drains_its_basin(drainage) }
  claim every river in rivers { @has(river) }
  claim every river in @named() { is_among(rivers, river) }
  claim @named().size == rivers.size and @gone == old @gone
  claim @fit(drainage)

  former = replace(edit @valleys, basins(drainage, rivers))
  shares = divide(edit @valleys, former, drainage, rivers)

  (@flowing, @merged) = ([], [])
  for k, river in rivers {
    invariant every id: RiverId {
      bearers(@flowing, id) + bearers(@merged, id) == bearers(rivers[..k], id)
    }

    invariant every earlier in rivers[..k] {
      is_among(@flowing, earlier) or is_among(@merged, earlier)
    }

    invariant every done in @flowing + @merged {
      is_among(rivers, done)
        and done.drains_its_basin(drainage)
        and done.own_area == valley_area(@valleys, drainage, done.id)
    }

    invariant @flowing.size + @merged.size == k and @flowing.all_distinct(done => done.end)

    placed = river.with_valley(shares, @valleys, drainage)

    if @flowing.any(other => other.end == river.end) {
      @merged.push(placed)
    } else {
      @flowing.push(placed)
    }
  }
}

// Gives each basin to the first of these rivers that ends there.
fn basins(drainage: Drainage, rivers: [River]) -> PerCell<RiverId?> {
  claim lie_in_basins(result, drainage, rivers)

  var by_end: List<RiverId?> = List.filled(cell_count, none)
  for river in reverse rivers { by_end[river.end] = river.id }
  drainage.end.map(end => by_end[end])
}

// A river is anchored in its own valley, and keeps to one stream while that drains a third of it.
// So nothing that joins it for a while can leave with its name.
fn River.with_valley(self, shares: [Share], valleys: Valleys, drainage: Drainage) -> River {
  claim result.id == @id and result.end == @end and result.area == @area
  claim result.own_area == shares[@id].area

  own_area = shares[@id].area
  foot = shares[@id].foot else return River { ..self, own_area }
  same_stream = drainage.path_from(@anchor).first_where(
    cell => valleys[cell] == @id
      and drainage.areas[cell] * 3 >= own_area
      and not is_upland(drainage, drainage.next[cell])
  )

  // If it shares a mouth and has swung to a new way down, its anchor has to go too. Otherwise that
  // stream would count as the other river's at the next change.
  has_swung = own_area < @area and @has_left_anchor(drainage)
  lowest = if has_swung { foot } else { same_stream else foot }
  start = above_confluence(self, lowest, shares, drainage)
  anchor = anchor_above(start, own_area, drainage)
  River { ..self, anchor, heart: drainage.heart_of_valley(anchor), own_area }
}

// Goes up to the top of the flats, unless the stream forks into small branches before that.
fn anchor_above(start: Cell, area: Int, drainage: Drainage) -> Cell {
  var anchor = start
  while not is_upland(drainage, anchor) and drainage.main_inflow(anchor) is some(above) {
    if anchor != drainage.end[anchor] and drainage.areas[above] * 3 < area { break }
    anchor = above
  }

  anchor
}
