part of valleys

// A river's own valley is at most its basin, and is all of it unless another river ends there too.
pub proof fn valley_is_within_basin(
  valleys: Valleys,
  drainage: Drainage,
  rivers: [River],
  river: River,
) {
  require rivers.all_distinct(other => other.id) and rivers.has(river)
  require river.drains_its_basin(drainage) and lie_in_basins(valleys, drainage, rivers)
  claim valley_area(valleys, drainage, river.id) <= river.area
  claim if is_alone(river, rivers) { valley_area(valleys, drainage, river.id) == river.area }

  area_at_end_is_basin(drainage, river.end)
  prove every cell in 0..cell_count {
    if valleys[cell] == river.id { drainage.end[cell] == river.end }
  }
}

pub proof fn piece_is_within_basin(valleys: Valleys, drainage: Drainage, id: RiverId, cell: Cell) {
  spec end = drainage.end[cell]
  claim piece_area(valleys, drainage, id, end) <= drainage.areas[end]

  ends_are_found_downhill(drainage, cell)
  area_at_end_is_basin(drainage, end)
}

pub proof fn pieces_are_apart(valleys: Valleys, drainage: Drainage, id: RiverId) {
  claim every a: Cell {
    every b: Cell {
      a == b
        or piece_area(valleys, drainage, id, a) + piece_area(valleys, drainage, id, b)
          <= valley_area(valleys, drainage, id)
    }
  }
}

pub proof fn pieces_are_counted_in(
  cells: [Cell],
  valleys: Valleys,
  drainage: Drainage,
  id: RiverId,
) {
  require cells.all_distinct(cell => cell)
  require every cell in 0..cell_count {
    cells.has(cell) == (valleys[cell] == id and not drainage.is_sea(cell))
  }

  claim cells.size == valley_area(valleys, drainage, id)
  claim every end: Cell {
    cells.count(cell => drainage.end[cell] == end) == piece_area(valleys, drainage, id, end)
  } by {
    count_is_by_members(cells, cell => drainage.end[cell] == end)
  }

  count_is_by_members(cells, _ => true)
}

spec fn area_among(cells: [Cell], valleys: Valleys, drainage: Drainage, id: RiverId) -> Int {
  cells.count(cell => not drainage.is_sea(cell) and valleys[cell] == id)
}

proof fn counting_one_more(
  cells: [Cell],
  at: Int,
  before: Valleys,
  after: Valleys,
  drainage: Drainage,
  id: RiverId,
) {
  require 0 <= at < cells.size and every cell in cells[at + 1..] { after[cell] == before[cell] }
  claim area_among(cells[at..], after, drainage, id)
    == area_among(cells[at + 1..], before, drainage, id)
      + Int(not drainage.is_sea(cells[at]) and after[cells[at]] == id)
}

proof fn valley_is_counted_in(cells: [Cell], valleys: Valleys, drainage: Drainage, id: RiverId) {
  require runs_upstream(cells, drainage.next)
  require every cell in 0..cell_count {
    if valleys[cell] == id { cells.has(cell) }
  }

  claim area_among(cells, valleys, drainage, id) == valley_area(valleys, drainage, id)

  count_is_by_members(cells, cell => not drainage.is_sea(cell) and valleys[cell] == id)
}
