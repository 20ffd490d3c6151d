// Two rivers that take new ways at once could each end up with the other's name. That's a trade.
import ./drainage { Drainage, all_cells }
import ./grid { cell_count, three_square_km }
import ./rivers { PerRiver, River, RiverId, naming_area, river_limit }
import ./valleys { Valleys, lie_in_basins, piece_area, valley_area }

part proofs/trades

// For each river, the one that it has traded names with, or else itself.
pub type Partners = PerRiver<RiverId>

pub spec fn has_no_trade(before: Valleys, after: Valleys, drainage: Drainage) -> Bool {
  every a: RiverId {
    every b: RiverId { not is_trade(before, after, drainage, a, b) }
  }
}

// More than half of each valley takes the other's name, and less than 3 km² of each keeps its own.
pub spec fn is_trade(
  before: Valleys,
  after: Valleys,
  drainage: Drainage,
  a: RiverId,
  b: RiverId,
) -> Bool {
  a != b
    and area_passed(before, after, drainage, a, b) * 2 > valley_area(before, drainage, a)
    and area_passed(before, after, drainage, b, a) * 2 > valley_area(before, drainage, b)
    and area_passed(before, after, drainage, a, a) < three_square_km
    and area_passed(before, after, drainage, b, b) < three_square_km
}

// How many cells of land had one name, and now have another.
spec fn area_passed(
  before: Valleys,
  after: Valleys,
  drainage: Drainage,
  from: RiverId,
  to: RiverId,
) -> Int {
  opaque

  all_cells()
    .count(cell => not drainage.is_sea(cell) and before[cell] == from and after[cell] == to)
}

pub spec fn are_partners(
  partners: Partners,
  before: Valleys,
  after: Valleys,
  drainage: Drainage,
) -> Bool {
  every a: RiverId {
    partners[partners[a]] == a and every b: RiverId {
      is_trade(before, after, drainage, a, b) == (b != a and b == partners[a])
    }
  }
}

pub fn find_partners(before: Valleys, after: Valleys, drainage: Drainage) -> Partners {
  claim are_partners(result, before, after, drainage)

  tally = Tally(before, after, drainage)
  ids: List<RiverId> = List.filled_by(river_limit, id => id)
  proof a_valley_has_one_majority(before, after, drainage)
  ids.map(a => ids.first_where(b => tally.renames(a, b) and tally.renames(b, a)) else a)
}

// By a river's id, how many cells of land it `had`, and how many of those have `passed` to each id.
data Tally { had: [Int; river_limit], passed: [[Int; river_limit]; river_limit] }

fn Tally.new(before: Valleys, after: Valleys, drainage: Drainage) -> Tally {
  claim every from: RiverId {
    result.had[from] == valley_area(before, drainage, from) and every to: RiverId {
      result.passed[from][to] == area_passed(before, after, drainage, from, to)
    }
  }

  var had = [0; river_limit], passed = [[0; river_limit]; river_limit]
  for cell in 0..cell_count {
    invariant every from: RiverId {
      had[from]
        == range_list(0, cell).count(done => not drainage.is_sea(done) and before[done] == from)
    }

    invariant every from: RiverId {
      every to: RiverId {
        passed[from][to] == range_list(0, cell)
          .count(done => not drainage.is_sea(done) and before[done] == from and after[done] == to)
      }
    }

    from = before[cell] else continue
    if drainage.is_sea(cell) { continue }
    had[from] += 1
    if after[cell] is some(to) { passed[from][to] += 1 }
  }

  Tally { had, passed }
}

// Whether most of one valley has this name now, and too little has kept its own to be a river.
fn Tally.renames(self, from: RiverId, to: RiverId) -> Bool {
  @passed[from][to] * 2 > @had[from] and @passed[from][from] < naming_area
}

// Gives each river's valley to its partner.
pub fn swap_valleys(valleys: Valleys, partners: Partners) -> Valleys {
  claim are_swapped(valleys, result, partners)

  valleys.map(owner => if owner is some(id) { partners[id] } else { none })
}

pub spec fn are_swapped(valleys: Valleys, swapped: Valleys, partners: Partners) -> Bool {
  every cell in 0..cell_count {
    if valleys[cell] is some(id) { swapped[cell] == partners[id] } else { swapped[cell] is none }
  }
}
