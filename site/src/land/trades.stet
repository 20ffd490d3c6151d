// Two rivers that take new ways at once could each end up with the other's name. That's a trade.
import ./drainage { Drainage, all_cells }
import ./grid { three_square_km }
import ./rivers { RiverId }
import ./valleys { Valleys, valley_area }

pub spec fn has_no_trade(before: Valleys, after: Valleys, drainage: Drainage) -> Bool {
  every a: RiverId {
    every b: RiverId { not is_trade(before, after, drainage, a, b) }
  }
}

// More than half of each valley takes the other's name, and less than 3 km² of each keeps its own.
pub spec fn is_trade(
  before: Valleys,
  after: Valleys,
  drainage: Drainage,
  a: RiverId,
  b: RiverId,
) -> Bool {
  a != b
    and area_passed(before, after, drainage, a, b) * 2 > valley_area(before, drainage, a)
    and area_passed(before, after, drainage, b, a) * 2 > valley_area(before, drainage, b)
    and area_passed(before, after, drainage, a, a) < three_square_km
    and area_passed(before, after, drainage, b, b) < three_square_km
}

// How many cells of land had one name, and now have another.
spec fn area_passed(
  before: Valleys,
  after: Valleys,
  drainage: Drainage,
  from: RiverId,
  to: RiverId,
) -> Int {
  opaque

  all_cells()
    .count(cell => not drainage.is_sea(cell) and before[cell] == from and after[cell] == to)
}
