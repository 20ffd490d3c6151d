// Why swapping the names back leaves no trade. Only one name can have more than half of a valley.
part of rivers

proof fn a_valley_has_one_majority(before: Valleys, after: Valleys, drainage: Drainage) {
  claim every from: RiverId {
    every a: RiverId {
      every b: RiverId {
        a == b
          or area_passed(before, after, drainage, from, a)
              + area_passed(before, after, drainage, from, b)
            <= valley_area(before, drainage, from)
      }
    }
  }
}

proof fn swapping_leaves_no_trade(
  before: Valleys,
  traded: Valleys,
  after: Valleys,
  drainage: Drainage,
  partners: Partners,
) {
  require are_partners(partners, before, traded, drainage) and are_swapped(traded, after, partners)
  claim has_no_trade(before, after, drainage)

  a_valley_has_one_majority(before, traded, drainage)
  prove every from: RiverId {
    every to: RiverId {
      area_passed(before, after, drainage, from, to)
        == area_passed(before, traded, drainage, from, partners[to])
    }
  }
}

// The name that a river was traded for is at an end that has most of its valley.
proof fn trader_has_most(
  before: Valleys,
  traded: Valleys,
  drainage: Drainage,
  rivers: [River],
  a: RiverId,
  b: RiverId,
) {
  require is_trade(before, traded, drainage, a, b) and lie_in_basins(traded, drainage, rivers)
  require rivers.all_distinct(river => river.id)
  claim any river in rivers {
    river.id == b
      and piece_area(before, drainage, a, river.end) * 2 > valley_area(before, drainage, a)
  }

  prove any cell in 0..cell_count { traded[cell] == b }
  prove every river in rivers {
    if river.id == b {
      piece_area(before, drainage, a, river.end) >= area_passed(before, traded, drainage, a, b)
    }
  }
}

// Undoing a trade takes each name to most of its valley, which no dam forbids.
proof fn undoing_trades_outlasts_dams(
  before: Rivers,
  traded: Rivers,
  after: Rivers,
  drainage: Drainage,
) {
  require traded.fit(drainage) and outlasts_dams(before, traded, drainage)
  require has_undone_trades(before, traded, after, drainage)
  claim outlasts_dams(before, after, drainage)

  names_differ(traded.named())
  prove every river in before.named() {
    every b: RiverId {
      if is_trade(before.valleys, traded.valleys, drainage, river.id, b) {
        any now in after.named() {
          now.id == river.id and before.dam_allows(river, now.end, drainage)
        }
      }
    }
  } by {
    trader_has_most(before.valleys, traded.valleys, drainage, traded.named(), river.id, b)
    pieces_are_apart(before.valleys, drainage, river.id)
  }
}
