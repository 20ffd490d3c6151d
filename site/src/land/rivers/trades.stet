// The last step: two rivers that take new ways at once could each end up with the other's name.
// That's a trade, and it's undone.
part of rivers

// For each river, the one that it has traded names with, or else itself.
type Partners = PerRiver<RiverId>

pub spec fn has_no_trade(before: Valleys, after: Valleys, drainage: Drainage) -> Bool {
  every a: RiverId {
    every b: RiverId { not is_trade(before, after, drainage, a, b) }
  }
}

// More than half of each valley takes the other's name, and less than 3 km² of each keeps its own.
spec fn is_trade(
  before: Valleys,
  after: Valleys,
  drainage: Drainage,
  a: RiverId,
  b: RiverId,
) -> Bool {
  a != b
    and area_passed(before, after, drainage, a, b) * 2 > valley_area(before, drainage, a)
    and area_passed(before, after, drainage, b, a) * 2 > valley_area(before, drainage, b)
    and area_passed(before, after, drainage, a, a) < three_square_km
    and area_passed(before, after, drainage, b, b) < three_square_km
}

// How many cells of land had one name, and now have another.
spec fn area_passed(
  before: Valleys,
  after: Valleys,
  drainage: Drainage,
  from: RiverId,
  to: RiverId,
) -> Int {
  opaque

  all_cells()
    .count(cell => not drainage.is_sea(cell) and before[cell] == from and after[cell] == to)
}

// The two rivers of a trade each have their own name back, and neither is gone. No other changes.
spec fn has_undone_trades(
  before: Rivers,
  traded: Rivers,
  after: Rivers,
  drainage: Drainage,
) -> Bool {
  after.named().size == traded.named().size and every a: RiverId {
    if every b: RiverId { not is_trade(before.valleys, traded.valleys, drainage, a, b) } {
      after.gone.has(a) == traded.gone.has(a) and has_passed_on(traded, after, a, a)
    } else {
      not after.gone.has(a) and every b: RiverId {
        if is_trade(before.valleys, traded.valleys, drainage, a, b) {
          has_passed_on(traded, after, b, a)
        }
      }
    }
  }
}

// Whether the mouth and the valley that had one name now have the other.
spec fn has_passed_on(before: Rivers, after: Rivers, from: RiverId, to: RiverId) -> Bool {
  (every river in before.named() {
    if river.id == from { after.has(River { ..river, id: to }) }
  })
    and every cell in 0..cell_count {
      (before.valleys[cell] == from) == (after.valleys[cell] == to)
    }
}

// A trade can come of any two moves or takings, so it's looked for once they're all made.
fn Rivers.undo_trades(edit self, before: Rivers, drainage: Drainage) {
  proved require @fit(drainage)
  claim @fit(drainage) and has_undone_trades(before, old self, self, drainage)
  claim every end in 0..cell_count { @has_mouth(end) == (old self).has_mouth(end) }
  claim has_no_trade(before.valleys, @valleys, drainage)

  partners = find_partners(before.valleys, @valleys, drainage)
  traders = partners.filter(id => partners[id] != id)
  if traders.is_empty() {
    @traded = none
    return
  }

  @traded = @valleys
  @swap_names(partners, drainage)
  proof swapping_leaves_no_trade(before.valleys, old @valleys, @valleys, drainage, partners)
  @gone.retain(id => not traders.has(id))
  @choose_colors(before, @all().filter(river => traders.has(river.id)).map(river => river.end))
  prove every id: RiverId { has_passed_on(old self, self, partners[id], id) }
  prove every id: RiverId { traders.has(id) == (partners[id] != id) }
}

fn Rivers.swap_names(edit self, partners: Partners, drainage: Drainage) {
  proved require @fit(drainage) and every id: RiverId { partners[partners[id]] == id }
  claim @fit(drainage) and are_swapped(old @valleys, @valleys, partners) and @gone == old @gone
  claim @flowing == with_partners_names(old @flowing, partners)
    and @merged == with_partners_names(old @merged, partners)

  @valleys = swap_valleys(@valleys, partners)
  (@flowing, @merged) =
    (with_partners_names(@flowing, partners), with_partners_names(@merged, partners))
  prove every id: RiverId {
    valley_area(@valleys, drainage, partners[id]) == valley_area(old @valleys, drainage, id)
  }
}

fn with_partners_names(rivers: [River], partners: Partners) -> List<River> {
  proved require every id: RiverId { partners[partners[id]] == id }
  claim every id: RiverId { bearers(result, id) == bearers(rivers, partners[id]) }

  rivers.map(river => River { ..river, id: partners[river.id] })
}

// The colors at these mouths were chosen by the traded names, so they're chosen again.
fn Rivers.choose_colors(edit self, before: Rivers, mouths: [Cell]) {
  claim is_permutation(@named(), old @named()) and @valleys == old @valleys and @gone == old @gone

  named = @all()
  for k in 0..@merged.size {
    invariant is_permutation(@flowing + @merged, named) and @merged.size == old @merged.size
    invariant @flowing.map(river => river.end) == old @flowing.map(river => river.end)
    invariant every river in @merged { @flowing.any(other => other.end == river.end) }

    at = @flowing.find_where(shown => shown.end == @merged[k].end) else panic("it has joined one")
    if mouths.has(@merged[k].end)
        and before.precedence(@merged[k], named) < before.precedence(@flowing[at], named) {
      (@flowing[at], @merged[k]) = (@merged[k], @flowing[at])
    }
  }
}

spec fn are_partners(
  partners: Partners,
  before: Valleys,
  after: Valleys,
  drainage: Drainage,
) -> Bool {
  every a: RiverId {
    partners[partners[a]] == a and every b: RiverId {
      is_trade(before, after, drainage, a, b) == (b != a and b == partners[a])
    }
  }
}

fn find_partners(before: Valleys, after: Valleys, drainage: Drainage) -> Partners {
  claim are_partners(result, before, after, drainage)

  tally = Tally(before, after, drainage)
  proof a_valley_has_one_majority(before, after, drainage)
  prove every id: RiverId { all_ids[id] == id and all_ids.has(id) }
  prove every a: RiverId {
    every b: RiverId {
      is_trade(before, after, drainage, a, b)
        == (a != b and tally.renames(a, b) and tally.renames(b, a))
    }
  }

  prove every a: RiverId {
    every b: RiverId {
      every c: RiverId { b == c or not (tally.renames(a, b) and tally.renames(a, c)) }
    }
  }

  all_ids.map(a => all_ids.first_where(b => tally.renames(a, b) and tally.renames(b, a)) else a)
}

// By a river's id, how many cells of land it `had`, and how many of those have `passed` to each id.
data Tally { had: [Int; river_limit], passed: [[Int; river_limit]; river_limit] }

fn Tally.new(before: Valleys, after: Valleys, drainage: Drainage) -> Tally {
  claim every from: RiverId {
    result.had[from] == valley_area(before, drainage, from) and every to: RiverId {
      result.passed[from][to] == area_passed(before, after, drainage, from, to)
    }
  }

  var had = [0; river_limit], passed = [[0; river_limit]; river_limit]
  for cell in 0..cell_count {
    invariant every from: RiverId {
      had[from]
        == range_list(0, cell).count(done => not drainage.is_sea(done) and before[done] == from)
    }

    invariant every from: RiverId {
      every to: RiverId {
        passed[from][to] == range_list(0, cell)
          .count(done => not drainage.is_sea(done) and before[done] == from and after[done] == to)
      }
    }

    from = before[cell] else continue
    if drainage.is_sea(cell) { continue }
    had[from] += 1
    if after[cell] is some(to) { passed[from][to] += 1 }
  }

  Tally { had, passed }
}

// Whether most of one valley has this name now, and too little has kept its own to be a river.
fn Tally.renames(self, from: RiverId, to: RiverId) -> Bool {
  @passed[from][to] * 2 > @had[from] and @passed[from][from] < naming_area
}

// Gives each river's valley to its partner.
fn swap_valleys(valleys: Valleys, partners: Partners) -> Valleys {
  claim are_swapped(valleys, result, partners)

  valleys.map(owner => if owner is some(id) { partners[id] } else { none })
}

spec fn are_swapped(valleys: Valleys, swapped: Valleys, partners: Partners) -> Bool {
  every cell in 0..cell_count {
    if valleys[cell] is some(id) { swapped[cell] == partners[id] } else { swapped[cell] is none }
  }
}
