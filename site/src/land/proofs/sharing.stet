// Why sharing out the names is fair. The largest basins are named first, so none of those that have
// just been named is ever the smallest river when a later one asks.
part of rivers

proof fn names_differ(rivers: [River]) {
  require every id: RiverId { bearers(rivers, id) <= 1 }
  claim rivers.all_distinct(river => river.id)
}

proof fn one_name_fewer(rivers: [River], id: RiverId) {
  claim rivers.filter(river => river.id != id).size == rivers.size - bearers(rivers, id)
}

proof fn rivers_are_sound(rivers: Rivers, drainage: Drainage) {
  require rivers.fit(drainage)
  claim every a in rivers.named() {
    every b in rivers.named() { a.id != b.id or a == b }
  }

  claim rivers.named().size <= river_limit
  claim if rivers.named().size == river_limit {
    every id in 0..river_limit {
      any river in rivers.named() { river.id == id }
    }
  }

  claim every river in rivers.named() {
    rivers.has_mouth(river.end)
      and river.own_area <= river.area
      and if is_alone(river, rivers.named()) { river.own_area == river.area }
  }

  pigeonhole_in_range(rivers.named(), river => river.id, 0, river_limit)
  prove every river in rivers.named() {
    river.own_area <= river.area
      and if is_alone(river, rivers.named()) { river.own_area == river.area }
  } by {
    valley_is_within_basin(rivers.valleys, drainage, rivers.named(), river)
  }
}

// Each river is either one from the start, or else has one of the outlets that are done to itself.
spec fn has_no_strangers(start: Rivers, now: Rivers, done: [Cell]) -> Bool {
  every river in now.named() {
    if start.has_mouth(river.end) {
      start.has(river) and not now.gone.has(river.id)
    } else {
      done.has(river.end) and is_alone(river, now.named())
    }
  }
}

spec fn has_served(now: Rivers, drainage: Drainage, done: [Cell]) -> Bool {
  every end in done { now.has_mouth(end) or now.refuses(drainage.areas[end]) }
}

spec fn began_with_smallest(start: Rivers, now: Rivers) -> Bool {
  (every id in start.gone { now.gone.has(id) })
    and (took_from_smallest(start, now)
      or (now.gone == start.gone and every river in start.named() { now.named().has(river) }))
}

spec fn accounts_for_all(start: Rivers, now: Rivers) -> Bool {
  every river in start.named() {
    if now.gone.has(river.id) { gave_way(river, start, now) } else { now.has(river) }
  }
}

spec fn has_shared_so_far(start: Rivers, now: Rivers, drainage: Drainage, done: [Cell]) -> Bool {
  opaque

  has_no_strangers(start, now, done)
    and has_served(now, drainage, done)
    and began_with_smallest(start, now)
    and accounts_for_all(start, now)
}

proof fn naming_goes_on_fairly(
  start: Rivers,
  before: Rivers,
  after: Rivers,
  drainage: Drainage,
  outlets: [Cell],
  k: Int,
) {
  require 0 <= k < outlets.size
  require start.fit(drainage) and before.fit(drainage) and after.fit(drainage)
  require every end in outlets[..k + 1] {
    not start.has_mouth(end) and drainage.areas[end] >= drainage.areas[outlets[k]]
  }

  require not before.has_mouth(outlets[k]) and has_named(before, after, drainage, outlets[k])
  require has_shared_so_far(start, before, drainage, outlets[..k])
  claim has_shared_so_far(start, after, drainage, outlets[..k + 1])

  (done, end) = (outlets[..k], outlets[k])
  if before.refuses(drainage.areas[end]) { return }
  rivers_are_sound(before, drainage)
  if before.named().size < river_limit {
    giving_a_free_name(start, before, after, drainage, done, end)
  } else if after.flowing.last() is some(taker)
      and before.named().first_where(river => river.id == taker.id) is some(loser) {
    prove start.has_mouth(loser.end)
    taking_a_name(start, before, after, drainage, done, loser, taker)
  }
}

proof fn giving_a_free_name(
  start: Rivers,
  before: Rivers,
  after: Rivers,
  drainage: Drainage,
  done: [Cell],
  end: Cell,
) {
  require before.named().size < river_limit and has_named(before, after, drainage, end)
  require not start.has_mouth(end) and not before.has_mouth(end)
  require has_shared_so_far(start, before, drainage, done)
  claim has_shared_so_far(start, after, drainage, done + [end])
}

proof fn taking_a_name(
  start: Rivers,
  before: Rivers,
  after: Rivers,
  drainage: Drainage,
  done: [Cell],
  loser: River,
  taker: River,
) {
  require start.fit(drainage) and before.fit(drainage) and after.fit(drainage)
  require before.named().has(loser) and after.named().has(taker) and loser.id == taker.id
  require start.has_mouth(loser.end)
    and not start.has_mouth(taker.end)
    and not before.has_mouth(taker.end)
  require before.is_smallest(loser) and taker.area * 2 > loser.own_area * 3
  require after.gone == before.gone + [taker.id] and after.named().size == river_limit
  require every river in before.named() { river.id == taker.id or after.has(river) }
  require every river in after.named() {
    river == taker or (river.id != taker.id and before.has(river))
  }

  require every end in done {
    not start.has_mouth(end) and drainage.areas[end] >= taker.area
  }

  require has_shared_so_far(start, before, drainage, done)
  claim has_shared_so_far(start, after, drainage, done + [taker.end])

  rivers_are_sound(start, drainage)
  rivers_are_sound(before, drainage)
  rivers_are_sound(after, drainage)
  prove has_no_strangers(start, before, done)
    and has_served(before, drainage, done)
    and began_with_smallest(start, before)
    and accounts_for_all(start, before)
  prove start.has(loser) and not before.gone.has(loser.id)
  prove every river in before.named() { start.has_mouth(river.end) or river.id != taker.id }
  prove has_no_strangers(start, after, done + [taker.end])
  prove every end in done { before.has_mouth(end) }
  prove has_served(after, drainage, done + [taker.end])
  prove took_from_smallest(start, after) by { cases took_from_smallest(start, before) }
  prove began_with_smallest(start, after)  // That's the third part of `has_shared_so_far`.
  prove every river in start.named() {
    if before.gone.has(river.id) { gave_way(river, start, after) }
  }

  prove every river in start.named() {
    if river.id == loser.id { gave_way(river, start, after) }
  } by {
    prove river.end == loser.end
    if is_alone(river, start.named()) {
      prove is_alone(loser, before.named())
      prove loser.own_area == river.area
      prove every other in start.named() { after.gone.has(other.id) or other.area >= river.area }
    }
  }
}

proof fn all_is_shared_at_last(
  start: Rivers,
  unsorted: Rivers,
  after: Rivers,
  drainage: Drainage,
  outlets: [Cell],
) {
  require has_shared_so_far(start, unsorted, drainage, outlets)
  require every end in 0..cell_count {
    outlets.has(end) == (earns_name(drainage, end) and not start.has_mouth(end))
  }

  require is_permutation(after.flowing, unsorted.flowing)
    and after.merged == unsorted.merged
    and after.gone == unsorted.gone
  claim has_shared_out_names(start, after, drainage) and after.name_large_basins(drainage)

  prove every end in 0..cell_count { after.has_mouth(end) == unsorted.has_mouth(end) }
}
