// Whose land each cell is, for the log. Land that reaches the sea is simply in a river's valley.
// But a hollow seldom has a name, so its land is remembered, and a dammed river that spills into
// its neighbor still counts as robbed.
import ./drainage { Drainage }
import ./grid { Cell, cell_count }
import ./packing { Packed }
import ./rivers { RiverId, Rivers }
import ./thefts { Theft }
import ./valleys { Valleys }

// The two differ only in a hollow.
// - `owners` has the river that a cell belongs to. That stays until the cell reaches the sea or is
//   stolen, whatever becomes of the river's name.
// - `names` has the name that a cell last went by. That stays only until the name is given up, or
//   the hollow gets another.
pub type Ownership { pub readonly owners: Valleys, pub readonly names: Valleys }

pub fn Ownership.new(valleys: Valleys) -> Ownership {
  Ownership { owners: valleys, names: valleys }
}

// The river that a change could steal a cell from. Land that reaches the sea is stolen from its
// owner. Land that's left in a hollow is only stolen from the name that it went by.
pub fn Ownership.victim_at(self, cell: Cell, after: Drainage) -> RiverId? {
  if after.is_in_hollow(cell) { @names[cell] } else { @owners[cell] }
}

// Whether none of the land above an elbow still went by the victim's name.
pub fn Ownership.has_lost_name(self, victim: RiverId, elbow: Cell, after: Drainage) -> Bool {
  after.valley_above(elbow).all(cell => @names[cell] != victim)
}

// Takes in one change of the ground, and the thefts that it has brought.
pub fn Ownership.follow(edit self, thefts: [Theft], rivers: Rivers, after: Drainage) {
  claim @has_followed(old self, thefts, rivers, after)

  for cell, valley in rivers.valleys {
    // Land at the sea, or that was nobody's, goes to whichever river has it now.
    if not after.is_in_hollow(cell) or @owners[cell] is none {
      (@owners[cell], @names[cell]) = (valley, valley)
      continue
    }

    if @names[cell] is some(name) {
      // A nameless hollow leaves a cell its name, for as long as that river lasts.
      if valley == name or (valley is none and not rivers.gone.has(name)) { continue }

      // The cell's name is changing, but its owner only does if a theft has taken it.
      owner = @owners[cell]
      is_stolen = thefts.any(
        theft => owner == theft.victim
          and valley == theft.thief
          and after.path_from(cell).has(theft.elbow)
      )
      if is_stolen { @owners[cell] = valley }
    }

    @names[cell] = valley
  }
}

// A cell goes by its valley's name, or by its old one in a nameless hollow. And no land changes
// hands unseen in a hollow.
pub spec fn Ownership.has_followed(
  self,
  past: Ownership,
  thefts: [Theft],
  rivers: Rivers,
  after: Drainage,
) -> Bool {
  (every cell, valley in rivers.valleys {
    @names[cell] == valley
      or (valley is none and after.is_in_hollow(cell) and @names[cell] == past.names[cell])
  }) and every cell in 0..cell_count { @keeps_track(past, cell, thefts, rivers, after) }
}

// Land that reaches the sea is its own river's. In a hollow it stays with the river that had it,
// whatever becomes of that one's name, unless one of these thefts has taken it.
spec fn Ownership.keeps_track(
  self,
  past: Ownership,
  cell: Cell,
  thefts: [Theft],
  rivers: Rivers,
  after: Drainage,
) -> Bool {
  if not after.is_in_hollow(cell) { return @owners[cell] == rivers.valleys[cell] }
  had = past.owners[cell] else return @owners[cell] == rivers.valleys[cell]
  @owners[cell] == had or any theft in thefts {
    theft.victim == had and @owners[cell] == theft.thief and after.drains_through(cell, theft.elbow)
  }
}

pub type PackedOwnership {
  owners: Packed,
  names: Packed,
  pub readonly original: ProofOnly<Ownership>,
}
  claim @owners.valleys() == @original.owners and @names.valleys() == @original.names

pub fn Ownership.pack(self) -> PackedOwnership {
  claim identical(result.original, self)

  owners = Packed.of_valleys(@owners)
  names = Packed.of_valleys(@names, like: owners)
  PackedOwnership { owners, names, original: proof_only(self) }
}

pub fn PackedOwnership.unpack(self) -> Ownership {
  claim identical(result, @original)

  Ownership { owners: @owners.valleys(), names: @names.valleys() }
}
