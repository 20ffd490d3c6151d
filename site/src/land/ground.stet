// What the land is made of. Other modules can change a Ground only through these methods, so no
// rule of erosion, however it's written, can create or lose a grain.
import ./grid { Cell, PerCell, cell_count }
import ./packing { Packed }

// Amounts are thicknesses in millimeters over one cell, and heights count from the deepest seabed.
pub const meter = 1000
pub const sea_level = 9000 * meter

// Soil lies on the rock. Silt is in the water above them, and adds nothing to the height.
pub type Ground {
  pub readonly rock: PerCell<Size>,
  pub readonly soil: PerCell<Size>,
  pub readonly silt: PerCell<Size>,
  pub readonly starting: Int,
  pub readonly raised: Size,
}
  claim @rock.sum() + @soil.sum() + @silt.sum() == @starting + @raised

pub fn Ground.new(take rock: PerCell<Size>) -> Ground {
  claim result.starting == rock.sum() and result.raised == 0

  starting = rock.sum()
  Ground {
    rock,
    soil: List.filled(cell_count, 0),
    silt: List.filled(cell_count, 0),
    starting,
    raised: 0,
  }
}

pub fn Ground.height(self, cell: Cell) -> Int { @rock[cell] + @soil[cell] }

pub fn Ground.heights(self) -> PerCell<Int> { List.filled_by(cell_count, cell => @height(cell)) }

// This is the only way to add to the total.
pub fn Ground.raise(edit self, cell: Cell, amount: Size) {
  claim @rock[cell] == old @rock[cell] + amount
  claim @raised == old @raised + amount and @starting == old @starting

  @rock[cell] += amount
  @raised += amount
}

// Lifts ground into the water, as far as there is any. The soil goes first, and then the rock.
pub fn Ground.lift(edit self, cell: Cell, amount: Size) {
  claim @height(cell) == max(old @height(cell) - amount, 0)
  claim @rock[cell] == old @rock[cell] or @soil[cell] == 0
  claim @raised == old @raised and @starting == old @starting

  soil = min(amount, @soil[cell])
  rock = min(amount - soil, @rock[cell])
  @soil[cell] -= soil
  @rock[cell] -= rock
  @silt[cell] += soil + rock
}

// Drops silt on the cell as soil, as far as there is any.
pub fn Ground.settle(edit self, cell: Cell, amount: Size) {
  claim @soil[cell] == old @soil[cell] + min(amount, old @silt[cell])
  claim @raised == old @raised and @starting == old @starting

  settled = min(amount, @silt[cell])
  @silt[cell] -= settled
  @soil[cell] += settled
}

// Moves silt to another cell's water, as far as there is any.
pub fn Ground.carry(edit self, from: Cell, to: Cell, amount: Size) {
  claim from == to or @silt[to] == old @silt[to] + min(amount, old @silt[from])
  claim @raised == old @raised and @starting == old @starting

  carried = min(amount, @silt[from])
  @silt[from] -= carried
  @silt[to] += carried
}

pub type PackedGround {
  rock: Packed,
  soil: Packed,
  silt: Packed,
  starting: Int,
  raised: Size,
  pub readonly original: ProofOnly<Ground>,
}
  claim @rock.unpack() == @original.rock and @soil.unpack() == @original.soil
  claim @silt.unpack() == @original.silt
  claim @starting == @original.starting and @raised == @original.raised

pub fn Ground.pack(self, like: PackedGround?) -> PackedGround {
  claim identical(result.original, self)

  (rock, soil, silt) = (Packed(@rock, like: like?.rock), Packed(@soil), Packed(@silt))
  PackedGround {
    rock,
    soil,
    silt,
    starting: @starting,
    raised: @raised,
    original: proof_only(self),
  }
}

pub fn PackedGround.unpack(self) -> Ground {
  claim identical(result, @original)

  (rock, soil, silt) = (@rock.unpack(), @soil.unpack(), @silt.unpack())
  Ground { rock, soil, silt, starting: @starting, raised: @raised }
}
