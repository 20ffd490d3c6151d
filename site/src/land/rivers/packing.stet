// The rivers as a checkpoint keeps them.
part of rivers

pub type PackedRivers {
  flowing: List<River>,
  merged: List<River>,
  gone: List<RiverId>,
  valleys: Packed,
  traded: Packed?,
  former_colors: PerRiver<RiverId>,
  pub readonly original: ProofOnly<Rivers>,
}
  claim @flowing == @original.flowing and @merged == @original.merged and @gone == @original.gone
  claim @valleys.valleys() == @original.valleys and @traded?.valleys() == @original.traded
  claim @former_colors == @original.former_colors

pub fn Rivers.pack(self) -> PackedRivers {
  claim identical(result.original, self)

  PackedRivers {
    flowing: @flowing,
    merged: @merged,
    gone: @gone,
    valleys: Packed.of_valleys(@valleys),
    traded: @traded.map(traded => Packed.of_valleys(traded)),
    former_colors: @former_colors,
    original: proof_only(self),
  }
}

pub fn PackedRivers.unpack(self) -> Rivers {
  claim identical(result, @original)

  Rivers {
    flowing: @flowing,
    merged: @merged,
    gone: @gone,
    valleys: @valleys.valleys(),
    traded: @traded?.valleys(),
    former_colors: @former_colors,
  }
}
