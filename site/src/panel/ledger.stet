// The totals that the page shows, in tenths of a cubic kilometer.
import ../land/grid { cells_per_km }
import ../land/ground { Ground, meter }

const tenth = 100 * meter * cells_per_km * cells_per_km

pub data Ledger { rock: Int, soil: Int, silt: Int, starting: Int, raised: Int }

// Figures that were rounded one by one might not add up, so this rounds their running totals.
pub fn Ledger.new(ground: Ground) -> Ledger {
  claim result.rock + result.soil + result.silt == result.starting + result.raised
  claim is_near(result.rock, ground.rock.sum()) and is_near(result.soil, ground.soil.sum())
  claim is_near(result.silt, ground.silt.sum())
  claim is_near(result.starting, ground.starting) and is_near(result.raised, ground.raised)

  silt = ground.silt.sum()
  loose = silt + ground.soil.sum()
  all = loose + ground.rock.sum()
  Ledger {
    rock: tenths(all) - tenths(loose),
    soil: tenths(loose) - tenths(silt),
    silt: tenths(silt),
    starting: tenths(ground.starting),
    raised: tenths(ground.starting + ground.raised) - tenths(ground.starting),
  }
}

fn tenths(amount: Int) -> Int { amount.floor_div(tenth) }

spec fn is_near(figure: Int, amount: Int) -> Bool { -tenth < figure * tenth - amount < tenth }
