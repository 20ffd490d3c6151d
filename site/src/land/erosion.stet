// What running water does in one tick. It lifts ground where it could carry more than it has, which
// is where it's steep, and drops silt where it has too much, which is on the flats.
import ./drainage { Drainage }
import ./grid { Cell, PerCell, cell_count, slope }
import ./ground { Ground, meter, sea_level }
import ./lakes { Lakes }

// Each 16 points of hardness make rock twice as slow to wear away.
pub type Hardness = Int where 0 <= it <= 100

const loose_soil: Hardness = 0

// How fast rock of each hardness wears, in thousandths of the rate for loose soil.
const softness: List<Size> =
  List.filled_by(101, hardness => (1000.0 * 0.5.pow(F64(hardness) / 16.0)).to_int_clamped(0, 1000))

// Water on a gentler slope than this can carry silt along, but can't lift any.
const least_cutting_slope = 6 * meter

// A trickle needs a steep slope to break the turf, so old land keeps its rolling hills.
const turf_strength = 500 * meter

// A cliff that's steeper than this crumbles, however little water runs over it.
const crumbling_slope = 900 * meter

// Past this flow, a river spreads wider and cuts no faster. That's what lets a short, steep stream
// undercut a great slow one.
const full_flow = 144

const fastest_settling = 2 * meter

// The water that crosses one cell. `flow` counts the cells' worth of rain in it, and `drop` is how
// far it falls to the next cell.
data Stream { flow: Int, drop: Size, slope: Int, silt: Size }

// How much more silt it could carry, which is negative if it's overloaded.
fn Stream.room(self) -> Int { @flow * @slope / 64 - @silt }

// How much it lifts from ground of this hardness.
fn Stream.cut(self, hardness: Hardness) -> Size {
  // A stream never digs itself a pit, and can't wear down a flat.
  claim result <= @drop / 2
  claim if @slope <= least_cutting_slope { result == 0 }

  if @slope <= least_cutting_slope { return 0 }
  depth = F64(@flow.clamp(0, full_flow) * 36).sqrt().to_int_clamped()
  power = max(depth * (@slope - least_cutting_slope) - turf_strength, 0) / 10_000
    + max(@slope - crumbling_slope, 0) / 250
  min(power * softness[hardness] / 1000, @room()).clamp(0, @drop / 2)
}

// How much it drops, where the ground can rise by `headroom` before it dams the cell upstream. A
// large river drops a small share, since a slight rise in its bed lets it carry much more.
fn Stream.deposit(self, headroom: Size) -> Size {
  claim result <= headroom / 2
  claim if @flow >= 0 and @room() >= 0 { result == 0 }

  (-@room() / (4 + @flow / 3)).clamp(0, headroom / 2)
}

// Works up each valley from its mouth, so that silt moves one cell in each tick.
pub fn erode(
  edit ground: Ground,
  drainage: Drainage,
  lakes: Lakes,
  flows: PerCell<Int>,
  hardness: PerCell<Hardness>,
) {
  claim ground.raised == old ground.raised and ground.starting == old ground.starting

  ceilings = ceilings_of(drainage)
  for cell in drainage.order {
    if drainage.is_sea(cell) { continue }
    (next, height) = (drainage.next[cell], ground.height(cell))
    drop = max(height - max(ground.height(next), sea_level), 0)
    stream = Stream {
      flow: flows[cell],
      drop,
      slope: slope(drop, next - cell),
      silt: ground.silt[cell],
    }

    if lakes.of(drainage, cell) is some(lake) and height < lake.plain_height(cell) {
      ground.settle(cell, min(lake.plain_height(cell) - height, fastest_settling))
    } else if stream.room() > 0 {
      ground.lift(
        cell,
        max(min(stream.cut(loose_soil), ground.soil[cell]), stream.cut(hardness[cell])),
      )
    } else {
      ground.settle(cell, stream.deposit(max(ceilings[cell] - height, 0)))
    }

    ground.carry(cell, next, ground.silt[cell])
  }
}

// The water that spills from a lake saws at the crest of its rim, so no dam lasts for ever.
pub fn cut_rims(
  edit ground: Ground,
  lakes: Lakes,
  flows: PerCell<Int>,
  hardness: PerCell<Hardness>,
) {
  claim ground.raised == old ground.raised and ground.starting == old ground.starting

  for bottom, lake in lakes.by_bottom {
    crest = if ground.height(lake.brink) > ground.height(lake.spillway) {
      lake.brink
    } else {
      lake.spillway
    }

    power = min(flows[bottom], 1000) * softness[hardness[crest]] / 100
    ground.lift(crest, max(min(power, ground.height(crest) - ground.height(bottom)), 0))
  }
}

// How high each cell can rise in one tick, without damming any cell that drains into it.
fn ceilings_of(drainage: Drainage) -> PerCell<Int> {
  var ceilings = drainage.heights.map(height => height + 2 * fastest_settling)
  for cell, next in drainage.next {
    if next != cell { ceilings[next] = min(ceilings[next], drainage.heights[cell]) }
  }

  ceilings
}
