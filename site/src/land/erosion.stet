// What running water does in one tick. It lifts ground where it could carry more than it has, which
// is where it's steep, and drops silt where it has too much, which is on the flats.
import ./drainage { Drainage }
import ./grid { Cell, PerCell, cell_count, slope }
import ./ground { Ground, meter, sea_level }
import ./lakes { Lakes }

// Each 16 points of hardness make rock twice as slow to wear away.
pub type Hardness = Int where 0 <= it <= 100

const loose_soil: Hardness = 0

// How fast rock of each hardness wears, in thousandths of the rate for loose soil.
const softness: List<Size> =
  List.filled_by(101, hardness => (1000.0 * 0.5.pow(F64(hardness) / 16.0)).to_int_clamped(0, 1000))

// Water on a gentler slope than this can carry silt along, but can't lift any.
const least_cutting_slope = 6 * meter

// A trickle needs a steep slope to break the turf, so old land keeps its rolling hills.
const turf_strength = 500 * meter

// A cliff that's steeper than this crumbles, however little water runs over it.
const crumbling_slope = 900 * meter

// Past this flow, a river spreads wider and cuts no faster. That's what lets a short, steep stream
// undercut a great slow one.
const full_flow = 144

const fastest_settling = 2 * meter

// The water that crosses one cell. `flow` counts the cells' worth of rain in it, and `drop` is how
// far it falls to the next cell.
data Stream { flow: Int, drop: Size, slope: Int, silt: Size }

// How much more silt it could carry, which is negative if it's overloaded.
fn Stream.room(self) -> Int { @flow * @slope / 64 - @silt }

// How much it lifts from ground of this hardness.
fn Stream.cut(self, hardness: Hardness) -> Size {
  // A stream never digs itself a pit, and can't wear down a flat.
  claim result <= @drop / 2
  claim if @slope <= least_cutting_slope { result == 0 }

  // It lifts no more than it can carry, and with any room at all it cuts even the hardest cliff.
  claim result <= max(@room(), 0)
  claim if @slope >= 1000 * meter and @drop >= 2 and @room() > 0 { result > 0 }

  if @slope <= least_cutting_slope { return 0 }
  depth = F64(@flow.clamp(0, full_flow) * 36).sqrt().to_int_clamped()
  power = max(depth * (@slope - least_cutting_slope) - turf_strength, 0) / 10_000
    + max(@slope - crumbling_slope, 0) / 250
  min(power * softness[hardness] / 1000, @room()).clamp(0, @drop / 2)
}

// Under the same stream, harder rock never wears faster. With 16 more points it wears at most half
// as fast, unless the softer rock was already giving all that the stream could take.
pub proof fn hard_rock_wears_more_slowly(stream: Stream, soft: Hardness, hard: Hardness) {
  claim if soft <= hard { stream.cut(hard) <= stream.cut(soft) }
  claim if soft + 16 == hard and stream.cut(soft) < min(stream.room(), stream.drop / 2) {
    stream.cut(hard) * 2 <= stream.cut(soft)
  }

  prove if soft <= hard { softness[hard] <= softness[soft] }
  prove if soft + 16 == hard { softness[hard] * 2 <= softness[soft] }
}

// How much it drops, where the ground can rise by `headroom` before it dams the cell upstream. A
// large river drops a small share, since a slight rise in its bed lets it carry much more.
fn Stream.deposit(self, headroom: Size) -> Size {
  claim result <= headroom / 2
  claim if @flow >= 0 and @room() >= 0 { result == 0 }

  (-@room() / (4 + @flow / 3)).clamp(0, headroom / 2)
}

// Works up each valley from its mouth, so that silt moves one cell in each tick.
pub fn erode(
  edit ground: Ground,
  drainage: Drainage,
  lakes: Lakes,
  flows: PerCell<Int>,
  hardness: PerCell<Hardness>,
) {
  proved require every cell in 0..cell_count { drainage.heights[cell] == ground.height(cell) }
  claim ground.raised == old ground.raised and ground.starting == old ground.starting
  claim every cell in 0..cell_count {
    if drainage.is_sea(cell) {
      is_untouched(old ground, ground, cell)
    } else {
      is_eroded(old ground, ground, drainage, lakes, cell, flows[cell], hardness[cell])
    }
  }

  // Rain neither digs a pit nor silts up a dam: outside a hollow, each stream still runs downhill.
  claim every cell, next in drainage.next {
    if next != cell and not drainage.is_in_hollow(next) {
      ground.height(next) < ground.height(cell)
    }
  }

  ceilings = ceilings_of(drainage)
  for at, cell in drainage.order {
    invariant every other in 0..cell_count {
      if drainage.is_sea(other) or not drainage.order[..at].has(other) {
        is_untouched(old ground, ground, other)
      }
    }

    invariant every other in drainage.order[at..] { ground.silt[other] == (old ground).silt[other] }
    invariant every other in drainage.order[..at] {
      drainage.is_sea(other)
        or is_eroded(old ground, ground, drainage, lakes, other, flows[other], hardness[other])
    }

    invariant every other, next in drainage.next {
      if next != other and not drainage.is_in_hollow(next) {
        ground.height(next) < ground.height(other)
      }
    }

    if drainage.is_sea(cell) { continue }
    prove every other in drainage.order[..at] { other != cell and drainage.next[other] != cell }
    prove every other in drainage.order[at + 1..] { other != cell and other != drainage.next[cell] }
    erode_cell(edit ground, drainage, lakes, cell, flows[cell], hardness[cell], ceilings[cell])
  }
}

// The `ceiling` is how high the cell can rise.
inline fn erode_cell(
  edit ground: Ground,
  drainage: Drainage,
  lakes: Lakes,
  cell: Cell,
  flow: Int,
  hardness: Hardness,
  ceiling: Int,
) {
  proved require ceiling <= ground.height(cell) + 2 * fastest_settling
  claim ground.raised == old ground.raised and ground.starting == old ground.starting
  claim is_eroded(old ground, ground, drainage, lakes, cell, flow, hardness)
  claim every other in 0..cell_count {
    other == cell
      or (is_untouched(old ground, ground, other)
        and (other == drainage.next[cell] or ground.silt[other] == (old ground).silt[other]))
  }

  claim ground.height(cell)
    >= min(old ground.height(cell), old ground.height(drainage.next[cell]) + 1)
  claim drainage.is_in_hollow(cell)
    or ground.height(cell) <= max(old ground.height(cell), ceiling - 1)

  (next, height) = (drainage.next[cell], ground.height(cell))
  drop = max(height - max(ground.height(next), sea_level), 0)
  stream = Stream { flow, drop, slope: slope(drop, next - cell), silt: ground.silt[cell] }
  if lakes.of(drainage, cell) is some(lake) and height < lake.plain_height(cell) {
    ground.settle(cell, min(lake.plain_height(cell) - height, fastest_settling))
  } else if stream.room() > 0 {
    ground.lift(cell, max(min(stream.cut(loose_soil), ground.soil[cell]), stream.cut(hardness)))
  } else {
    ground.settle(cell, stream.deposit(max(ceiling - height, 0)))
  }

  ground.carry(cell, next, ground.silt[cell])
}

spec fn is_untouched(before: Ground, after: Ground, cell: Cell) -> Bool {
  after.rock[cell] == before.rock[cell] and after.soil[cell] == before.soil[cell]
}

// What a tick's rain does to one cell of land. Its stream falls to the next cell as that is now.
spec fn is_eroded(
  before: Ground,
  after: Ground,
  drainage: Drainage,
  lakes: Lakes,
  cell: Cell,
  flow: Int,
  hardness: Hardness,
) -> Bool {
  (next, height) = (drainage.next[cell], before.height(cell))
  fall = if next == cell { 0 } else { height - max(after.height(next), sea_level) }
  drop = Size.of(max(fall, 0)) else return false
  stream = Stream { flow, drop, slope: slope(drop, next - cell), silt: before.silt[cell] }
  rise = after.height(cell) - height
  rock_lost = before.rock[cell] - after.rock[cell]

  // A lake only fills with silt.
  if lakes.of(drainage, cell) is some(lake) and height < lake.plain_height(cell) {
    return rock_lost == 0 and 0 <= rise <= fastest_settling
  }

  // A stream with room to spare lifts the soil, and then the rock by this cell's own hardness.
  if stream.room() > 0 {
    return -stream.cut(loose_soil) <= rise <= -stream.cut(hardness)
      and rock_lost == max(stream.cut(hardness) - before.soil[cell], 0)
  }

  rock_lost == 0 and 0 <= rise <= fastest_settling and (rise == 0 or stream.room() < 0)
}

// The water that spills from a lake saws at the crest of its rim, so no dam lasts for ever.
pub fn cut_rims(
  edit ground: Ground,
  lakes: Lakes,
  flows: PerCell<Int>,
  hardness: PerCell<Hardness>,
) {
  claim ground.raised == old ground.raised and ground.starting == old ground.starting
  claim every cell in 0..cell_count {
    is_untouched(old ground, ground, cell)
      or (ground.height(cell) < old ground.height(cell)
        and any _, lake in lakes.by_bottom { cell == lake.brink or cell == lake.spillway })
  }

  for bottom, lake in lakes.by_bottom {
    crest = if ground.height(lake.brink) > ground.height(lake.spillway) {
      lake.brink
    } else {
      lake.spillway
    }

    power = min(flows[bottom], 1000) * softness[hardness[crest]] / 100
    ground.lift(crest, max(min(power, ground.height(crest) - ground.height(bottom)), 0))
  }
}

// How high each cell can rise in one tick, without damming any cell that drains into it.
fn ceilings_of(drainage: Drainage) -> PerCell<Int> {
  claim every cell, next in drainage.next {
    result[cell] <= drainage.heights[cell] + 2 * fastest_settling
      and (next == cell or result[next] <= drainage.heights[cell])
  }

  var ceilings = drainage.heights.map(height => height + 2 * fastest_settling)
  for cell, next in drainage.next {
    if next != cell { ceilings[next] = min(ceilings[next], drainage.heights[cell]) }
  }

  ceilings
}
