// The tints as they're shown. Each cell keeps taking the tint of the one that it drains to, so
// after a capture the thief's color runs up the stolen river, and out along every branch.
import gpu
import graphics { Grid }
import shading { Rgb, Vec2, floor, smoothstep, vec2, white }
import ../land/grid { columns, rows }
import ../land/rivers { river_limit }
import ./snapshot { Snapshot, source_of, tint_of }
import ./tints { colors, sea_tint }

const cells_per_second: F32 = 60

// `glow` is 1 when a cell has just changed its tint, and then fades.
data Stain { tint: u32 = 0, glow: F32 = 0 }

pub type Dye {
  drains: gpu.Buffer<u32>,
  stains: Grid<Stain>,
  spare: Grid<Stain>,
  steps_due: F32 = 0,
}

pub fn Dye.new(snapshot: Snapshot) -> Dye {
  drains = gpu.Buffer.of(snapshot.drains)
  var stains = Grid.filled(columns, rows, Stain {})
  stains.cells.each((cell, edit stain) => { stain.tint = tint_of(drains.items()[cell]) })
  Dye { drains, stains, spare: stains }
}

pub fn Dye.follow(edit self, snapshot: Snapshot) { @drains = gpu.Buffer.of(snapshot.drains) }

pub fn Dye.spread(edit self, seconds: F32) {
  @steps_due += seconds * cells_per_second
  while @steps_due >= 1 {
    @steps_due -= 1
    @spare.cells.each((cell, edit stain) => {
      (drain, before) = (@drains.items()[cell], @stains.cells.items()[cell])

      // A cell waits for its true tint to reach the cell below, so it never shows a passing one.
      (tint, next) = (tint_of(drain), source_of(drain))
      has_arrived = next == cell or @stains.cells.items()[next].tint == tint
      stain = if has_arrived and tint != before.tint {
        Stain { tint, glow: 1 }
      } else {
        Stain { ..before, glow: before.glow * 0.93 }
      }
    })

    swap(edit @stains, edit @spare)
  }
}

// The nine nearest cells vote for their tints, which gives basins rounded borders. A dark line is
// drawn along the divide, where the vote is close.
pub fn Dye.color_at(self, at: Vec2, pixel: F32) -> Rgb {
  corner = at.map(floor) - 1
  (left, top) = (corner.x.to_int_clamped(-3, columns), corner.y.to_int_clamped(-3, rows))
  var tints = [u32(0); 9], votes = [F32(0); 9], glow: F32 = 0
  for k in 0..9 {
    stain = @stains.at(left + k % 3, top + k / 3)
    offset = corner + vec2(F32(k % 3), F32(k / 3)) + 0.5 - at
    tints[k] = stain.tint
    votes[k] = if stain.tint == sea_tint { 0 } else { weight(offset.x) * weight(offset.y) }
    glow += stain.glow * votes[k]
  }

  (winner, share) = count(tints, votes)
  divide = smoothstep(pixel * 1.1, 0, share - 0.5) * (if winner < river_limit { 0.4 } else { 0.08 })
  (colors[min(winner, sea_tint)] * (1 - divide)).mix(
    white,
    if winner < river_limit { glow * 0.4 } else { 0 },
  )
}

fn weight(distance: F32) -> F32 { smoothstep(1.5, 0, distance.abs()) }

// The tint that has the most votes, and its share of them.
inline fn count(tints: [u32; 9], votes: [F32; 9]) -> (u32, F32) {
  var winner = u32(sea_tint), most: F32 = 0, all: F32 = 0.0001
  for candidate in 0..9 {
    var total: F32 = 0
    for k in 0..9 {
      total += if tints[k] == tints[candidate] { votes[k] } else { 0 }
    }

    if total > most { (winner, most) = (tints[candidate], total) }
    all += votes[candidate]
  }

  (winner, most / all)
}
