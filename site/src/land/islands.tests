// Small islands for tests to work on, and helpers for any island.
import ./drainage { Drainage }
import ./grid { Cell, PerCell, cell_at, cell_count, columns }
import ./ground { Ground, meter, sea_level }
import ./landscape { Landscape, years_per_tick }
import ./rivers { RiverId, Rivers, names }

pub fn river_named(name: Str) -> RiverId { names.find(name) else panic("no such name") }

// The river whose color each cell shows.
pub fn cell_colors(rivers: Rivers, drainage: Drainage) -> PerCell<RiverId?> {
  drainage.end.map(end => rivers.ending_at(end))
}

pub fn run_until(edit land: Landscape, year: Int) {
  while land.ticks * years_per_tick < year { land.tick() }
}

// The cell at a column and a row of an island's sketch.
pub fn at(column: Int, row: Int) -> Cell { cell_at(100 + column, 100 + row) }

// Each digit of the sketch is a height in tens of meters. The rest of the map is sea.
pub fn island(sketch: [Str]) -> Ground {
  var rock: List<Size> = List.filled(cell_count, sea_level)
  for row, line in sketch {
    for column, digit in line.bytes { rock[at(column, row)] += Int(digit - '0') * 10 * meter }
  }

  Ground.new(rock)
}

// Two valleys that run east to the sea, along rows 6 and 18, with a ridge between them. The
// northern one is 100 meters higher.
pub fn two_valleys() -> Ground {
  var rock: List<Size> = List.filled(cell_count, sea_level)
  for row in 0..24 {
    for column in 0..40 {
      meters = (if row < 12 { 300 } else { 200 }) - column + (row % 12 - 6).abs() * 10
      rock[at(column, row)] += meters * meter
    }
  }

  Ground.new(rock)
}

// Cuts through the ridge of `two_valleys`, so that the northern river turns into the southern.
pub fn breach(edit ground: Ground, column: Int) {
  for row in 7..18 {
    floor = sea_level + (200 - column + (18 - row) * 5) * meter
    ground.lift(at(column, row), ground.height(at(column, row)) - floor)
  }
}

// A valley of `mesa`. It drains about three cells for each cell of its length. If it `joins_next`,
// it turns into its southern neighbor on the flats, and they share a mouth. It also turns into
// that neighbor at each of its `cuts`, and bends round one cell at each of its `bends`. Those are
// distances from the sea. If it `skirts` its last cell above the flats, that cell alone drains to
// the neighbor.
pub data Gorge {
  length: Int,
  joins_next: Bool = false,
  skirts: Bool = false,
  cuts: List<Int> = [],
  bends: List<Int> = [],
}

const coast = 200
const mesa_top = sea_level + 900 * meter

// The cell of a gorge's stream that's this far from the sea.
pub fn in_gorge(gorge: Int, inland: Int) -> Cell { cell_at(coast - inland, 3 * gorge + 2) }

// The heights of a level mesa, which these gorges drain to the east, side by side.
pub fn mesa(gorges: [Gorge]) -> PerCell<Int> {
  var heights: PerCell<Int> =
    List.filled_by(cell_count, cell => if cell % columns < coast { mesa_top } else { sea_level })

  for k, gorge in gorges {
    flats = sea_level + 30 * meter - k * 300
    heights[in_gorge(k, 2)] = flats
    if gorge.joins_next {
      for step in 1..=2 {
        heights[in_gorge(k, 2) + step * columns] = flats - step * 100
      }
    } else {
      heights[in_gorge(k, 1)] = sea_level + meter
    }

    for inland in 3..=gorge.length {
      heights[in_gorge(k, inland)] = sea_level + (38 + inland) * meter - k * 3
    }

    for bend in gorge.bends { heights.swap(in_gorge(k, bend), in_gorge(k, bend) - columns) }
    if gorge.skirts {
      for inland in 3..=4 {
        heights.swap(in_gorge(k, inland), in_gorge(k, inland) - columns)
      }

      heights[in_gorge(k, 3) + columns] = flats - 100
      heights[in_gorge(k, 2) + 2 * columns] = flats - 200
    }

    for cut in gorge.cuts {
      elbow = in_gorge(k, cut)
      heights[elbow + 1] = mesa_top
      for step in 1..=2 { heights[elbow + step * columns] = heights[elbow] - step }
    }
  }

  heights
}
