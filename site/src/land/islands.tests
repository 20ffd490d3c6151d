// Small islands for tests to work on.
import ./grid { Cell, cell_at, cell_count }
import ./ground { Ground, meter, sea_level }

// The cell at a column and a row of an island's sketch.
pub fn at(column: Int, row: Int) -> Cell { cell_at(100 + column, 100 + row) }

// Each digit of the sketch is a height in tens of meters. The rest of the map is sea.
pub fn island(sketch: [Str]) -> Ground {
  var rock: List<Size> = List.filled(cell_count, sea_level)
  for row, line in sketch {
    for column, digit in line.bytes { rock[at(column, row)] += Int(digit - '0') * 10 * meter }
  }

  Ground.new(rock)
}
