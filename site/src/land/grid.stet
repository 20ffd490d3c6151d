// The map's cells, which are numbered in rows from the northwest corner.
import shading { Vec2, vec2 }

pub const columns = 256
pub const rows = 192
pub const cell_count = columns * rows
pub const map_size = vec2(F32(columns), F32(rows))

// A cell is 250 meters on a side.
pub const cells_per_km = 4

// For claims, so that they don't take a limit from the code that they judge.
pub const three_square_km = 3 * cells_per_km * cells_per_km

pub type Cell = Int where 0 <= it < cell_count

// A list with one item for each cell.
pub type PerCell<T> = List<T> where it.size == cell_count

// What to add to a cell that isn't on the edge to reach each of its eight neighbors.
pub const steps: [Int; 8] = [
  1,
  -1,
  columns,
  -columns,
  columns + 1,
  columns - 1,
  1 - columns,
  -1 - columns,
]

pub fn cell_at(column: Int, row: Int) -> Cell {
  require 0 <= column < columns and 0 <= row < rows

  row * columns + column
}

// How many cells lie between this one and the nearest edge of the map.
pub fn margin(cell: Cell) -> Int {
  (column, row) = (cell % columns, cell / columns)
  min(min(column, columns - 1 - column), min(row, rows - 1 - row))
}

pub fn are_neighbors(a: Cell, b: Cell) -> Bool {
  a != b and (a % columns - b % columns).abs() <= 1 and (a / columns - b / columns).abs() <= 1
}

pub fn distance_squared(a: Cell, b: Cell) -> Int {
  (east, south) = (a % columns - b % columns, a / columns - b / columns)
  east * east + south * south
}

pub proof fn steps_reach_every_neighbor(cell: Cell, other: Cell) {
  claim if margin(cell) > 0 { are_neighbors(cell, other) == steps.has(other - cell) }
}

// The slope of a drop over one step. A diagonal step is longer, so the same drop is gentler.
pub fn slope(drop: Int, step: Int) -> Int {
  if step.abs() == 1 or step.abs() == columns { drop * 10 } else { drop * 7 }
}

// Places on the map are measured in cells, with y running south.
pub fn center(cell: Cell) -> Vec2 { vec2(F32(cell % columns) + 0.5, F32(cell / columns) + 0.5) }

pub fn cell_under(at: Vec2) -> Cell? {
  if not (0 <= at.x < F32(columns) and 0 <= at.y < F32(rows)) { return none }
  cell_at(at.x.floor().to_int_clamped(0, columns - 1), at.y.floor().to_int_clamped(0, rows - 1))
}

// The cells of the map whose centers are within a circle.
pub fn cells_within(at: Vec2, radius: F32) -> List<Cell> {
  (low, high) = (at - radius, at + radius + 1)
  var found = List<Cell>()
  for row in low.y.to_int_clamped(0, rows)..high.y.to_int_clamped(0, rows) {
    for column in low.x.to_int_clamped(0, columns)..high.x.to_int_clamped(0, columns) {
      cell = cell_at(column, row)
      if (center(cell) - at).length() <= radius { found.push(cell) }
    }
  }

  found
}
