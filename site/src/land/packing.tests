type Runs = List<(Size, u8)> where it.size <= 20

test "any numbers come back as they were" (runs: Runs, rest: Size) {
  var numbers = runs.flat_map(((number, count)) => List.filled(Int(count), number))
  numbers.grow_by(cell_count - numbers.size, rest)
  expect Packed(numbers).unpack() == numbers
  expect Packed(numbers, like: Packed(numbers.reversed())).unpack() == numbers
}

test "a level map takes a few bytes, and a gentle slope one for each cell" {
  expect Packed(List.filled(cell_count, 9_000_000)).bytes.size < 10
  expect Packed(List.filled_by(cell_count, cell => cell + 1)).bytes.size == cell_count
}

test "numbers that are just like some others take a few bytes more" {
  numbers: PerCell<Size> = List.filled_by(cell_count, cell => cell * cell)
  expect Packed(numbers, like: Packed(numbers)).bytes.size < 10
}
