import shading { random }
import ./islands { at, island }

test "water takes the steepest way, which needn't lead to the lowest neighbor" {
  expect Drainage(island(["999", "954", "994"]).heights()).next[at(1, 1)] == at(2, 1)
  expect Drainage(island(["999", "951", "990"]).heights()).next[at(1, 1)] == at(2, 1)
  expect Drainage(island(["999", "954", "993"]).heights()).next[at(1, 1)] == at(2, 2)
}

test "a valley gathers its rain, and takes it to the sea" {
  drainage = Drainage(island(["99999", "94321", "99999"]).heights())
  expect drainage.path_from(at(2, 1)) == [at(2, 1), at(3, 1), at(4, 1), at(5, 1)]
  expect drainage.areas[at(5, 1)] == 4
  expect drainage.valley_above(at(3, 1)).sorted() == [at(1, 1), at(2, 1), at(3, 1)]
  expect not drainage.is_in_hollow(at(1, 1))
}

test "a dammed valley is a closed hollow" {
  drainage = Drainage(island(["99999", "94325", "99999"]).heights())
  expect drainage.end[at(1, 1)] == at(3, 1)
  expect drainage.is_in_hollow(at(1, 1))
}

test "on rough ground with many ties, the basins share out all of the land" {
  seed = each(0..3) * cell_count
  heights =
    List.filled_by(cell_count, cell => sea_level + (random(seed + cell) * 9).to_int_clamped())
  drainage = Drainage(heights)
  ends = drainage.order.filter(cell => drainage.next[cell] == cell)
  expect drainage.order.sorted() == List.filled_by(cell_count, cell => cell)
  expect ends.sum(end => drainage.areas[end])
    == drainage.order.count(cell => not drainage.is_sea(cell))
}
