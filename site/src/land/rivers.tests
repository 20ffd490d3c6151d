import ./islands { Gorge, at, breach, in_gorge, mesa, two_valleys }
import ./plateau { Plateau }

fn river_of(rivers: Rivers, drainage: Drainage, cell: Cell) -> RiverId? {
  rivers.ending_at(drainage.end[cell])
}

expect Set.of(names.map(name => Text(name))).size == river_limit

test "stolen headwaters take the thief's name, and the beheaded river keeps its own" {
  var ground = two_valleys()
  before = Drainage(ground.heights())
  var rivers = Rivers(before)
  (north, south) = (river_of(rivers, before, at(5, 6)), river_of(rivers, before, at(5, 18)))
  expect north is not none and south is not none and north != south

  breach(edit ground, 20)
  after = Drainage(ground.heights())
  rivers.follow(after)
  expect river_of(rivers, after, at(5, 6)) == south
  expect river_of(rivers, after, at(30, 6)) == north
}

test "a river keeps its name when a delta moves its mouth" {
  var ground = two_valleys()
  var rivers = Rivers(Drainage(ground.heights()))
  river = rivers.flowing[0]
  ground.raise(river.end, meter)
  rivers.follow(Drainage(ground.heights()))
  expect rivers.flowing[0].id == river.id and rivers.flowing[0].end != river.end
}

test "a river that joins another at its mouth gets its name back when they part" {
  var ground = two_valleys()
  apart = Drainage(ground.heights())
  var rivers = Rivers(apart)
  original = rivers.flowing
  for row in -1..25 {
    ground.raise(at(40, row), (30 - row) * meter)
    ground.raise(at(41, row), 100 * meter)
  }

  rivers.follow(Drainage(ground.heights()))
  expect rivers.flowing.size == 1
  rivers.follow(apart)
  expect rivers.flowing == original
}

test "when the names run out, the large rivers still get one each" {
  var rivers = Rivers {}
  for seed in 1..6 {
    drainage = Drainage(Plateau(seed).rock().map(height => Int(height)))
    rivers.follow(drainage)
    expect Set.of(rivers.flowing.map(river => river.id)).size == rivers.flowing.size
    expect Set.of(rivers.flowing.map(river => river.end)).size == rivers.flowing.size
    expect rivers.unnamed_outlets(drainage).all(end => drainage.areas[end] < 200)
  }
}

// Reshapes a mesa, and returns the color that each gorge shows.
fn reshape(edit rivers: Rivers, gorges: [Gorge]) -> List<RiverId?> {
  drainage = Drainage(mesa(gorges))
  rivers.follow(drainage)
  List.filled_by(gorges.size, k => river_of(rivers, drainage, in_gorge(k, 3)))
}

test "a gully of 4 km² takes no name from rivers of 6 km², or from one of 20 km² that shares a mouth" {
  var gorges = List.filled(river_limit, Gorge { length: 32 }) + [Gorge { length: 5 }]
  (gorges[0].length, gorges[1].length) = (107, 150)
  var rivers = Rivers {}
  original = reshape(edit rivers, gorges)
  expect original.count(color => color is not none) == river_limit

  gorges[0].joins_next = true
  gorges[river_limit].length = 22
  expect reshape(edit rivers, gorges) == [original[1]] + original[1..]
  gorges[0].joins_next = false
  expect reshape(edit rivers, gorges) == original
}
