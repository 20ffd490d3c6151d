import ./grid { columns }
import ./islands { Gorge, at, breach, in_gorge, mesa, two_valleys }
import ./plateau { Plateau }

fn river_of(rivers: Rivers, drainage: Drainage, cell: Cell) -> RiverId? {
  rivers.ending_at(drainage.end[cell])
}

expect Set.of(names.map(name => Text(name))).size == river_limit

test "stolen headwaters take the thief's name, and the beheaded river keeps its own" {
  var ground = two_valleys()
  before = Drainage(ground.heights())
  var rivers = Rivers(before)
  (north, south) = (river_of(rivers, before, at(5, 6)), river_of(rivers, before, at(5, 18)))
  expect north is not none and south is not none and north != south

  breach(edit ground, 20)
  after = Drainage(ground.heights())
  rivers.follow(after)
  expect river_of(rivers, after, at(5, 6)) == south
  expect river_of(rivers, after, at(30, 6)) == north
}

test "a river keeps its name when a delta moves its mouth" {
  var ground = two_valleys()
  var rivers = Rivers(Drainage(ground.heights()))
  river = rivers.flowing[0]
  ground.raise(river.end, meter)
  rivers.follow(Drainage(ground.heights()))
  expect rivers.flowing[0].id == river.id and rivers.flowing[0].end != river.end
}

test "a river that joins another at its mouth gets its name back when they part" {
  var ground = two_valleys()
  apart = Drainage(ground.heights())
  var rivers = Rivers(apart)
  original = rivers.flowing
  for row in -1..25 {
    ground.raise(at(40, row), (30 - row) * meter)
    ground.raise(at(41, row), 100 * meter)
  }

  rivers.follow(Drainage(ground.heights()))
  expect rivers.flowing.size == 1
  rivers.follow(apart)
  expect rivers.flowing == original
}

test "when the names run out, the large rivers still get one each" {
  var rivers = Rivers {}
  for seed in 1..6 {
    drainage = Drainage(Plateau(seed).rock().map(height => Int(height)))
    rivers.follow(drainage)
    expect Set.of(rivers.flowing.map(river => river.id)).size == rivers.flowing.size
    expect Set.of(rivers.flowing.map(river => river.end)).size == rivers.flowing.size
    expect rivers.unnamed_outlets(drainage).all(end => drainage.areas[end] < 200)
  }
}

// Reshapes a mesa, and returns the color that each gorge shows.
fn reshape(edit rivers: Rivers, gorges: [Gorge]) -> List<RiverId?> {
  drainage = Drainage(mesa(gorges))
  rivers.follow(drainage)
  List.filled_by(gorges.size, k => river_of(rivers, drainage, in_gorge(k, 3)))
}

test "a gully of 4 km² takes no name from rivers of 6 km², or from one of 20 km² that shares a mouth" {
  var gorges = List.filled(river_limit, Gorge { length: 32 }) + [Gorge { length: 5 }]
  (gorges[0].length, gorges[1].length) = (107, 150)
  var rivers = Rivers {}
  original = reshape(edit rivers, gorges)
  expect original.count(color => color is not none) == river_limit

  gorges[0].joins_next = true
  gorges[river_limit].length = 22
  expect reshape(edit rivers, gorges) == [original[1]] + original[1..]
  gorges[0].joins_next = false
  expect reshape(edit rivers, gorges) == original
}

// The last four named gorges and three gullies change, so that changes often meet.
type Changing = Int where river_limit - 4 <= it < river_limit + 3
type Dozens = Int where 1 <= it <= 20
type Change = resize(Changing, Dozens) | join_or_part(Changing)
type Changes = List<Change> where it.size <= 24

test "however valleys grow, shrink, join and part, a name only goes from the smallest to a larger" (
  changes: Changes,
) {
  set_time_limit(5m)
  var gorges = List.filled(river_limit, Gorge { length: 32 }) + List.filled(4, Gorge { length: 4 })
  var rivers = Rivers {}, held = reshape(edit rivers, gorges)
  for change in changes {
    match change {
      :resize(k, dozens) => gorges[k].length = dozens * 4
      :join_or_part(k) => gorges[k].joins_next = not gorges[k].joins_next
    }

    drainage = Drainage(mesa(gorges))
    rivers.follow(drainage)
    ends = List.filled_by(gorges.size, k => drainage.end[in_gorge(k, 3)])
    before = replace(edit held, List.filled(gorges.size, none))
    for river in rivers.all() { held[(river.anchor / columns - 1) / 3] = river.id }
    named = List.filled_by(gorges.size, k => k).filter(k => held[k] is not none)
    expect Set.of(named.map(k => held[k])).size == rivers.all().size

    shortest = named.map(k => gorges[k].length).min() else panic("no rivers")
    for k, end in ends {
      // A basin shows the color of one of its own rivers, and only goes without if it's small.
      if rivers.ending_at(end) is some(shown) {
        expect named.any(other => ends[other] == end and held[other] == shown)
      } else {
        expect held[k] is none and drainage.areas[end] < max(naming_area, shortest * 5)
      }

      if before[k] is none or held[k] == before[k] or drainage.areas[end] < 24 { continue }
      taker = held.find(before[k]) else panic("nobody needed the name")
      expect named.size == river_limit and drainage.areas[ends[taker]] > gorges[k].length * 3
      expect named.all(
        other => held[other] != before[other] or gorges[other].length >= gorges[k].length
      )
    }
  }
}
