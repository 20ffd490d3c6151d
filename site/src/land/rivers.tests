import ./grid { columns }
import ./islands { Gorge, at, breach, in_gorge, mesa, two_valleys }
import ./landscape { Landscape }
import ./plateau { Plateau }

fn river_of(rivers: Rivers, drainage: Drainage, cell: Cell) -> RiverId? {
  rivers.ending_at(drainage.end[cell])
}

expect Set.of(names.map(name => Text(name))).size == river_limit

test "stolen headwaters take the thief's name, and the beheaded river keeps its own" {
  var ground = two_valleys()
  before = Drainage(ground.heights())
  var rivers = Rivers(before)
  (north, south) = (river_of(rivers, before, at(5, 6)), river_of(rivers, before, at(5, 18)))
  expect north is not none and south is not none and north != south

  breach(edit ground, 20)
  after = Drainage(ground.heights())
  rivers.follow(after)
  expect river_of(rivers, after, at(5, 6)) == south
  expect river_of(rivers, after, at(30, 6)) == north
}

test "a river keeps its name when a delta moves its mouth" {
  var ground = two_valleys()
  var rivers = Rivers(Drainage(ground.heights()))
  river = rivers.flowing[0]
  ground.raise(river.end, meter)
  rivers.follow(Drainage(ground.heights()))
  expect rivers.flowing[0].id == river.id and rivers.flowing[0].end != river.end
}

test "a river that joins another at its mouth gets its name back when they part" {
  var ground = two_valleys()
  apart = Drainage(ground.heights())
  var rivers = Rivers(apart)
  original = rivers.flowing
  for row in -1..25 {
    ground.raise(at(40, row), (30 - row) * meter)
    ground.raise(at(41, row), 100 * meter)
  }

  rivers.follow(Drainage(ground.heights()))
  expect rivers.flowing.size == 1
  rivers.follow(apart)
  expect rivers.flowing == original
}

test "when the names run out, the large rivers still get one each" {
  var rivers = Rivers {}
  for seed in 1..6 {
    drainage = Drainage(Plateau(seed).rock().map(height => Int(height)))
    rivers.follow(drainage)
    expect Set.of(rivers.flowing.map(river => river.id)).size == rivers.flowing.size
    expect Set.of(rivers.flowing.map(river => river.end)).size == rivers.flowing.size
    expect rivers.unnamed_outlets(drainage).all(end => drainage.areas[end] < 200)
  }
}

// Reshapes a mesa, and returns the color that each gorge shows.
fn reshape(edit rivers: Rivers, gorges: [Gorge]) -> List<RiverId?> {
  drainage = Drainage(mesa(gorges))
  rivers.follow(drainage)
  List.filled_by(gorges.size, k => river_of(rivers, drainage, in_gorge(k, 3)))
}

test "a gully of 4 km² takes no name from rivers of 6 km², or from one of 20 km² that shares a mouth" {
  var gorges = List.filled(river_limit, Gorge { length: 32 }) + [Gorge { length: 5 }]
  (gorges[0].length, gorges[1].length) = (107, 150)
  var rivers = Rivers {}
  original = reshape(edit rivers, gorges)
  expect original.count(color => color is not none) == river_limit

  gorges[0].joins_next = true
  gorges[river_limit].length = 22
  expect reshape(edit rivers, gorges) == [original[1]] + original[1..]
  gorges[0].joins_next = false
  expect reshape(edit rivers, gorges) == original
}

test "a river that shares a mouth counts by its own valley as it is now, whoever's color it shows" {
  (shrinking, other) = each((0, 1), (1, 0))
  var gorges = List.filled(river_limit, Gorge { length: 32 }) + [Gorge { length: 5 }]
  (gorges[0].length, gorges[1].length) = (107, 150)
  var rivers = Rivers {}
  original = reshape(edit rivers, gorges)
  gorges[0].joins_next = true
  _ = reshape(edit rivers, gorges)

  // The gully is larger than what's left, but it has to be half as large again.
  (gorges[shrinking].length, gorges[river_limit].length) = (16, 22)
  expect reshape(edit rivers, gorges) == [original[1]] + original[1..]
  gorges[river_limit].length = 30
  expect reshape(edit rivers, gorges)
    == [original[other], original[other]] + original[2..river_limit] + [original[shrinking]]
}

test "a river that leaves one shared mouth for a smaller river's shows its own color there" {
  var gorges = [Gorge { length: 150 }, Gorge { length: 100 }, Gorge { length: 20 }]
  var rivers = Rivers {}
  original = reshape(edit rivers, gorges)
  gorges[0].joins_next = true
  _ = reshape(edit rivers, gorges)
  (gorges[0].joins_next, gorges[1].joins_next) = (false, true)
  expect reshape(edit rivers, gorges) == [original[0], original[1], original[1]]
}

test "a nameless gully that joins a smaller river for a while doesn't leave with its name" {
  var gorges = [Gorge { length: 5 }] + List.filled(river_limit, Gorge { length: 32 })
  var rivers = Rivers {}
  original = reshape(edit rivers, gorges)
  gorges[1].joins_next = each(false, true)
  _ = reshape(edit rivers, gorges)
  gorges[0] = Gorge { length: 40, joins_next: true }
  _ = reshape(edit rivers, gorges)
  (gorges[0].joins_next, gorges[1].joins_next) = (false, false)
  expect reshape(edit rivers, gorges) == original
}

test "a river that shares a mouth keeps its name when it reaches the flats over the other's land" {
  apart = [Gorge { length: 60 }, Gorge { length: 100 }]
  joined = [Gorge { length: 60, joins_next: true }, Gorge { length: 100 }]
  var rivers = Rivers {}
  original = reshape(edit rivers, apart)
  _ = reshape(edit rivers, joined)

  var heights = mesa(joined)
  heights.swap(in_gorge(0, 4), in_gorge(0, 4) + columns)
  heights[in_gorge(0, 3) + 2 * columns] = top_of_flats + 700
  rivers.follow(Drainage(heights))
  expect rivers.valleys[in_gorge(0, 30)] == original[0]
  expect reshape(edit rivers, apart) == original
}

test "a river that dwindles below 1.5 km² loses its name" {
  var rivers = Rivers {}
  original = reshape(edit rivers, [Gorge { length: 20 }])
  expect original != [none] and reshape(edit rivers, [Gorge { length: 8 }]) == original
  expect reshape(edit rivers, [Gorge { length: 7 }]) == [none]
}

test "a river that's dammed just above the flats keeps its name if 1.5 km² still reaches its mouth" {
  gorges = [Gorge { length: 12, joins_next: true }, Gorge { length: 100 }]
  var rivers = Rivers {}
  original = reshape(edit rivers, gorges)

  var heights = mesa(gorges)
  heights[in_gorge(1, 4)] += 100 * meter
  heights[in_gorge(1, 3)] -= 20 * meter
  dammed = Drainage(heights)
  rivers.follow(dammed)
  expect original[0] is not none and river_of(rivers, dammed, in_gorge(0, 3)) == original[0]
}

// A river forks on the flats. Its longer gorge gets a pit at its foot, and a dam `inland` of that.
fn dammed_fork(branch: Int, inland: Int) -> (Rivers, Drainage) {
  var heights = mesa([Gorge { length: branch, joins_next: true }, Gorge { length: 100 }])
  rivers = Rivers(Drainage(heights))
  heights[in_gorge(1, 3)] -= 20 * meter
  heights[in_gorge(1, inland)] += 100 * meter
  (rivers, Drainage(heights))
}

test "a dammed river's name goes to the hollow only if that holds more than is left at its mouth" {
  var (rivers, dammed) = dammed_fork(20, each(15..30))
  River { id, end, .. } = rivers.flowing[0]
  pit = in_gorge(1, 3)
  rivers.follow(dammed)
  expect rivers.ending_at(if dammed.areas[pit] > dammed.areas[end] { pit } else { end }) == id
}

test "a dam that leaves less than 1.5 km² at the mouth doesn't keep the name there" {
  // The hollow gets 24 cells, and these branches leave 22 and 25.
  (branch, stays) = each((6, false), (7, true))
  var (rivers, dammed) = dammed_fork(branch, 10)
  River { id, end, .. } = rivers.flowing[0]
  rivers.follow(dammed)
  expect rivers.ending_at(if stays { end } else { in_gorge(1, 3) }) == id
}

test "a dammed river's name goes with its stream to a new mouth only if most of the valley does" {
  (inland, goes) = each((10, false), (30, false), (90, true))
  var gorges = [Gorge { length: 100, joins_next: true }, Gorge { length: 20 }]
  var rivers = Rivers {}
  name = reshape(edit rivers, gorges)[0]

  gorges[0].joins_next = false
  var heights = mesa(gorges)
  heights[in_gorge(0, inland)] += 100 * meter
  dammed = Drainage(heights)
  rivers.follow(dammed)
  expect name is not none
    and river_of(rivers, dammed, in_gorge(if goes { 0 } else { 1 }, 3)) == name
}

test "a dammed river that stays at its mouth is measured by the basin there, when names run out" {
  // The mouth has 34 cells, and gullies of these lengths have 49 and 52.
  (gully, is_taken) = each((16, false), (17, true))
  var gorges = [Gorge { length: 10, joins_next: true }, Gorge { length: 100 }]
    + List.filled(river_limit - 1, Gorge { length: 32 })
    + [Gorge { length: 5 }]
  var rivers = Rivers {}
  name = reshape(edit rivers, gorges)[0]

  gorges[river_limit + 1].length = gully
  var heights = mesa(gorges)
  heights[in_gorge(1, 3)] -= 20 * meter
  heights[in_gorge(1, 10)] += 100 * meter
  dammed = Drainage(heights)
  rivers.follow(dammed)
  bearer = in_gorge(if is_taken { river_limit + 1 } else { 0 }, 3)
  expect name is not none and river_of(rivers, dammed, bearer) == name
}

// No two sets of these have nearly the same sum.
const unlike_lengths = [18, 40, 85, 175]

type Joins = List<[Bool; 3]> where it.size <= 8

test "however rivers join and part, a mouth shows the color of the largest that met there" (
  ranks: [u8; 4],
  joins: Joins,
) {
  set_time_limit(5m)
  places = [0, 1, 2, 3]
  var gorges = places.sorted_by(k => ranks[k]).map(k => Gorge { length: unlike_lengths[k] })
  var rivers = Rivers {}
  names = reshape(edit rivers, gorges)
  var shown = copy names
  for pattern in joins {
    for k, joins_next in pattern { gorges[k].joins_next = joins_next }
    before = replace(edit shown, reshape(edit rivers, gorges))
    for color in shown {
      // Those that arrive in one color count as one, and keep it if its river is among them.
      here = places.filter(k => shown[k] == color)
      parties = here.map(k => here.filter(other => before[other] == before[k]))
      party = parties.max_by(members => members.sum(k => gorges[k].length)) else panic("no river")
      leader = party.max_by(k => (names[k] == before[k], gorges[k].length)) else panic("no river")
      expect color == names[leader]
    }
  }
}

// The last four named gorges and three gullies change, so that changes often meet.
type Changing = Int where river_limit - 4 <= it < river_limit + 3
type Dozens = Int where 1 <= it <= 20
type Change = resize(Changing, Dozens) | join_or_part(Changing)
type Changes = List<Change> where it.size <= 24

// What can be seen of a gorge. It's a `branch` if it drains less than a third of its basin.
data Sighting { name: RiverId?, end: Cell, is_branch: Bool }

fn sightings(rivers: Rivers, drainage: Drainage, count: Int) -> List<Sighting> {
  hearts = Map.of(
    rivers.all(),
    river => ((drainage.heart_of_valley(river.anchor) / columns - 1) / 3, river.id),
  )
  List.filled_by(count, k => {
    end = drainage.end[in_gorge(k, 3)]
    Sighting {
      name: hearts.get(k),
      end,
      is_branch: drainage.areas[in_gorge(k, 3)] * 3 < drainage.areas[end],
    }
  })
}

test "however valleys grow, shrink, join and part, a name only goes from the smallest to a larger" (
  changes: Changes,
) {
  set_time_limit(5m)
  var gorges = List.filled(river_limit, Gorge { length: 32 }) + List.filled(4, Gorge { length: 4 })
  var drainage = Drainage(mesa(gorges)), rivers = Rivers(drainage)
  for change in changes {
    match change {
      :resize(k, dozens) => gorges[k].length = dozens * 4
      :join_or_part(k) => gorges[k].joins_next = not gorges[k].joins_next
    }

    before = sightings(rivers, drainage, gorges.size)
    drainage = Drainage(mesa(gorges))
    rivers.follow(drainage)
    after = sightings(rivers, drainage, gorges.size)
    places = List.filled_by(gorges.size, k => k)
    named = places.filter(k => after[k].name is not none)
    expect named.size == rivers.all().size

    // A nameless gorge is part of the river that it has joined.
    lengths = places.map(k => {
      places
        .filter(part => part == k or (after[part].end == after[k].end and after[part].name is none))
        .sum(part => gorges[part].length)
    })

    shortest = named.map(k => lengths[k]).min() else panic("no rivers")
    for k, now in after {
      // A basin shows the color of one of its own rivers, and only goes without if it's small.
      if rivers.ending_at(now.end) is some(shown) {
        expect after.any(other => other.end == now.end and other.name == shown)
      } else {
        expect now.name is none and drainage.areas[now.end] < max(48, shortest * 5)
      }

      was = before[k]
      if was.name is none or now.name == was.name or drainage.areas[now.end] < 24 { continue }
      taker = after.find_where(other => other.name == was.name) else panic("nobody needed the name")

      // A forked river is still the same river when another of its branches takes the lead.
      is_same_river =
        before[taker].name is none and (after[taker].end == now.end or before[taker].end == was.end)
      if is_same_river and (was.is_branch or now.is_branch) { continue }

      expect named.size == river_limit and drainage.areas[after[taker].end] > gorges[k].length * 3
      expect named.all(
        other => after[other].name != before[other].name or lengths[other] >= gorges[k].length
      )
    }
  }
}

test "in an island's first five minutes, no valley of 6 km² is renamed unless the log says why" {
  set_time_limit(15m)
  var land = Landscape.from_seed(each(8, 13))
  for _ in 0..3000 {
    before = copy land.rivers
    land.tick()
    var kept = [0; river_limit]
    for cell, owner in before.valleys {
      if owner is some(id) and land.rivers.valleys[cell] == id { kept[id] += 1 }
    }

    for river in before.all() {
      if river.own_area < 6 * 16 or kept[river.id] * 4 >= river.own_area { continue }
      recent = land.captures.latest.filter(line => (land.ticks - line.tick) * 500 < 75_000)
      expect recent.any(
        line => [line.thief, line.victim].has(river.id)
          and line.area * 2 > river.own_area - kept[river.id]
      )
    }
  }
}
