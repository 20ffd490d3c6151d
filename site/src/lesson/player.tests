import random
import shading { vec2 }
import ../land/captures { Capture }
import ./change { Drawn }
import ../land/brush { Side, Stroke, Tool }

pub fn drawn_change(edit dice: random.Rng) -> Change {
  path = List.filled_by(2, _ => vec2(F32(40 + dice.below(176)), F32(30 + dice.below(132))))
  stroke: Drawn = Stroke { tool: Tool.all[dice.below(5)], path, seconds: 0.1 }
  match dice.below(20) {
    0 => :tilt(Side.all[dice.below(4)])
    1..=4 => :stroke(Frozen.of(stroke), is_first: dice.below(2) == 0)
    else => :tick
  }
}

test "going to any moment, or playing to it, gives the land as it was, and changes no lesson" {
  set_time_limit(10m)
  var dice = random.new(7), player = Player(13), plain = Landscape.from_seed(13)
  var seen = Map<Int, Landscape>(), captures = List<Capture>()
  seen[0] = plain
  for moment in 1..=360 {
    change = drawn_change(edit dice)
    player.record(change)
    change.apply(edit plain)
    captures += plain.captures.latest.filter(line => line.number > captures.size).reversed()
    if [1, 25, 26, 159, 170, 333, 360].has(moment) { seen[moment] = plain }
  }

  (changes, lines) = (copy player.lesson.changes, copy player.lesson.lines)
  expect lines.size > 30 and lines.map(line => line.capture) == captures
  for moment in [333, 170, 0, 360, 26, 25, 1, 159] {
    player.go_to(moment)
    player.arrive()
    expect seen.get(moment) == player.land
  }

  while player.shown < 170 { player.step() }
  expect seen.get(170) == player.land
  expect player.lesson.changes == changes and player.lesson.lines == lines

  // What's recorded in the past is built on that moment, and not on a checkpoint of the old future.
  player.go_to(26)
  for _ in 0..190 { player.record(:tick) }
  end = copy player.land
  player.go_to(215)
  player.play(1, 0)
  expect player.land == end and player.lesson.lines.size == end.captures.count()
}

test "a year ends after all its acts, and playing repeats them and then carries on" {
  var player = Player(13)
  for change in [Change.tilt(:north), :tick, :tilt(:east), :tilt(:south), :tick] {
    player.record(change)
  }

  expect [0, 1, 2, 3].map(ticks => player.lesson.end_of_year(ticks)) == [1, 4, 5, 5]
  player.go_to(0)
  player.play(1, 2)
  expect player.shown == 3
  player.play(0, 2)
  expect player.shown == 4
  player.play(3, 2)
  expect player.land.ticks == 4 and player.lesson.changes.size == 7
}
