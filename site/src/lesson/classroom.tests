import random
import shading { vec2 }
import ../land/brush { Stroke, Tool }
import ../land/landscape { Landscape }
import ../land/rivers { names }
import ../panel/ledger { Ledger }
import ./naming { names_after }

fn Classroom.ledger(edit self) -> Ledger {
  @catch_up(1_000_000)
  Ledger(@player.land.ground)
}

fn Classroom.amounts(edit self) -> (Int, Int, Int) {
  ledger = @ledger()
  (ledger.rock, ledger.soil, ledger.silt)
}

test "two tilts give the same 45 lines and ledger when they're played again, after a line is chosen" {
  set_time_limit(10m)
  var room = Classroom(Player(13))
  for side in [Side.north, :east] {
    expect room.tilt() == side
    room.play(400, 1)
  }

  lines = copy room.player.lesson.lines
  expect lines.size == 45 and room.amounts() == (215_193, 3794, 492)
  expect (names[lines[20].capture.thief], names[lines[20].capture.victim]) == ("Tern", "Mallow")

  room.choose(21)
  expect room.ledger().raised == 5859 and room.player.land.ticks == 400 and not room.is_after()
  room.flip(true)
  expect room.ledger().raised == 11_089 and room.player.land.ticks == 400 and room.is_after()
  room.flip(false)
  room.go_to_year(400)
  expect room.ledger().raised == 11_089 and room.chosen is none

  room.go_to_year(0)
  for _ in 0..200 { room.play(4, 20) }
  expect room.player.lesson.lines == lines and room.amounts() == (215_193, 3794, 492)
}

fn dab(column: Int) -> Stroke {
  Stroke { tool: :raise, path: [vec2(F32(column), 96)], seconds: 0.1 }
}

test "Undo reaches 20 steps, and takes a tool's strokes as one" {
  set_time_limit(5m)
  var room = Classroom(Player(13))
  for k in 0..42 { room.touch(dab(100 + k), k % 2 == 0) }
  for step in 1..=20 { expect room.undo() and room.player.shown == 42 - step * 2 }
  expect not room.undo()
  for step in 1..=20 { expect room.redo() and room.player.shown == 2 + step * 2 }
  expect not room.redo()
}

test "a tool that's still held after going back starts an act, so its future can come back" {
  var room = Classroom(Player(13))
  room.touch(dab(100), true)
  room.play(3, 1)
  room.go_to_year(1)
  room.touch(dab(101), false)
  expect room.player.lesson.changes.size == 3
  expect room.undo() and room.player.lesson.changes.size == 4 and room.player.shown == 2
}

test "Undo goes to just before the act, though the class has played between an Undo and a Redo" {
  var room = Classroom(Player(13))
  _ = room.tilt()
  expect room.undo()
  room.play(2, 1)
  expect room.redo() and room.player.lesson.changes == [Change.tilt(:north)]
  expect room.undo() and room.player.lesson.changes.is_empty()
}

test "a rename is a step of its own, which keeps the future, unless it leaves the name as it was" {
  var room = Classroom(Player(13))
  rheidol = names_after([("Willow", "Rheidol")])
  room.touch(dab(100), true)
  expect room.rename(rheidol)
  room.touch(dab(101), false)
  expect room.undo() and room.player.lesson.names == rheidol and room.player.shown == 1
  expect not room.rename(rheidol) and room.can_redo()
  room.play(3, 1)
  room.go_to_year(1)
  expect room.rename(Names()) and not room.can_redo()
  expect room.player.lesson.changes.size == 4 and room.player.shown == 2
}

// A slow model of a lesson, which keeps the whole land of every moment.
data Plain {
  lands: List<Frozen<Landscape>>,
  changes: List<Change> = [],
  shown: Int = 0,
  willow: Text = "Willow",
}

fn Plain.new(island: Int) -> Plain { Plain { lands: [Frozen.of(Landscape.from_seed(island))] } }

fn Plain.add(edit self, change: Change) {
  var land = copy @lands[@shown].value
  change.apply(edit land)
  (@lands, @changes) = (@lands[..@shown + 1] + [Frozen.of(land)], @changes[..@shown] + [change])
  @shown += 1
}

test "whatever the teacher does, the lesson is that of a model that keeps every moment" {
  set_time_limit(10m)
  var dice = random.new(each(1, 2, 3)), room = Classroom(Player(13)), plain = Plain(13)
  var undos = List<Plain>(), redos = List<(Plain, Plain)>(), naming_dice = random.new(4)
  for _ in 0..60 {
    // Renames have their own dice, and come between the other steps.
    typed = ["Rheidol", "Teifi", "Willow"][naming_dice.below(3)]
    if naming_dice.below(3) == 0 {
      expect room.rename(names_after([("Willow", typed)])) == (typed != plain.willow)
      if typed != plain.willow {
        (undos, redos) = (undos[max(undos.size - 19, 0)..] + [plain], [])
        plain.willow = typed
      }
    }

    step = dice.below(12)
    if step < 4 {
      (undos, redos) = (undos[max(undos.size - 19, 0)..] + [plain], [])
    }

    match step {
      0 => {
        island = dice.below(1_000_000)
        room.switch_to(Player(island))
        plain = Plain(island)
      }
      1 => {
        plain.add(:tilt(Side.all[plain.changes[..plain.shown].count(it => it is :tilt(_)) % 4]))
        _ = room.tilt()
      }
      2 | 3 => for is_first in [true, false] {
        stroke: Drawn = Stroke { ..dab(40 + dice.below(170)), tool: Tool.all[dice.below(5)] }
        plain.add(:stroke(Frozen.of(stroke), is_first))
        room.touch(stroke, is_first)
      }
      4 | 5 => {
        expect room.undo() == not undos.is_empty()
        if undos.pop() is some(before) { redos.push((before, replace(edit plain, before))) }
      }
      6 => {
        expect room.redo() == not redos.is_empty()
        if redos.pop() is some((before, after)) { (undos, plain) = (undos + [before], after) }
      }
      7 | 8 => {
        ticks = dice.below(plain.changes.count(it => it is :tick) + 1)
        room.go_to_year(ticks)
        plain.shown = plain.lands.count(land => land.ticks <= ticks) - 1
      }
      else => {
        ticks = plain.lands[plain.shown].ticks + 6
        room.play(6, 1000)
        plain.shown = plain.lands.count(land => land.ticks <= ticks) - 1
        while plain.lands[plain.shown].ticks < ticks { plain.add(:tick) }
      }
    }

    // Half the time, the next step comes before the land has caught up.
    expect room.player.lesson.changes == plain.changes and room.player.shown == plain.shown
    expect room.player.lesson.names == names_after([("Willow", plain.willow)])
    room.catch_up(dice.below(2) * 1000)
    expect room.player.land == plain.lands[room.player.reached].value
    lines = room.player.lesson.lines
    expect lines.size == plain.lands.last()?.captures.count()
    expect lines.all(
      line => plain.lands[line.before + 1].captures.latest.has(line.capture)
        and not plain.lands[line.before].captures.latest.has(line.capture)
    )
  }
}
