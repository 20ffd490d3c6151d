import codec
import random
import shading { vec2 }
import ../land/brush { Stroke }
import ./naming { names_after }
import ./player { drawn_change }

// The file of an island that's left alone until this year, and saved then.
pub fn left_alone(island: Island, year: Int, names: Names = Names()) -> List<u8> {
  Script { island, length: year / 500, acts: Map(), shown: year / 500, names }.to_file()
}

// The same, but for one tilt.
pub fn tilted(island: Island, year: Int, in_year: Int = 0) -> List<u8> {
  var acts = Map<Size, Change>()
  acts[in_year / 500] = :tilt(:north)
  Script { island, length: year / 500 + 1, acts, shown: year / 500 + 1 }.to_file()
}

pub fn opened(file: [u8]) -> Player {
  var rehearsal = Rehearsal(Script.from_file(file) else panic("it's refused"))
  while not rehearsal.is_done() { rehearsal.go_on(10) }
  var player = rehearsal.finish()
  player.catch_up(1_000_000)
  player
}

pub fn busy_file(length: Int) -> List<u8> {
  var dice = random.new(3), acts = Map<Size, Change>()
  for moment in 0..length { acts[moment] = drawn_change(edit dice) }
  Script { island: 999_999, length, acts, shown: length }.to_file()
}

fn busy_lesson(length: Int) -> Player {
  var dice = random.new(3), player = Player(999_999)
  for _ in 0..length { player.record(drawn_change(edit dice)) }
  player
}

test "a file opens at the moment when it was saved, with all of its future" {
  set_time_limit(5m)
  var player = busy_lesson(60)
  end = copy player.land
  player.use_names(names_after([("Rowan", "Afon Dŵr"), ("Madder", "Rowan")]))
  player.go_to(37)
  player.catch_up(1000)
  var again = opened(Script(player).to_file())
  expect again.shown == 37 and again.land == player.land
  expect again.lesson.changes == player.lesson.changes and again.lesson.lines == player.lesson.lines
  expect [0, 1, 2].map(river => again.lesson.names.of(river)) == ["Rowan", "Afon Dŵr", "Copper"]
  again.go_to(60)
  again.catch_up(1000)
  expect again.land == end
}

test "a file is refused if it's cut short anywhere, or has any bit changed or a byte added" {
  set_time_limit(5m)
  script = Script(busy_lesson(20))
  file = script.to_file()
  expect not script.acts.is_empty() and Script.from_file(file) == script and file.size < 400
  expect Script.from_file(file + [0]) is none
  for at in 0..file.size {
    expect Script.from_file(file[..at]) is none
    for bit in 0..8 {
      var damaged = copy file
      damaged[at] ^= u8(1 << bit)
      expect Script.from_file(damaged) is none
    }
  }
}

// A script that need obey no rules, as someone might write by hand.
data Forgery {
  island: Int = 13,
  length: Int = 3,
  acts: Map<Int, ForgedAct> = Map(),
  shown: Int = 1,
  names: ForgedNames = ForgedNames { own: Map() },
}

data ForgedNames { own: Map<Int, Text> }

type ForgedAct = stroke(Stroke, is_first: Bool)
Forgery is Bytes

fn Forgery.to_file(self) -> List<u8> {
  body = bytes.encode(self)
  var file = concat([signature])
  file.put_le32(crc.crc32(0, body))
  file + body
}

fn with_stroke(take stroke: Stroke, moment: Int = 0) -> Forgery {
  Forgery { acts: Map.of([stroke], it => (moment, ForgedAct.stroke(it, true))) }
}

test "a file with the right checksum is still refused if the page couldn't have written it" {
  hill = Stroke { tool: :raise, path: [vec2(100, 96)], seconds: 0.1 }
  expect Script.from_file(with_stroke(hill).to_file()) is not none
  forgery = each(
    Forgery { island: 1_000_000 },
    Forgery { island: -1 },
    Forgery { length: -1 },
    Forgery { shown: 4 },
    with_stroke(hill, moment: 3),
    with_stroke(Stroke { ..hill, seconds: -1 }),
    with_stroke(Stroke { ..hill, seconds: 1e30 }),
    with_stroke(Stroke { ..hill, path: [vec2(F32.from_bits(0x7fc00000), 0)] }),
    with_stroke(Stroke { ..hill, path: List.filled(101, vec2(1, 1)) }),
  )
  expect Script.from_file(forgery.to_file()) is none
}

fn with_names(own: [(Int, Str)]) -> Forgery {
  Forgery { names: ForgedNames { own: Map.of(own, ((river, name)) => (river, Text(name))) } }
}

// The opening island in year 600,000, with a name that needn't be one that Rename would take.
pub fn saved_with_name(river: Int, name: Str) -> List<u8> {
  Forgery { ..with_names([(river, name)]), length: 1200, shown: 1200 }.to_file()
}

test "a file is refused if it has a name that Rename has always refused" {
  expect Script.from_file(with_names([(0, "Wye"), (1, "Madder")]).to_file())?.names.of(1)
    == "Madder"
  forgery = each(
    with_names([(48, "Wye")]),
    with_names([(0, "")]),
    with_names([(0, "Little Blackwater")]),
    with_names([(0, "a\nb")]),
    with_names([(0, "Rowan")]),
    with_names([(0, "Wye"), (1, "WYE")]),
  )
  expect Script.from_file(forgery.to_file()) is none
}

test "the wildest strokes that a file may hold lose nothing" {
  set_time_limit(5m)
  paths = [List<shading.Vec2>(), [vec2(0, 0), vec2(256, 192)], [vec2(-1e9, 1e9), vec2(1e9, -1e9)]]
  stroke = Stroke { tool: each(brush.Tool.all), path: each(paths), seconds: 1 }
  ground = opened(Forgery { ..with_stroke(stroke), shown: 3 }.to_file()).land.ground
  expect ground.rock.sum() + ground.soil.sum() + ground.silt.sum()
    == ground.starting + ground.raised
}

// A file has no land in it, so a change to the land's rules would change every saved lesson. If
// this fails, keep the old rules for old files, or else change the signature so they're refused.
test "a file from the first version, with each tool and a tilt, still gives the same ground" {
  file = codec.from_base64(
    "Uml2ZXJzIFN0ZWFsaW5nIFJpdmVycywgbGVzc29uIDEKNJf7lISEZj+Jjq3FtWwAwhO0g7JfXKuxycDas+HN"
      + "zMw9ogKLrfiy4QAAyELhAACMQuEAAAJD4QAA3EIBAsITtIOyX1yrscnAh8ThzczMPaICi634suEAAMpC4QAA"
      + "jELhAAACQ+EAANxCAQTCE7SDsl9cq7HJwJYp4c3MzD2iAout+LLhAADMQuEAAIxC4QAAAkPhAADcQgEGwhO0"
      + "g7JfXKuxycDJReHNzMw9ogKLrfiy4QAAzkLhAACMQuEAAAJD4QAA3EIBCMITtIOyX1yrscnAcRDhzczMPaIC"
      + "i634suEAANBC4QAAjELhAAACQ+EAANxCAQrBPALA60kQGCoQ"
  ) else panic("not base64")
  expect Script.from_file(file)?.names == Names()
  ground = opened(file).land.ground
  expect (ground.rock.sum(), ground.soil.sum(), ground.silt.sum())
    == (334_575_407_227, 7_355_501, 77_022_135)
}
