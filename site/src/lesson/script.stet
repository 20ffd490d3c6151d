// A lesson as it's saved: its island, its acts and its names, and nothing of the land. Opening one
// makes those changes again, so no file can bring in ground that the rules couldn't have made.
import bytes { Bytes }
import crc
import ./change { Change }
import ./lesson { Island }
import ./naming { Names }
import ./player { Player }

pub const signature = "Rivers Stealing Rivers, lesson 1\n"

// The lesson has `length` changes. Those that aren't in `acts`, by the moment before, are ticks.
pub data Script {
  island: Island,
  length: Size,
  acts: Map<Size, Change>,
  shown: Size,
  names: Names = Names(),
} where shown <= length and acts.all((moment, _) => moment < length)

Script is Bytes

pub fn Script.new(player: Player) -> Script {
  claim result.island == player.lesson.island and result.shown == player.shown
  claim result.length == player.lesson.changes.size and result.begins_with(player.lesson.changes)
  claim identical(result.names, player.lesson.names)

  var acts = Map<Size, Change>()
  for moment, change in player.lesson.changes {
    invariant every earlier, _ in acts { earlier < moment }

    if change is not :tick { acts[moment] = change }
  }

  Script {
    island: player.lesson.island,
    length: player.lesson.changes.size,
    acts,
    shown: player.shown,
    names: player.lesson.names,
  }
}

fn Script.change_at(self, moment: Size) -> Change { @acts.get(moment) else :tick }

spec fn Script.begins_with(self, changes: [Change]) -> Bool {
  changes.size <= @length
    and every moment, change in changes { identical(change, @change_at(moment)) }
}

// A file has the signature, a checksum of the rest, and then the script.
pub fn Script.to_file(self) -> List<u8> {
  claim if Script.from_file(result) returns read_back { identical(read_back, some(self)) }

  proof maps_go_by_entries()
  body = bytes.encode(self)
  var file = concat([signature])
  file.put_le32(crc.crc32(0, body))
  file + body
}

// It's none if the file is cut short, damaged or no lesson.
pub fn Script.from_file(file: [u8]) -> Script? {
  rest = try file.strip_prefix(signature)
  if try rest.le32(0) != crc.crc32(0, rest[4..]) { return none }
  bytes.try_decode<Script>(rest[4..])
}

// A script that's being played through, to find its lines and make its checkpoints.
pub type Rehearsal { script: Script, player: Player }
  claim @player.lesson.island == @script.island and @script.begins_with(@player.lesson.changes)
  claim @player.shown == @player.lesson.changes.size

pub fn Rehearsal.new(take script: Script) -> Rehearsal {
  claim identical(result.script, script)

  Rehearsal { player: Player(script.island), script }
}

pub fn Rehearsal.is_done(self) -> Bool { @player.shown >= @script.length }

// From 0 to 1.
pub fn Rehearsal.progress(self) -> F64 { F64(@player.shown) / F64(max(@script.length, 1)) }

pub fn Rehearsal.go_on(edit self, effort: Int) {
  claim identical(@script, old @script)

  var spent = 0
  while spent < effort and not @is_done() {
    change = @script.change_at(@player.shown)
    spent += change.effort()
    @player.record(change)
  }
}

// The whole lesson, at the moment when it was saved.
pub fn Rehearsal.finish(take self) -> Player {
  require @is_done()
  claim result.lesson.island == @script.island and result.shown == @script.shown
  claim result.lesson.changes.size == @script.length and @script.begins_with(result.lesson.changes)
  claim identical(result.lesson.names, @script.names)

  Rehearsal { script, player } = take self
  var finished = player
  finished.go_to(script.shown)
  finished.use_names(script.names)
  finished
}
