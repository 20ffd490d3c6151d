// Lessons on their way to and from files, and the one that the browser keeps.
import browser
import widgets/dialog
import widgets/toasts
import ./lesson/script { signature }
import ./panel/report { year_text }
import ./world { Opening, World }

// How far the lesson that's being opened has got, from 0 to 1.
var progress: F64? = none

const content_type = "application/octet-stream"
const storage_key = "lesson"

// Whether the lesson has changed since the browser last had it.
var is_behind = false
var may_store = true
var has_warned = false

pub fn download(world: World) {
  outline = world.outline()
  name = "Island {outline.island}, {year_text(outline.ticks)}.lesson"
  Files.download(Files.from_bytes(name, content_type, world.to_file()))
}

// Whatever else it may be, such as a film, a file that doesn't begin as a lesson does isn't read.
fn read(file: File) -> Opening? {
  start = try await Files.read_bytes(Files.slice(file, 0, signature.size))
  if start != signature.bytes { return none }
  Opening.of(try await Files.read_bytes(file))
}

// Plays a lesson through, a little at a time. Returns false if that's canceled.
fn rehearse(edit opening: Opening) -> Bool {
  @progress = 0.0
  loop {
    await sleep(1ms)
    if @progress is none { return false }
    @progress = opening.go_on()
    if @progress is none { return true }
  }
}

// Returns false, and leaves the world as it was, if the file is refused or the teacher cancels.
pub fn open(edit world: World, file: File) -> Bool {
  var opening = await read(file) else {
    toasts.show("That file can't be opened. It's cut short, damaged or not a lesson.", kind: :error)
    return false
  }

  if not await rehearse(edit opening) { return false }
  world.take_up(opening)
  true
}

// What the page starts with. It's `fresh` if there's no lesson to return to.
pub type Start = fresh | canceled | returned(World)

pub fn restore() -> Start {
  file = match await Storage.get_file(storage_key) {
    :found(found) => found
    :missing => return :fresh

    // There may be a good lesson there all the same, so nothing is stored in its place.
    :failed(_) => {
      @may_store = false
      warn("This browser can't read back or keep a lesson. Use Save lesson to keep this one.")
      return :fresh
    }
  }

  var opening = await read(file) else {
    warn("The lesson that was kept can't be read back, so this is the opening island.")
    return :fresh
  }

  if await rehearse(edit opening) { return :returned(World.resume(opening)) }
  warn("Reload to get your lesson back. It's kept until you play or change this island.")
  :canceled
}

fn warn(text: Str) { toasts.show(text, kind: :warning, duration: 0s) }

pub fn note_change() { @is_behind = true }

// Call this at least once a second.
pub fn keep(world: World) {
  if not (@is_behind and @may_store) or store.running { return }
  @is_behind = false
  store(Files.from_bytes(storage_key, content_type, world.to_file()))
}

action store(file: File) {
  skip if running

  if not await Storage.set_file(storage_key, file) {
    @is_behind = true
    if not replace(edit @has_warned, true) {
      warn("This browser can't keep the lesson. Use Save lesson to keep it.")
    }
  }

  // A lesson that's playing changes many times a second.
  await sleep(1s)
}

pub view Progress() {
  share = @progress else return

  <dialog.AlertDialog class="opening" aria-label="Opening the lesson" on.close={@progress = none}>
    <label>
      "Opening the lesson… {(share * 100.0).floor().to_fixed(0)}%"
      <progress value={share}></progress>
    </label>
    <button on.click={@progress = none}>"Cancel"</button>
  </dialog.AlertDialog>
}
