// The lesson that the browser keeps, so that a reload returns to it.
import browser
import widgets/toasts
import ./lesson_files { content_type }
import ./rehearsing { rehearse }
import ./world { World, are_one_lesson }

const storage_key = "lesson"

// What has changed since the browser last had the lesson. Each takes in the one before it.
pub type Unkept = nothing | moment | lesson

var unkept = Unkept.nothing
var may_store = true
var has_warned = false

// What the page starts with. It's `fresh` if there's no lesson to return to.
pub type Start = fresh | canceled | returned(World)

pub fn restore() -> Start {
  file = match await Storage.get_file(storage_key) {
    :found(found) => found
    :missing => return :fresh

    // There may be a good lesson there all the same, so nothing is stored in its place.
    :failed(_) => {
      @may_store = false
      warn("This browser can't read back or keep a lesson. Use Save lesson to keep this one.")
      return :fresh
    }
  }

  var opening = await lesson_files.read(file) else {
    warn("The lesson that was kept can't be read back, so this is the opening island.")
    return :fresh
  }

  if await rehearse(edit opening) { return :returned(World.resume(opening)) }
  warn("Reload to get your lesson back. It's kept until you play or change this island.")
  :canceled
}

fn warn(text: Str) { toasts.show(text, kind: :warning, duration: 0s) }

pub fn note(changed: Unkept) {
  if Int(changed) > Int(@unkept) { @unkept = changed }
}

// Call this at least once a second.
pub fn keep(world: World) {
  if @unkept == :nothing or not @may_store or store.running { return }
  store(world.to_file(), replace(edit @unkept, :nothing))
}

action store(file: List<u8>, changed: Unkept) {
  skip if running

  // Tabs take turns, so that another's change can't come between this one's reading and writing.
  if window.is_secure_context {
    _ = await navigator.locks.request(storage_key, _ => await write(file, changed)) catch _ {
      try_again(changed)
    }
  } else {
    await write(file, changed)
  }

  // A lesson that's playing changes many times a second.
  await sleep(1s)
}

fn write(file: [u8], changed: Unkept) {
  // Only a change may replace a different lesson.
  claim before Storage.set_file(_, _) { changed == :lesson or has_other_than returned false }

  if changed != :lesson and await has_other_than(file) { return }
  if not await Storage.set_file(storage_key, Files.from_bytes(storage_key, content_type, file)) {
    try_again(changed)
  }
}

// Whether the browser may be keeping anything but this lesson, at whatever moment.
fn has_other_than(file: [u8]) -> Bool {
  match await Storage.get_file(storage_key) {
    :found(kept) => not are_one_lesson(await Files.read_bytes(kept) else return true, file)
    :missing => false
    :failed(_) => true
  }
}

fn try_again(changed: Unkept) {
  note(changed)
  if not replace(edit @has_warned, true) {
    warn("This browser can't keep the lesson. Use Save lesson to keep it.")
  }
}
