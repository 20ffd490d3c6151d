// Lessons on their way to and from files.
import browser
import widgets/dialog
import widgets/toasts
import ./lesson/script { signature }
import ./panel/report { year_text }
import ./world { Opening, World }

// How far the lesson that's being opened has got, from 0 to 1.
var progress: F64? = none

pub fn download(world: World) {
  outline = world.outline()
  name = "Island {outline.island}, {year_text(outline.ticks)}.lesson"
  Files.download(Files.from_bytes(name, "application/octet-stream", world.to_file()))
}

// Whatever else it may be, such as a film, a file that doesn't begin as a lesson does isn't read.
fn read(file: File) -> Opening? {
  start = try await Files.read_bytes(Files.slice(file, 0, signature.size))
  if start != signature.bytes { return none }
  Opening.of(try await Files.read_bytes(file))
}

// Plays a lesson through, a little at a time. Returns false if that's canceled.
fn rehearse(edit opening: Opening) -> Bool {
  @progress = 0.0
  loop {
    await sleep(1ms)
    if @progress is none { return false }
    @progress = opening.go_on()
    if @progress is none { return true }
  }
}

// Returns false, and leaves the world as it was, if the file is refused or the teacher cancels.
pub fn open(edit world: World, file: File) -> Bool {
  var opening = await read(file) else {
    toasts.show("That file can't be opened. It's cut short, damaged or not a lesson.", kind: :error)
    return false
  }

  if not await rehearse(edit opening) { return false }
  world.take_up(opening)
  true
}

pub view Progress() {
  share = @progress else return

  <dialog.AlertDialog class="opening" aria-label="Opening the lesson" on.close={@progress = none}>
    <label>
      "Opening the lesson… {(share * 100.0).floor().to_fixed(0)}%"
      <progress value={share}></progress>
    </label>
    <button on.click={@progress = none}>"Cancel"</button>
  </dialog.AlertDialog>
}
