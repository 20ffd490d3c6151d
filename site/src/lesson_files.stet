// Lessons on their way to and from files.
import browser
import widgets/toasts
import ./lesson/script { signature }
import ./panel/report { year_text }
import ./rehearsing { rehearse }
import ./world { Opening, World }

pub const content_type = "application/octet-stream"

pub fn download(world: World) {
  outline = world.outline()
  name = "Island {outline.island}, {year_text(outline.ticks)}.lesson"
  Files.download(Files.from_bytes(name, content_type, world.to_file()))
}

// Whatever else it may be, such as a film, a file that doesn't begin as a lesson does isn't read.
pub fn read(file: File) -> Opening? {
  start = try await Files.read_bytes(Files.slice(file, 0, signature.size))
  if start != signature.bytes { return none }
  Opening.of(try await Files.read_bytes(file))
}

// Returns false, and leaves the world as it was, if the file is refused or the teacher cancels.
pub fn open(edit world: World, file: File) -> Bool {
  var opening = await read(file) else {
    toasts.show("That file can't be opened. It's cut short, damaged or not a lesson.", kind: :error)
    return false
  }

  if not await rehearse(edit opening) { return false }
  world.take_up(opening)
  true
}
