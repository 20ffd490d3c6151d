// A lesson is opened by playing it through, behind a dialog that shows how far that has got.
import widgets/dialog
import ./world { Opening }
import ./yielding { give_way }

// How far the lesson that's being opened has got, from 0 to 1.
var progress: F64? = none

// Plays a lesson through, a little at a time. Returns false if that's canceled.
pub fn rehearse(edit opening: Opening) -> Bool {
  @progress = 0.0
  loop {
    await give_way()
    if @progress is none { return false }
    @progress = opening.go_on()
    if @progress is none { return true }
  }
}

pub view Progress() {
  share = @progress else return

  <dialog.AlertDialog class="opening" aria-label="Opening the lesson" on.close={@progress = none}>
    <label>
      "Opening the lesson… {(share * 100.0).floor().to_fixed(0)}%"
      <progress value={share}></progress>
    </label>
    <button on.click={@progress = none}>"Cancel"</button>
  </dialog.AlertDialog>
}
