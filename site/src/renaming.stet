// The dialog in which the teacher gives a river a name of their own.
import browser
import unicode
import widgets/dialog
import ./land/rivers { RiverId }
import ./lesson/naming { Names, Refusal, most_characters }
import ./session

var is_open = false

pub fn open() {
  session.hold()
  @is_open = true
}

fn close() { @is_open = false }

// It opens at once, though the moment may not be ready, so that no key goes to a shortcut.
pub view RenameDialog() {
  if not @is_open { return }

  <dialog.Dialog class="renaming" aria-labelledby="renaming" on.close={close()}>
    <h2 id="renaming">"Rename a river"</h2>
    if session.is_settled
        and session.latest_report is some(report)
        and not report.rivers.is_empty() {
      <Form offered={report.names.in_alphabetical_order(report.rivers)} names={report.names}/>
    } else {
      <p role="status">
        if session.is_settled {
          "No river has a name in this year."
        } else {
          "Waiting for the map…"
        }
      </p>
      <button on.click={close()}>"Cancel"</button>
    }
  </dialog.Dialog>
}

view Form(offered: List<RiverId>, names: Names) {
  var river = offered[0]
  var typed = names.of(offered[0])
  var problem: Text? = none

  fn pick(picked: RiverId) {
    (@river, @typed, @problem) = (picked, names.of(picked), none)
  }

  fn enter() {
    renamed = names.renamed(@river, @typed) catch refusal {
      @problem = reason(refusal, @typed, names)
      return Window.focus("new-name")
    }

    session.rename(renamed)
    close()
  }

  <form on.submit={enter()}>
    <label>
      "River"
      <select autofocus value={@river} on.change={pick(value)} on.keydown={ignore_held_r(event)}>
        for id in offered { <option value={id}>{names.of(id)}</option> }
      </select>
    </label>
    <label>
      "New name"
      <input
        id="new-name"
        dir="auto"
        autocomplete="off"
        spellcheck="false"
        aria-invalid={@problem is not none}
        aria-describedby="name-hint"
        value={edit @typed}
        on.input={@problem = none}
      />
    </label>
    <small id="name-hint">
      "Up to {most_characters} characters. Leave it empty for the usual name."
    </small>
    if @problem is some(text) { <p class="alert danger" role="alert">{text}</p> }
    <footer>
      <button type="button" on.click={close()}>"Cancel"</button>
      <button class="primary">"Use this name"</button>
    </footer>
  </form>
}

// If the key that opened the dialog is still down, it would step through the rivers under R.
fn ignore_held_r(event: KeyEvent) {
  if event.repeat and event.key is "r" | "R" { event.prevent_default() }
}

fn reason(refusal: Refusal, typed: Str, names: Names) -> Text {
  name = unicode.trim(typed)
  match refusal {
    :too_long => "That's {unicode.grapheme_count(name)} characters, and a name can have up to {most_characters}."
    :cant_be_shown =>
      "A name has to be visible, and can't have a tab or another control code in it."
    :taken(other) if name.is_empty() =>
      "You've given this river's old name to another. Rename the {names.of(other)} first."
    :taken(other) => "Another river is called the {names.of(other)}, in this year or another."
  }
}
