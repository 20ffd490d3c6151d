// Shows the island's number, and starts whichever one is entered.
import widgets/toasts
import ./lesson/lesson { Island }
import ./session

pub view IslandField(island: Int) {
  var typed = "{island}"

  task follow_the_lesson {
    restart on island

    @typed = "{island}"
  }

  fn enter() {
    entered = island_in(@typed)
    @typed = "{entered else island}"
    wanted =
      entered else return toasts.show("An island's number is from 0 to 999,999.", kind: :error)
    session.start(wanted)

    // A field keeps Ctrl+Z and the other keys to itself, and a phone's keyboard hides the map.
    Window.focus("go")
  }

  <form class="island" on.submit={enter()}>
    <label for="island">"Island"</label>
    <input id="island" inputmode="numeric" autocomplete="off" value={edit @typed}/>
    <button id="go">"Go"</button>
  </form>
}

// The number may have its comma, as in 999,999.
fn island_in(text: Str) -> Island? {
  typed = text.trim()
  island = try Island.of(try typed.replace(",", "").parse_digits(10))
  if typed.has(',') and typed != island.with_commas() { none } else { island }
}
