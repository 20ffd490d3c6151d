// How long work shares the page with the browser, whether or not its tab is in view.
import browser

// Lets the browser draw and take input, in the middle of long work. A hidden tab's timers may come
// only once a minute, but its messages come at once.
pub fn give_way() {
  if Window.is_visible() { return await sleep(1ms) }
  channel = MessageChannel()
  channel.port2.start()
  channel.port1.post_message(none)
  _ = await channel.port2.next_message()
  channel.port2.close()
}
