import test_tabs { css, role, wait }
import ./lesson/script { Script, left_alone }
import ./page_helpers { choose_file, open_without_map, settle, when, year }

with test_tabs

test "opening shows its progress, and canceling it changes nothing" {
  tab = open_without_map()
  before = tab.screen()
  choose_file(tab, left_alone(1, 1_250_000))
  for _ in 0..200 {
    if not tab.is_visible("Opening the lesson… 2%") { wait(1ms) }
  }

  expect tab.is_visible("Opening the lesson… 2%") and tab.is_visible(role(:progressbar))
  if each(true, false) { tab.click("Cancel") } else { tab.press("escape") }
  settle(tab)
  expect tab.screen() == before and tab.is_disabled("Undo")
}

// A browser slows a hidden tab's timers to one a second, or one a minute. A test's clock moves only
// for timers, so a lesson that's ready this soon hasn't waited for them.
const too_soon_for_timers = 5ms

test "a reload is ready on coming back, though its tab was hidden" {
  set_time_limit(32m)
  tab = open_without_map()
  tab.store_file("lesson", left_alone(13, 1_500_000))
  tab.reload()
  tab.hide()
  wait(too_soon_for_timers)
  tab.show()
  expect when(tab) == "Island 13, year 1,500,000 of 1,500,000" and year(tab) == "year 1,500,000"
  expect tab.attribute("Pause", "aria-pressed") == "true"
}

test "no part of opening waits for a timer or a frame, whenever the tab is hidden" {
  set_time_limit(32m)
  tab = open_without_map()
  file = Script { island: 7, length: 300, acts: Map(), shown: 170 }.to_file()
  if each(true, false) {
    tab.store_file("lesson", file)
    tab.reload()
  } else {
    choose_file(tab, file)
  }

  wait(each(0ms, 3ms, 150ms))
  tab.hide()
  wait(too_soon_for_timers)
  tab.show()
  expect when(tab) == "Island 7, year 85,000 of 150,000" and year(tab) == "year 85,000"
  expect tab.count(css("dialog, [aria-busy=true]")) == 0
}
