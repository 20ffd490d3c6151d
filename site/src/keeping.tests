import test_tabs { BrowserTab, css, role, wait }
import ./lesson/script { left_alone }
import ./looking { choose_file, ledger, open_lesson, open_without_map, settle, year }

with test_tabs

test "a saved lesson opens as it was, paused, and one Undo brings back the island that it replaced" {
  tab = open_without_map()
  open_lesson(tab, left_alone(13, 5000))
  tab.click("Tilt")
  tab.click("Save lesson")
  settle(tab)
  (saved, [file]) = (ledger(tab), tab.downloads()) else panic("not one file")
  expect file.name == "Island 13, year 5,000.lesson" and file.body.size < 100

  tab.click("New island")
  tab.click("Pause")
  settle(tab)
  other = ledger(tab)
  expect other != saved and tab.attribute("Pause", "aria-pressed") == "false"
  open_lesson(tab, file.body)
  expect (year(tab), ledger(tab)) == ("year 5,000", saved)
  expect tab.attribute("Pause", "aria-pressed") == "true"
  tab.click("Undo")
  settle(tab)
  expect (year(tab), ledger(tab)) == ("year 0", other)
}

test "an empty file, a picture and half a lesson are each refused, and change nothing" {
  (tab, whole) = (open_without_map(), left_alone(13, 1_500_000))
  before = tab.screen()
  picture = concat([[0x89], "PNG\r\n", List.filled(500, u8(7))])
  for file in [List<u8>(), picture, whole[..whole.size / 2], whole[..whole.size - 1]] {
    open_lesson(tab, file)
    expect tab.is_visible("That file can't be opened. It's cut short, damaged or not a lesson.")
    tab.click("Dismiss")
    wait(1s)
    expect tab.screen() == before and tab.is_disabled("Undo")
  }
}

test "opening shows its progress, and canceling it changes nothing" {
  tab = open_without_map()
  before = tab.screen()
  choose_file(tab, left_alone(1, 1_250_000))
  for _ in 0..200 {
    if not tab.is_visible("Opening the lesson… 2%") { wait(1ms) }
  }

  expect tab.is_visible("Opening the lesson… 2%") and tab.is_visible(role(:progressbar))
  if each(true, false) { tab.click("Cancel") } else { tab.press("escape") }
  settle(tab)
  expect tab.screen() == before and tab.is_disabled("Undo")
}
