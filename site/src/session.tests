import random
import shading { Vec2, vec2 }
import test_tabs { BrowserTab, css, wait }
import ./map_helpers { point_at }
import ./page_helpers { enter_island, open_map, open_without_map, raised, settle, when }

with test_tabs

fn open_paused(browser: Str = "tab") -> BrowserTab {
  tab = open_map(browser)
  tab.click("Pause")
  wait(200ms)
  tab
}

fn click_at(tab: BrowserTab, place: Vec2) {
  point_at(tab, place)
  tab.pointer_down()
  tab.pointer_up()
}

test "a click raises its hill, though another comes before the next frame" {
  set_time_limit(16m)
  tab = open_paused()
  click_at(tab, vec2(100, 96))
  click_at(tab, vec2(2, 2))
  wait(200ms)
  expect raised(tab) != "0.0"
}

test "a dig raises nothing, though the hill tool is picked before the next frame" {
  set_time_limit(16m)
  tab = open_paused()
  tab.press("4")
  click_at(tab, vec2(100, 96))
  tab.press("1")
  wait(200ms)
  expect raised(tab) == "0.0"
}

test "two tilts both happen, though the GPU is away" {
  set_time_limit(16m)
  tab = open_paused()
  tab.lose_gpu(missing_for: 1s)
  for _ in 0..2 { tab.click("Tilt") }
  wait(3s)
  expect raised(tab) == "1,064.6"
}

// Takes some drawn steps. Each click is followed by another tool's key.
fn work(tab: BrowserTab, seed: Int, pause: Duration) {
  var dice = random.new(seed)
  for _ in 0..10 {
    if dice.below(4) == 0 {
      tab.press("t")
    } else {
      tab.press(["1", "4"][dice.below(2)])
      click_at(tab, vec2(F32(100 + dice.below(3)), 96))
      tab.press("3")
    }

    if pause > 0s { wait(pause) }
  }
}

test "hills, digs and tilts do the same however fast they come, even while the GPU is away" {
  set_time_limit(16m)
  (seed, is_gpu_lost) = each((1, false), (3, true))
  slow = open_paused()
  work(slow, seed, 100ms)
  figures = slow.texts(css("dd, .fate"))
  slow.close()

  hurried = open_paused(browser: "other")
  if is_gpu_lost { hurried.lose_gpu(missing_for: 1s) }
  work(hurried, seed, 0s)
  wait(if is_gpu_lost { 3s } else { 200ms })
  expect hurried.texts(css("dd, .fate")) == figures
}

fn raised_after(tab: BrowserTab, keys: Str) -> Text {
  tab.press(keys)
  wait(200ms)
  raised(tab)
}

test "two tilts are undone one at a time, and redone" {
  tab = open_without_map()
  expect raised_after(tab, "ctrl+z") == "0.0" and tab.attribute("Pause", "aria-pressed") == "false"
  expect ["t", "t"].map(keys => raised_after(tab, keys)) == ["585.9", "1,064.6"]
  expect List.filled_by(3, _ => raised_after(tab, "ctrl+z")) == ["585.9", "0.0", "0.0"]
  expect tab.attribute("Pause", "aria-pressed") == "true"
  expect tab.is_disabled("Undo") and tab.is_enabled("Redo")
  tab.click("Redo")
  expect raised_after(tab, "ctrl+shift+z") == "1,064.6"
  expect tab.is_enabled("Undo") and tab.is_disabled("Redo")
}

test "one Undo takes back a whole drag, and ends one that's under way" {
  set_time_limit(16m)
  tab = open_without_map()
  click_at(tab, vec2(100, 96))
  wait(200ms)
  hill = raised(tab)
  tab.pointer_down()
  wait(300ms)

  // That's more points in one frame than a stroke may have.
  for k in 0..120 { point_at(tab, vec2(F32(60 + k), 96)) }
  wait(300ms)
  expect raised(tab) != hill and raised_after(tab, "ctrl+z") == hill
  point_at(tab, vec2(90, 96))
  wait(300ms)
  expect raised(tab) == hill and tab.is_enabled("Redo")
}

test "a tilt in the middle of a drag is an act of its own, whose Undo takes the rest of the drag" {
  set_time_limit(16m)
  tab = open_without_map()
  tab.click("Pause")
  enter_island(tab, "13")
  point_at(tab, vec2(100, 96))
  tab.pointer_down()
  wait(500ms)
  tab.press("t")
  point_at(tab, vec2(110, 96))
  wait(1s)
  tab.pointer_up()
  settle(tab)
  expect (raised(tab).to_float() else panic("no number")) > 590.0
  expect 0.0 < (raised_after(tab, "ctrl+z").to_float() else panic("no number")) < 10.0
  expect raised_after(tab, "ctrl+z") == "0.0"
}

test "a lesson that's playing stops while its tab is hidden, though it does as it was asked" {
  set_time_limit(16m)
  tab = open_map()
  wait(1s)
  tab.press("t")
  tab.hide()
  shown = when(tab)
  wait(5s)
  expect when(tab) == shown and raised(tab) != "0.0"
  tab.show()
  wait(500ms)
  expect when(tab) != shown
}
