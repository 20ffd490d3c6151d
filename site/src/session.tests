import shading { Vec2, vec2 }
import test_tabs { BrowserTab, css, wait }
import ./looking { open_map, point_at }

with test_tabs

fn open_paused() -> BrowserTab {
  tab = open_map()
  tab.click("Pause")
  wait(200ms)
  tab
}

fn click_at(tab: BrowserTab, place: Vec2) {
  point_at(tab, place)
  tab.pointer_down()
  tab.pointer_up()
}

// In km³, as the ledger shows it.
fn raised(tab: BrowserTab) -> Text { tab.texts(css("dd"))[5] }

test "a click raises its hill, though another comes before the next frame" {
  set_time_limit(16m)
  tab = open_paused()
  click_at(tab, vec2(100, 96))
  click_at(tab, vec2(2, 2))
  wait(200ms)
  expect raised(tab) != "0.0"
}

test "a dig raises nothing, though the hill tool is picked before the next frame" {
  set_time_limit(16m)
  tab = open_paused()
  tab.press("4")
  click_at(tab, vec2(100, 96))
  tab.press("1")
  wait(200ms)
  expect raised(tab) == "0.0"
}

test "two tilts both happen, though the GPU is away" {
  set_time_limit(16m)
  tab = open_paused()
  tab.lose_gpu(missing_for: 1s)
  for _ in 0..2 { tab.click("Tilt") }
  wait(3s)
  expect raised(tab) == "1,064.6"
}
