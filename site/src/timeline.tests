import test_tabs { BrowserTab, css, wait }
import ./lesson/script { left_alone }
import ./looking { ledger, open_lesson, open_map, open_without_map, settle, when, year }

with test_tabs

test "the timeline steps 500 years with its arrow keys, and ends at the latest year reached" {
  tab = open_without_map()
  open_lesson(tab, left_alone(13, 5000))
  tab.click("Pause")
  tab.focus("Timeline")
  for (keys, shown) in [
    (["right"], "5,000"),
    (["left", "left", "left"], "3,500"),
    (["right"], "4,000"),
  ] {
    for key in keys { tab.press(key) }
    settle(tab)
    expect year(tab) == "year {shown}" and when(tab) == "Island 13, year {shown} of 5,000"
    expect tab.attribute("Pause", "aria-pressed") == "true"
  }
}

// The year at which each mark of one kind stands.
fn marked_years(tab: BrowserTab, kind: Str) -> List<Int> {
  path = tab.attribute(css(".{kind}-marks"), "d") else ""
  path.split('M').list().filter_map(mark => mark.cut(' ').0.to_int()).map(ticks => ticks * 500)
}

test "the timeline marks captures and acts, and can be dragged to one" {
  set_time_limit(16m)
  tab = open_without_map()
  open_lesson(tab, left_alone(13, 50_000))
  expect marked_years(tab, "capture") == [42_500] and marked_years(tab, "act").is_empty()
  (track, mark) = (tab.bounding_box("Timeline"), tab.bounding_box(css(".capture-marks")))
  tab.point_at("Timeline", track.width - 8.0, 16.0)
  tab.pointer_down()
  tab.point_at("Timeline", mark.x + mark.width / 2.0 - track.x, 16.0)
  tab.pointer_up()
  settle(tab)
  expect year(tab) == "year 42,500"
  tab.press("t")
  settle(tab)
  expect marked_years(tab, "act") == [42_500] and when(tab) == "Island 13, year 42,500 of 42,500"
}

test "playing from the past repeats an act, and then carries on" {
  set_time_limit(16m)
  tab = open_map()
  wait(500ms)
  tab.press("t")
  wait(500ms)
  tab.press("p")
  settle(tab)
  (end, figures) = (tab.value("Timeline"), ledger(tab))
  tab.type("Timeline", "0")
  settle(tab)
  expect ledger(tab)[5] == "0.0" and figures[5] != "0.0"

  tab.press("p")
  for _ in 0..20 {
    if tab.value("Timeline") != end { wait(100ms) }
  }

  expect ledger(tab) == figures and tab.attribute("Timeline", "max") == end
  wait(500ms)
  expect tab.value("Timeline") != end and tab.attribute("Timeline", "max") == tab.value("Timeline")
}
