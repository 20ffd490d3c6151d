import random
import shading { vec2 }
import test_tabs { BrowserTab, css, wait }
import ./lesson/script { Script, left_alone, opened, tilted }
import ./map_helpers { drag, point_at }
import ./page_helpers {
  choose_file, click_line, enter_island, go_to_year, is_on_map, ledger, open_lesson, open_map,
  open_without_map, press, raised, reload, rename, save, settle, slide_to_year, when, year,
}

with test_tabs

test "a reload returns to the lesson, paused, though its tab was hidden just after a change" {
  tab = open_without_map()
  open_lesson(tab, left_alone(7, 5000))
  tab.press("t")
  tab.press("p")
  wait(200ms)
  (shown, figures, raised_then) = (when(tab), ledger(tab), raised(tab))
  tab.hide()
  wait(5s)
  tab.show()
  reload(tab)
  expect shown == "Island 7, year 5,000 of 5,000" and raised_then != "0.0"
  expect (when(tab), ledger(tab)) == (shown, figures)
  expect tab.attribute("Pause", "aria-pressed") == "true" and tab.is_disabled("Undo")
}

test "a browser that can't keep the lesson says so once, and keeps it when it can" {
  tab = open_without_map()
  tab.set_storage_full(true)
  tab.press("t")
  wait(6s)
  expect tab.texts(css(".toast")).size == 1
  expect tab.is_visible("This browser can't keep the lesson. Use Save lesson to keep it.")
  tab.click("Dismiss")
  tab.press("t")
  wait(6s)
  expect tab.count(css(".toast")) == 0 and raised(tab) == "1,064.6"
  tab.set_storage_full(false)
  wait(5s)
  reload(tab)
  expect raised(tab) == "1,064.6"
}

test "a kept lesson that can't be read back gives a message, and the opening island" {
  (tab, whole) = (open_without_map(), left_alone(7, 5000))
  tab.store_file("lesson", whole[..whole.size - 1])
  reload(tab)
  expect tab.is_visible(
    "The lesson that was kept can't be read back, so this is the opening island."
  )
  expect when(tab) == "Island 13, year 0 of 0" and tab.attribute("Pause", "aria-pressed") == "false"
}

test "a reload can be canceled, and that doesn't lose the lesson" {
  set_time_limit(16m)
  (tab, long) = (open_without_map(), left_alone(7, 500_000_000))
  tab.store_file("lesson", long)
  tab.reload()
  wait(2ms)
  tab.click("Cancel")
  wait(6s)
  expect when(tab) == "Island 13, year 0 of 0" and tab.attribute("Pause", "aria-pressed") == "true"
  expect tab.stored_file("lesson")?.body == long
}

fn cancel_a_reload(tab: BrowserTab) {
  tab.reload()
  wait(2ms)
  tab.click("Cancel")
  settle(tab)
}

test "after a canceled reload, what changes nothing leaves the kept lesson, but a rename replaces it" {
  set_time_limit(32m)
  tab = open_without_map()
  tab.store_file("lesson", left_alone(7, 300_000))
  cancel_a_reload(tab)
  expect tab.is_visible(
    "Reload to get your lesson back. It's kept until you play or change this island."
  )
  for keys in ["ctrl+z", "ctrl+shift+z", "b"] { press(tab, keys) }
  _ = save(tab)
  rename(tab, "Heron", "Heron")
  enter_island(tab, "abc")
  open_lesson(tab, [])
  wait(6s)
  reload(tab)
  expect when(tab) == "Island 7, year 300,000 of 300,000"

  cancel_a_reload(tab)
  rename(tab, "Heron", "Wye")
  wait(6s)
  reload(tab)
  expect when(tab) == "Island 13, year 0 of 0" and is_on_map(tab, "Wye")
}

test "looking doesn't replace the kept lesson, after a canceled reload or from a second tab" {
  set_time_limit(32m)
  first = open_without_map()
  first.store_file("lesson", left_alone(13, 600_000))
  cancel_a_reload(first)
  first.click("Timeline")
  wait(6s)
  reload(first)
  expect when(first) == "Island 13, year 600,000 of 600,000"

  second = open_without_map()
  settle(second)
  first.click("Tilt")
  wait(6s)
  click_line(second, 1)
  wait(6s)
  reload(first)
  expect when(first) == "Island 13, year 600,000 of 600,000" and raised(first) != "0.0"

  slide_to_year(first, 42_500)
  wait(6s)
  reload(first)
  expect when(first) == "Island 13, year 42,500 of 600,000"
  expect first.attribute(css(".act-marks"), "d") == "M1200 3v1"
}

fn kept_script(tab: BrowserTab) -> Script {
  Script.from_file(tab.stored_file("lesson")?.body else []) else panic("nothing is kept")
}

fn open_script(tab: BrowserTab) -> Script { Script.from_file(save(tab)) else panic("it's refused") }

fn two_tabs() -> List<BrowserTab> {
  first = open_without_map()
  first.store_file("lesson", tilted(13, 2000))
  reload(first)
  [first, open_without_map()]
}

type Step = go_back | go_on | choose | flip | tilt | rename | undo | redo | start | open

// Returns whether that's a change to the tab's lesson.
fn take_step(tab: BrowserTab, step: Step) -> Bool {
  is_idle =
    (step == :undo and tab.is_disabled("Undo")) or (step == :redo and tab.is_disabled("Redo"))
  match step {
    :go_back => tab.press_in("Timeline", "left")
    :go_on => tab.press_in("Timeline", "end")
    :choose => if tab.count(css("#line-1")) > 0 { click_line(tab, 1) }
    :flip => tab.press("b")
    :tilt => tab.press("t")
    :rename => {
      tab.press("r")
      tab.type("New name", "Wye {tab.downloads().size}")
      tab.press("enter")
    }
    :undo => tab.press("ctrl+z")
    :redo => tab.press("ctrl+shift+z")
    :start => tab.click("New island")
    :open => choose_file(tab, tilted(13, 2000))
  }

  step is :tilt | :rename | :undo | :redo | :start | :open and not is_idle
}

test "whatever two tabs do, the last change is kept, at the moment when it was last looked at" {
  set_time_limit(32m)
  tabs = two_tabs()
  var dice = random.new(each(1, 2))
  for _ in 0..40 {
    tab = tabs[dice.below(2)]
    (kept, before) = (kept_script(tab), open_script(tab))
    is_change = take_step(tab, Step.all[dice.below(Step.all.size)])
    wait(3s)
    (now, open) = (kept_script(tab), open_script(tab))
    if is_change {
      expect now == open
    } else if Script { ..open, shown: 0 } != Script { ..kept, shown: 0 } {
      expect now == kept
    } else {
      expect now == open or (open == before and now == kept)
    }
  }
}

test "a change in one tab is kept, though another looks at the same instant" {
  set_time_limit(16m)
  tabs = two_tabs()
  changer = each(0, 1)
  for k, tab in tabs {
    _ = take_step(tab, if k == changer { :tilt } else { :go_back })
  }

  wait(6s)
  expect kept_script(tabs[0]) == open_script(tabs[changer])
}

test "replaying the past doesn't replace another lesson, but playing past the end does" {
  set_time_limit(16m)
  (tab, other) = (open_map(), left_alone(7, 5000))
  open_lesson(tab, left_alone(13, 15_000))
  wait(2s)
  tab.store_file("lesson", other)
  go_to_year(tab, 0)
  tab.press("p")
  wait(2s)
  expect year(tab) != "year 0" and tab.stored_file("lesson")?.body == other
  wait(3s)
  expect kept_script(tab).island == 13 and kept_script(tab).length > 30
}

// What the page shows now, and then at the end of its timeline.
fn now_and_at_end(tab: BrowserTab) -> List<Text> {
  now = tab.texts(css(".when, aside, .overlay"))
  tab.press_in("Timeline", "end")
  settle(tab)
  now + tab.texts(css(".when, aside, .overlay"))
}

test "a lesson that's saved in the middle of a drag comes back whole, from its file or a reload" {
  set_time_limit(32m)
  tab = open_map()
  wait(300ms)
  point_at(tab, vec2(120, 60))
  tab.pointer_down()
  for k in 1..=20 {
    point_at(tab, vec2(120, 60 + F32(k) * 3.5))
    wait(100ms)
  }

  tab.pointer_up()
  for (key, row) in [("2", 70), ("4", 90), ("5", 110)] {
    tab.press(key)
    drag(tab, vec2(100, F32(row)), vec2(140, F32(row)), 200ms)
  }

  tab.press("p")
  tab.hover("Save lesson")
  settle(tab)
  (played, whole_ridge) = (tab.texts(css(".when, aside, .overlay")), raised(tab))
  slide_to_year(tab, 6000)
  tab.click("Save lesson")
  wait(5s)
  expect year(tab) == "year 6,000" and not ["0.0", whole_ridge].has(raised(tab))
  kept = tab.stored_file("lesson")?.body else panic("nothing is kept")
  expect kept == tab.downloads()[0].body and kept.size < 3000
  expect opened(kept).lesson.changes.count(change => change.starts_act()) == 4
  shown = now_and_at_end(tab)
  expect shown[3..] == played and tab.count(css("ol li")) > 0

  tab.click("New island")
  open_lesson(tab, kept)
  expect now_and_at_end(tab) == shown
  slide_to_year(tab, 6000)
  wait(2s)
  reload(tab)
  expect now_and_at_end(tab) == shown
}
