// Helpers for page tests, which open the page, work its controls and read its words.
import test_tabs { BrowserTab, becomes_true, css, open_blank_tab, wait }

// The tests' GPU is drawn in software, so it only draws when a test is about to look.
// Tabs of one browser share the lesson that it keeps.
pub fn open_map(browser: Str = "tab") -> BrowserTab {
  tab = open_blank_tab(browser)
  tab.add_gpu()
  tab.resize(1180, 680)
  tab.set_frame_rate(10)
  tab.set_gpu_drawing(false)
  tab.visit("/")
  tab
}

// Without a GPU no time passes, but all else that a lesson does is much quicker to test.
pub fn open_without_map(browser: Str = "tab") -> BrowserTab {
  tab = open_blank_tab(browser)
  tab.resize(1180, 680)
  tab.set_frame_rate(10)
  tab.visit("/")
  wait(500ms)
  tab
}

pub fn open_on_phone(width: Int, height: Int) -> BrowserTab {
  tab = open_blank_tab()
  tab.add_touch_screen()
  tab.resize(width, height)
  tab.set_frame_rate(10)
  tab.visit("/")
  tab
}

// Waits until the page has done all that it has been asked.
pub fn settle(tab: BrowserTab) {
  wait(200ms)
  expect becomes_true(1m, () => tab.count(css("dialog, [aria-busy=true]")) == 0)
  wait(200ms)
}

// These only ask, so that a test can do something else before the page is ready.

pub fn choose_file(tab: BrowserTab, file: [u8]) {
  tab.add_file("a.lesson", "application/octet-stream", file)
  tab.type(css("input[type=file]"), "a.lesson")
}

pub fn click_line(tab: BrowserTab, number: Int) { tab.click(css("#line-{number} button")) }

pub fn slide_to_year(tab: BrowserTab, wanted: Int) { tab.type("Timeline", "{wanted}") }

pub fn enter_name(tab: BrowserTab, river: Str, name: Str) {
  tab.press("r")
  tab.type("River", river)
  tab.type("New name", name)
  tab.press("enter")
}

// These also wait until it's done.

pub fn open_lesson(tab: BrowserTab, file: [u8]) {
  choose_file(tab, file)
  settle(tab)
}

pub fn choose(tab: BrowserTab, number: Int) {
  click_line(tab, number)
  settle(tab)
}

pub fn go_to_year(tab: BrowserTab, wanted: Int) {
  slide_to_year(tab, wanted)
  settle(tab)
}

pub fn rename(tab: BrowserTab, river: Str, name: Str) {
  enter_name(tab, river, name)
  settle(tab)
}

pub fn press(tab: BrowserTab, keys: Str) {
  tab.press(keys)
  settle(tab)
}

pub fn enter_island(tab: BrowserTab, typed: Str) {
  tab.type("Island", typed)
  press(tab, "enter")
}

pub fn reload(tab: BrowserTab) {
  tab.reload()
  settle(tab)
}

// Returns the file that Save lesson gives.
pub fn save(tab: BrowserTab) -> List<u8> {
  tab.click("Save lesson")
  settle(tab)
  tab.downloads().last()?.body else panic("nothing was saved")
}

// These read what the page says.

pub fn year(tab: BrowserTab) -> Text { tab.texts(css(".year"))[0] }

pub fn when(tab: BrowserTab) -> Text { tab.texts(css(".when"))[0] }

// Who robs whom, in one line of the log.
pub fn theft(tab: BrowserTab, line: Int) -> Text { tab.texts(css("#line-{line} .theft"))[0] }

pub fn is_on_map(tab: BrowserTab, name: Str) -> Bool { tab.texts(css(".name")).has(name) }

// All of the ledger's figures, in km³.
pub fn ledger(tab: BrowserTab) -> List<Text> { tab.texts(css("dd")) }

pub fn ledger_entry(tab: BrowserTab, label: Str) -> Text {
  ledger(tab)[tab.texts(css("dt")).find(label) else panic("the ledger has no such entry")]
}

pub fn raised(tab: BrowserTab) -> Text { ledger_entry(tab, "Raised") }

pub fn rock_soil_and_silt(tab: BrowserTab) -> List<Text> {
  ["Rock", "Soil", "Silt"].map(label => ledger_entry(tab, label))
}
