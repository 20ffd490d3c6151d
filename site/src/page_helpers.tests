// Helpers for page tests, which open the page, work its controls and read its words.
import test_tabs { BrowserTab, becomes_true, css, open_blank_tab, wait }

// The tests' GPU is drawn in software, so it only draws when a test is about to look.
// Tabs of one browser share the lesson that it keeps.
pub fn open_map(browser: Str = "tab") -> BrowserTab {
  tab = open_blank_tab(browser)
  tab.add_gpu()
  tab.resize(1180, 680)
  tab.set_frame_rate(10)
  tab.set_gpu_drawing(false)
  tab.visit("/")
  tab
}

// Without a GPU no time passes, but all else that a lesson does is much quicker to test.
pub fn open_without_map(browser: Str = "tab") -> BrowserTab {
  tab = open_blank_tab(browser)
  tab.resize(1180, 680)
  tab.set_frame_rate(10)
  tab.visit("/")
  wait(500ms)
  tab
}

// Waits until the page has done all that it has been asked.
pub fn settle(tab: BrowserTab) {
  wait(200ms)
  expect becomes_true(1m, () => tab.count(css("dialog, [aria-busy=true]")) == 0)
  wait(200ms)
}

pub fn choose_file(tab: BrowserTab, file: [u8]) {
  tab.add_file("a.lesson", "application/octet-stream", file)
  tab.type(css("input[type=file]"), "a.lesson")
}

pub fn open_lesson(tab: BrowserTab, file: [u8]) {
  choose_file(tab, file)
  settle(tab)
}

pub fn year(tab: BrowserTab) -> Text { tab.texts(css(".year"))[0] }

pub fn when(tab: BrowserTab) -> Text { tab.texts(css(".when"))[0] }

// Rock, soil, silt and their total, and then what there was at first, what was raised and theirs.
pub fn ledger(tab: BrowserTab) -> List<Text> { tab.texts(css("dd")) }
