import test_tabs { css }
import ./lesson/script { left_alone }
import ./page_helpers { enter_island, ledger_entry, open_lesson, open_without_map, press, when }

test "an island is a whole number from 0 to 999,999" {
  expect ["0", " 13 ", "007", "999999", "999,999"].map(island_in) == [0, 13, 7, 999_999, 999_999]
  refused =
    each("", "1000000", "1,000,000", "-1", "+1", "abc", "1.5", "1,5", "1e3", "1 2", "9".repeat(30))
  expect island_in(refused) is none
}

test "entering a number starts that island, and one Undo brings the lesson back" with test_tabs {
  set_time_limit(16m)
  tab = open_without_map()
  open_lesson(tab, left_alone(13, 50_000))
  for text in ["1000000", "-1", "abc"] {
    enter_island(tab, text)
    expect tab.is_visible("An island's number is from 0 to 999,999.")
    expect tab.value("Island") == "13" and when(tab) == "Island 13, year 50,000 of 50,000"
    tab.click("Dismiss")
  }

  enter_island(tab, "1")
  expect when(tab) == "Island 1, year 0 of 0" and tab.value("Island") == "1"
  expect tab.count(css("ol li")) == 0 and ledger_entry(tab, "At first") == "21,121.9"
  press(tab, "ctrl+z")
  expect tab.value("Island") == "13" and when(tab) == "Island 13, year 50,000 of 50,000"
  expect tab.count(css("ol li")) == 1
}

test "island 1, left alone, has a line 11 that says why no color changed" with test_tabs {
  set_time_limit(16m)
  tab = open_without_map()
  open_lesson(tab, left_alone(1, 381_500))
  expect tab.texts(css("#line-11")) == [
    "11 The Damson robs the Mint 91 km² in year 381,500 They share a mouth, so both have the Mint's color.",
  ]
}
