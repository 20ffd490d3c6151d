import codec
import test_tabs { css, wait }
import ./lesson/script { left_alone }
import ./page_helpers {
  ledger, open_lesson, open_without_map, reload, rock_soil_and_silt, save, settle, when, year,
}

with test_tabs

test "a saved lesson opens as it was, paused, and one Undo brings back the island that it replaced" {
  tab = open_without_map()
  open_lesson(tab, left_alone(13, 5000))
  tab.click("Tilt")
  tab.click("Save lesson")
  settle(tab)
  (saved, [file]) = (ledger(tab), tab.downloads()) else panic("not one file")
  expect file.name == "Island 13, year 5,000.lesson" and file.body.size < 100

  tab.click("New island")
  tab.click("Pause")
  settle(tab)
  other = ledger(tab)
  expect other != saved and tab.attribute("Pause", "aria-pressed") == "false"
  open_lesson(tab, file.body)
  expect (year(tab), ledger(tab)) == ("year 5,000", saved)
  expect tab.attribute("Pause", "aria-pressed") == "true"
  tab.click("Undo")
  settle(tab)
  expect (year(tab), ledger(tab)) == ("year 0", other)
}

test "a file with a tilt and two names opens as it was, and saves as the same bytes" {
  set_time_limit(16m)
  file = codec.from_base64(
    "Uml2ZXJzIFN0ZWFsaW5nIFJpdmVycywgbGVzc29uIDEKgUhh04WEZj+JapeOrcW1YgDBPALA60kYyYGqCmQASUFmb24g"
      + "RMW1cgpDV3llDRjJ"
  ) else panic("not base64")
  tab = open_without_map()
  open_lesson(tab, file)
  expect when(tab) == "Island 13, year 100,000 of 100,000" and tab.count(css("ol li")) == 19
  expect rock_soil_and_silt(tab) == ["21,328.9", "62.3", "33.7"]
  expect tab.texts(css("#line-18")) == ["18 The Wye robs the Afon Dŵr 153 km² in year 31,500"]
  expect file.size == 81 and save(tab) == file
}

test "the long lesson outlasts an empty file, a picture, half a lesson and another island" {
  set_time_limit(32m)
  (tab, whole) = (open_without_map(), left_alone(13, 1_500_000))
  tab.store_file("lesson", whole)
  reload(tab)
  expect when(tab) == "Island 13, year 1,500,000 of 1,500,000" and tab.count(css("ol li")) == 38
  before = tab.screen()
  picture = concat([[0x89], "PNG\r\n", List.filled(500, u8(7))])
  for file in [List<u8>(), picture, whole[..whole.size / 2], whole[..whole.size - 1]] {
    open_lesson(tab, file)
    expect tab.is_visible("That file can't be opened. It's cut short, damaged or not a lesson.")
    tab.click("Dismiss")
    wait(1s)
    expect tab.screen() == before and tab.is_disabled("Undo")
  }

  tab.type("Island", "1")
  tab.click("Go")
  settle(tab)
  expect when(tab) == "Island 1, year 0 of 0"
  tab.click("Undo")
  settle(tab)
  expect when(tab) == "Island 13, year 1,500,000 of 1,500,000" and tab.count(css("ol li")) == 38
}
