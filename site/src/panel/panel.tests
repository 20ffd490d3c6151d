import shading { vec2 }
import test_tabs { BrowserTab, css, wait }
import ../land/rivers { names }
import ../lesson/naming { names_after }
import ../lesson/script { left_alone }
import ../map_helpers { drag, first_great_capture, point_at }
import ../page_helpers { go_to_year, open_lesson, open_map, open_without_map, raised, theft }

with test_tabs

fn figures(tab: BrowserTab, selector: Str) -> List<Int> {
  tab.texts(css(selector))
    .map(text => text.bytes.filter(c => c.is_digit()).utf8()?.to_int() else panic("no digits"))
}

fn years_in(tab: BrowserTab, time: Duration) -> Int {
  before = figures(tab, ".year")[0]
  wait(time)
  figures(tab, ".year")[0] - before
}

test "the ledger balances, and counts a hill as raised" {
  set_time_limit(16m)
  tab = open_map()
  wait(1s)
  expect raised(tab) == "0.0"
  drag(tab, vec2(100, 90), vec2(120, 90), 500ms)
  [rock, soil, silt, held, starting, added, given] = figures(tab, "dd") else panic("not a ledger")
  expect tab.texts(css("dt")) == ["Rock", "Soil", "Silt", "Total", "At first", "Raised", "Total"]
  expect rock > silt > soil > 0 and added > 0
  expect rock + soil + silt == held and starting + added == given and held == given
}

test "the log names the thief and its victim" {
  set_time_limit(16m)
  (tab, (_, capture)) = (open_map(), first_great_capture())
  wait(200ms)
  expect tab.is_visible("None yet. The rain is working on it.")
  wait(100ms * capture.tick)
  expect tab.texts(css("ol .theft"))
    == ["The {names[capture.thief]} robs the {names[capture.victim]}"]
  expect tab.texts(css("ol small"))
    == ["{capture.area / 16} km² in year {(capture.tick * 500).with_commas()}"]
}

test "the log, the profile and the map all use a lesson's own names" {
  tab = open_without_map()
  own = names_after([("Willow", "Rheidol"), ("Sorrel", "Teifi"), ("Madder", "Afon Dŵr")])
  open_lesson(tab, left_alone(13, 50_000, names: own))
  expect tab.texts(css(".theft")) == ["The Rheidol robs the Teifi"]
  expect tab.texts(css(".fate"))
    == ["It falls 909 m in 54.3 km, down the Afon Dŵr, which drains 339 km²."]
  expect tab.texts(css(".name"))
    == ["Afon Dŵr", "Rheidol", "Heron", "Teifi", "Juniper", "Primrose", "Speedwell"]
}

test "the years follow the pace, outlast a lost GPU, and start again on a new island" {
  set_time_limit(16m)
  tab = open_map()
  wait(200ms)
  expect 9500 <= years_in(tab, 2s) <= 10_500
  tab.click("Faster")
  expect 38_000 <= years_in(tab, 2s) <= 42_000
  tab.click("Pause")
  tab.lose_gpu(missing_for: 1s)
  expect years_in(tab, 3s) == 0

  tab.click("Tilt")
  wait(200ms)
  expect raised(tab) != "0.0"
  tab.click("New island")
  wait(200ms)
  expect figures(tab, ".year") == [0] and raised(tab) == "0.0"
}

test "the Damson has its name back after sharing a mouth, and a tug of war has one line" {
  set_time_limit(64m)
  tab = open_map()
  tab.press("f")
  wait(19s)
  tab.press("f")
  point_at(tab, vec2(203, 52))
  wait_for_year(tab, "402,500")
  expect tab.texts(css(".journey"))[0].contains("down the Damson,")
  wait_for_year(tab, "403,000")
  expect tab.texts(css(".journey"))[0].contains("down the Speedwell,")
  wait_for_year(tab, "404,500")
  expect tab.texts(css(".journey"))[0].contains("down the Damson,")

  lines = tab.texts(css("ol small"))
  expect lines.filter(line => line.contains("year 34") or line.contains("year 35"))
    == ["36 km² in year 340,000"]
}

test "a theft that changes no color says why, for good, in words that fit a phone" {
  set_time_limit(64m)
  tab = open_map()
  tab.resize(360, 740)
  tab.press("f")
  line = "16 The Garnet robs the Speedwell 46 km² in year 512,000 "
    + "They share a mouth, so both have the Gorse's color."
  lines = lines_in_year(tab, 512_000)
  expect lines.has(line) and lines.last() == "1 The Willow robs the Sorrel 49 km² in year 42,500"
  expect lines_in_year(tab, 900_000).has(line)
  expect ["html", "aside", "ol"].all(part => not tab.overflows_horizontally(css(part)))
}

test "the log says that the rivers have settled, from 450,000 years after a line until the next" {
  set_time_limit(64m)
  tab = open_without_map()
  open_lesson(tab, left_alone(13, 2_450_500))
  expect tab.count(css("ol li")) == 41 and theft(tab, 41) == "The Linnet robs the Sloe"
  expect tab.has_text(css("#line-41"), "in year 2,450,500")
  for (wanted, is_settled) in [
    (2_449_000, false),
    (2_449_500, true),
    (2_450_000, true),
    (2_450_500, false),
  ] {
    go_to_year(tab, wanted)
    expect tab.is_visible("The rivers have settled. Tilt the island to wake them.") == is_settled
  }
}

fn lines_in_year(tab: BrowserTab, year: Int) -> List<Text> {
  while figures(tab, ".year")[0] < year { wait(1s) }
  tab.texts(css("ol li"))
}

fn wait_for_year(tab: BrowserTab, year: Str) {
  for _ in 0..100 {
    if tab.texts(css(".year")) == ["year {year}"] { return }
    wait(100ms)
  }

  panic("that year never showed")
}
