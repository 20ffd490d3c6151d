import test_tabs { BrowserTab, css, wait }
import ./land/grid { cell_at, center }
import ./land/islands { river_named }
import ./lesson/script { busy_file, left_alone, tilted }
import ./map_helpers {
  are_tinted, brightness, color_of, draw, first_great_capture, place_of, point_at, sample_dry_bed,
  sample_valley,
}
import ./page_helpers {
  choose, go_to_year, ledger, open_lesson, open_map, open_without_map, press, raised,
  rock_soil_and_silt, settle, when, year,
}

with test_tabs

test "the timeline steps 500 years with its arrow keys, and ends at the latest year reached" {
  tab = open_without_map()
  open_lesson(tab, left_alone(13, 5000))
  tab.click("Pause")
  tab.focus("Timeline")
  for (keys, shown) in [
    (["right"], "5,000"),
    (["left", "left", "left"], "3,500"),
    (["right"], "4,000"),
  ] {
    for key in keys { tab.press(key) }
    settle(tab)
    expect year(tab) == "year {shown}" and when(tab) == "Island 13, year {shown} of 5,000"
    expect tab.attribute("Pause", "aria-pressed") == "true"
  }
}

// The year at which each mark of one kind stands.
fn marked_years(tab: BrowserTab, kind: Str) -> List<Int> {
  path = tab.attribute(css(".{kind}-marks"), "d") else ""
  path.split('M').list().filter_map(mark => mark.cut(' ').0.to_int()).map(ticks => ticks * 500)
}

test "the timeline marks captures and acts, and can be dragged to one" {
  set_time_limit(16m)
  tab = open_without_map()
  open_lesson(tab, left_alone(13, 50_000))
  expect marked_years(tab, "capture") == [42_500] and marked_years(tab, "act").is_empty()
  (track, mark) = (tab.bounding_box("Timeline"), tab.bounding_box(css(".capture-marks")))
  tab.point_at("Timeline", track.width - 8.0, 16.0)
  tab.pointer_down()
  tab.point_at("Timeline", mark.x + mark.width / 2.0 - track.x, 16.0)
  tab.pointer_up()
  settle(tab)
  expect year(tab) == "year 42,500"
  press(tab, "t")
  expect marked_years(tab, "act") == [42_500] and when(tab) == "Island 13, year 42,500 of 42,500"
}

test "playing from the past repeats an act, and then carries on" {
  set_time_limit(16m)
  tab = open_map()
  wait(500ms)
  tab.press("t")
  wait(500ms)
  press(tab, "p")
  (end, figures) = (tab.value("Timeline"), ledger(tab))
  expect raised(tab) != "0.0"
  go_to_year(tab, 0)
  expect raised(tab) == "0.0"

  tab.press("p")
  for _ in 0..20 {
    if tab.value("Timeline") != end { wait(100ms) }
  }

  expect ledger(tab) == figures and tab.attribute("Timeline", "max") == end
  wait(500ms)
  expect tab.value("Timeline") != end and tab.attribute("Timeline", "max") == tab.value("Timeline")
}

// How many lines the log has, and the numbers of those that aren't dimmed.
fn log(tab: BrowserTab) -> (Int, List<Text>) {
  (tab.count(css("ol li")), tab.texts(css("li:not(.to-come) .pin")))
}

fn pins(tab: BrowserTab) -> List<Text> { tab.texts(css(".count")) }

test "the long lesson can be looked back over, and a tilt in its past can be undone" {
  set_time_limit(32m)
  tab = open_without_map()
  open_lesson(tab, left_alone(13, 1_500_000))
  expect log(tab).1 == List.filled_by(38, k => "{38 - k}")
  expect pins(tab) == ["34", "35", "36", "37", "38"] and tab.is_disabled("Before")

  choose(tab, 1)
  expect tab.texts(css("[aria-current=true] .theft")) == ["The Willow robs the Sorrel"]
  before = tab.screen()
  expect (year(tab), log(tab), pins(tab)) == ("year 42,000", (38, []), ["1"])
  press(tab, "b")
  expect (year(tab), log(tab), pins(tab)) == ("year 42,500", (38, ["1"]), ["1"])
  expect tab.texts(css(".flip [aria-pressed=true]")) == ["After"]
  press(tab, "b")
  expect tab.screen() == before and when(tab) == "Island 13, year 42,000 of 1,500,000"

  go_to_year(tab, 300_000)
  expect rock_soil_and_silt(tab) == ["20,667.6", "145.7", "25.7"] and tab.is_disabled("After")
  expect log(tab) == (38, ["4", "3", "2", "1"]) and pins(tab) == ["1", "2", "3", "4"]
  go_to_year(tab, 401_500)
  expect log(tab).1[0] == "6"
  press(tab, "right")
  expect tab.texts(css("li:not(.to-come) .theft"))[0] == "The Sorrel robs the Speedwell"
  go_to_year(tab, 1_500_000)
  expect rock_soil_and_silt(tab) == ["20,168.7", "652.2", "18.1"]

  go_to_year(tab, 200_000)
  for is_undone in [true, false] {
    press(tab, "t")
    expect raised(tab) == "615.5" and when(tab) == "Island 13, year 200,000 of 200,000"
    expect tab.is_visible("The island rises, most of all in the north.")
    expect log(tab).0 == 1 and tab.is_disabled("Redo")
    if is_undone {
      press(tab, "ctrl+z")
      expect raised(tab) == "0.0" and when(tab) == "Island 13, year 200,000 of 1,500,000"
      expect log(tab).0 == 38 and tab.is_enabled("Redo")
    }
  }

  expect not tab.is_visible("The island rises, most of all in the east.")
}

test "Before and After show the stolen valley in each color at once, and its scar only after" {
  set_time_limit(16m)
  (tab, (land, capture)) = (open_map(), first_great_capture())
  (valley, dry_bed) = (sample_valley(land, cell_at(115, 47)), sample_dry_bed(land))

  open_lesson(tab, left_alone(13, 50_000))
  choose(tab, capture.number)
  for side in ["Before", "After", "Before"] {
    tab.click(side)
    draw(tab)
    expect (place_of(tab, css(".marker")) - center(cell_at(115, 47))).length() < 1
    expect are_tinted(tab, valley, river_named(if side == "After" { "Willow" } else { "Sorrel" }))
    expect dry_bed.all(place => (brightness(color_of(tab, place)) > 180) == (side == "After"))
  }
}

test "a line lights up as the past is played, and the log scrolls to it" {
  set_time_limit(16m)
  tab = open_map()
  open_lesson(tab, left_alone(13, 600_000))
  go_to_year(tab, 401_000)
  (count, lit) = log(tab)
  expect count > 16 and lit[0] == "6"
  tab.press("p")
  for _ in 0..10 {
    if log(tab).1[0] == "6" { wait(100ms) }
  }

  expect year(tab) == "year 402,000" and log(tab) == (count, ["7"] + lit)
  (list, line) = (tab.bounding_box(css("ol")), tab.bounding_box(css("#line-7")))
  expect line.y > list.y - 1.0 and line.y + line.height < list.y + list.height + 1.0
}

test "a log of over 100 lines draws only some, and still reaches its first and its last" {
  set_time_limit(32m)
  tab = open_without_map()
  open_lesson(tab, busy_file(1200))
  count = marked_years(tab, "capture").size
  expect count > 100 and log(tab).0 < 60 and log(tab).1[0] == "{count}"
  tab.press_in("Timeline", "home")
  settle(tab)
  (list, first) = (tab.bounding_box(css("ol")), tab.bounding_box(css("#line-1")))
  expect first.y > list.y - 1.0 and first.y + first.height < list.y + list.height + 1.0
  choose(tab, 2)
  expect pins(tab).last() == "2"
}

// The words and the km² of each line of one year.
fn thefts_in(tab: BrowserTab, wanted: Str) -> List<(Text, Int)> {
  (thefts, details) = (tab.texts(css(".theft")), tab.texts(css(".words small")))
  var found = List<(Text, Int)>()
  for k, detail in details {
    km = detail.strip_suffix(" km² in year {wanted}")?.to_int() else continue
    found.push((thefts[k], km))
  }

  found
}

test "the Madder's valley comes out of a tilt's hollow as the Heron's, with a line, a pin and a mark" {
  set_time_limit(16m)
  tab = open_without_map()
  open_lesson(tab, tilted(13, 100_000))
  expect thefts_in(tab, "20,500") == [("The Iris robs the Speedwell", 95)]
  expect thefts_in(tab, "31,500") == [("The Heron robs the Madder", 153)]
  expect thefts_in(tab, "75,000") == [("The Copper robs the Sorrel", 48)]
  expect not tab.texts(css(".theft")).has("The Madder robs the Madder")
  expect marked_years(tab, "capture").has(31_500)

  tab.click(css(".words small", text: "153 km² in year 31,500"))
  point_at(tab, center(cell_at(100, 125)))
  settle(tab)
  expect tab.has_text(css(".fate"), "into a closed hollow")
  press(tab, "b")
  expect tab.has_text(css(".fate"), "down the Heron, which drains 294 km²")
  expect tab.texts(css(".count")).has(tab.texts(css("[aria-current=true] .pin"))[0])
}

test "a tilt's own line has its Before and its After in one year, on each side of the tilt" {
  set_time_limit(16m)
  tab = open_without_map()
  open_lesson(tab, tilted(4, 110_000, in_year: 10_000))
  expect rock_soil_and_silt(tab) == ["22,074.9", "61.0", "35.6"] and log(tab).0 == 21
  expect tab.texts(css("#line-20, #line-21")) == [
    "21 The Amber robs the Madder 27 km² in year 48,000",
    "20 The Amber robs the Madder 76 km² in year 48,000",
  ]
  expect tab.texts(css("#line-1")) == ["1 The Madder robs the Mint 3 km² in year 10,000"]

  choose(tab, 1)
  expect (year(tab), raised(tab), log(tab)) == ("year 10,000", "0.0", (21, []))
  press(tab, "b")
  expect (year(tab), raised(tab), log(tab)) == ("year 10,000", "597.1", (21, ["1"]))
}
