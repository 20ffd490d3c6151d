import codec
import shading { vec2 }
import test_tabs { BrowserTab, css, role, wait }
import ./land/grid
import ./land/islands { cell_colors, river_named, run_until }
import ./land/landscape { Landscape }
import ./land/rivers { names }
import ./lesson/script { left_alone, saved_with_name }
import ./map_helpers {
  are_tinted, draw, first_great_capture, is_open_ground, place_of, point_at, sample,
}
import ./page_helpers {
  choose, enter_island, enter_name, go_to_year, is_on_map, ledger, open_lesson, open_map,
  open_on_phone, open_without_map, press, raised, reload, rename, rock_soil_and_silt, save, settle,
  theft, when, year,
}

with test_tabs

// The opening island, left alone until year 600,000, as it was saved before rivers could be
// renamed.
const old_file = "Uml2ZXJzIFN0ZWFsaW5nIFJpdmVycywgbGVzc29uIDEKrqek+4SEZj+Jjq3FtWAZIwMNGbAE"

fn at_line_7(tab: BrowserTab) -> BrowserTab {
  open_lesson(tab, codec.from_base64(old_file) else panic("not base64"))
  choose(tab, 7)
  expect tab.count(css("ol li")) == 23 and theft(tab, 1) == "The Willow robs the Sorrel"
  tab
}

test "the Rheidol and the Teifi are in every year, are steps of Undo, and outlast a tilt" {
  set_time_limit(16m)
  tab = at_line_7(open_without_map())
  (usual, pins) = (tab.texts(css("ol li")), tab.texts(css(".count")))
  rename(tab, "Willow", "Rheidol")
  rename(tab, "Sorrel", "Teifi")
  renamed = usual.map(line => line.replace("Willow", "Rheidol").replace("Sorrel", "Teifi"))
  expect is_on_map(tab, "Rheidol") and is_on_map(tab, "Teifi")
  expect tab.texts(css("ol li")) == renamed and tab.texts(css(".count")) == pins
  expect [1, 23].all(line => theft(tab, line) == "The Rheidol robs the Teifi")
  expect theft(tab, 7) == "The Teifi robs the Speedwell"
  expect theft(tab, 22) == "The Rowan robs the Rheidol"
  expect tab.texts(css("#line-22 .colors"))
    == ["They share a mouth, so both have the Rheidol's color."]

  expect when(tab) == "Island 13, year 401,500 of 600,000"
  expect tab.texts(css("[aria-current=true] .pin")) == ["7"]
  expect (tab.attribute(css(".act-marks"), "d") else "") == ""
  expect rock_soil_and_silt(tab) == ["20,610.2", "203.0", "25.8"]

  for (keys, line) in [
    ("ctrl+z", "The Rheidol robs the Sorrel"),
    ("ctrl+z", "The Willow robs the Sorrel"),
    ("ctrl+shift+z", "The Rheidol robs the Sorrel"),
    ("ctrl+shift+z", "The Rheidol robs the Teifi"),
  ] {
    press(tab, keys)
    if line.contains("Willow") { rename(tab, "Willow", "Willow") }
    expect theft(tab, 1) == line and when(tab) == "Island 13, year 401,500 of 600,000"
  }

  press(tab, "b")
  expect year(tab) == "year 402,000" and tab.is_disabled("Redo")
  go_to_year(tab, 42_500)
  expect is_on_map(tab, "Rheidol") and not is_on_map(tab, "Willow")
  press(tab, "t")
  expect raised(tab) == "591.8" and tab.texts(css(".theft")) == ["The Rheidol robs the Teifi"]
  press(tab, "ctrl+z")
  expect tab.texts(css("ol li")) == renamed
}

test "a name is trimmed, refused if it's too long, and shown as it was typed" {
  set_time_limit(16m)
  tab = at_line_7(open_without_map())
  for (river, typed, name) in [("Madder", "  Afon Dŵr ", "Afon Dŵr"), ("Afon Dŵr", "", "Madder")] {
    rename(tab, river, typed)
    expect theft(tab, 3) == "The Heron robs the {name}"
    expect tab.texts(css(".fate"))
      == ["It falls 898 m in 54.0 km, down the {name}, which drains 207 km²."]
  }

  enter_name(tab, "Heron", "Little Blackwater")
  wait(500ms)
  expect tab.texts(role(:alert)) == ["That's 17 characters, and a name can have up to 16."]
  press(tab, "escape")
  expect theft(tab, 3) == "The Heron robs the Madder"

  controls = tab.texts(css(".when, dd, [aria-pressed=true]"))
  tab.press("r")
  tab.type("River", "Heron")
  tab.type("New name", "")
  for key in "shift+u p p e r space shift+b l a c k w a t e r enter".words() { tab.press(key) }
  settle(tab)
  expect theft(tab, 3) == "The Upper Blackwater robs the Madder"
  expect tab.texts(css(".when, dd, [aria-pressed=true]")) == controls

  rename(tab, "Upper Blackwater", "<b>Wey</b>")
  expect theft(tab, 3) == "The <b>Wey</b> robs the Madder" and is_on_map(tab, "<b>Wey</b>")
}

test "the blank Braille cell is no name and makes none different, but a file that has it opens" {
  set_time_limit(16m)
  tab = open_without_map()
  open_lesson(tab, saved_with_name(river_named("Heron"), "\u{2800}"))
  expect tab.count(css("ol li")) == 23 and theft(tab, 3) == "The \u{2800} robs the Madder"
  rename(tab, "\u{2800}", "")
  for (typed, why) in [
    ("\u{2800}", "A name has to be visible, and can't have a tab or another control code in it."),
    ("Madder\u{2800}", "Another river is called the Madder, in this year or another."),
  ] {
    enter_name(tab, "Heron", typed)
    wait(500ms)
    expect tab.texts(role(:alert)) == [why]
    press(tab, "escape")
    expect theft(tab, 3) == "The Heron robs the Madder"
  }
}

test "a file and a reload keep the names, and a new island has the usual ones" {
  set_time_limit(32m)
  tab = at_line_7(open_without_map())
  rename(tab, "Willow", "Rheidol")
  rename(tab, "Sorrel", "Teifi")
  wait(2s)
  file = save(tab)
  expect tab.stored_file("lesson")?.body == file

  enter_island(tab, "1")
  tab.press("r")
  expect tab.texts(css("option")).all(name => names.has(name)) and tab.count(css("option")) > 0
  press(tab, "escape")
  open_lesson(tab, left_alone(1, 243_000))
  expect theft(tab, 4) == "The Teal robs the Willow"
  expect tab.has_text(css("#line-4"), "year 243,000")

  open_lesson(tab, file)
  for is_reloaded in [false, true] {
    if is_reloaded {
      wait(2s)
      reload(tab)
    }

    expect when(tab) == "Island 13, year 401,500 of 600,000"
    expect theft(tab, 1) == "The Rheidol robs the Teifi"
  }
}

test "Rename offers the rivers of the moment shown, once that's ready, even if they share a mouth" {
  set_time_limit(16m)
  var land = Landscape.from_seed(1)
  at_first = land.rivers.all().map(river => Text(names[river.id])).sorted()
  run_until(edit land, 38_500)
  at_last = land.rivers.all().map(river => Text(names[river.id])).sorted()
  expect at_first != at_last and at_last.size > land.rivers.flowing.size

  tab = open_without_map()
  open_lesson(tab, left_alone(1, 38_500))
  for (key, offered) in [("home", at_first), ("end", at_last)] {
    tab.press_in("Timeline", key)
    tab.press("r")
    expect tab.is_visible("Waiting for the map…") and tab.count(css("option")) == 0
    wait(1s)
    expect tab.texts(css("option")) == offered and tab.is_focused("River")
    press(tab, "escape")
  }
}

test "Rename pauses and lets go of the tool, and Cancel or Escape changes nothing" {
  tab = open_without_map()
  point_at(tab, vec2(100, 96))
  tab.pointer_down()
  wait(300ms)
  tab.press("r")
  wait(300ms)
  figures = ledger(tab)
  wait(500ms)
  tab.pointer_up()
  tab.type("River", "Sorrel")
  tab.type("New name", "Teifi")
  if each(true, false) { tab.click("Cancel") } else { tab.press("escape") }
  settle(tab)
  expect ledger(tab) == figures and raised(tab) != "0.0" and is_on_map(tab, "Sorrel")
  expect tab.attribute("Pause", "aria-pressed") == "true"
  press(tab, "ctrl+z")
  expect raised(tab) == "0.0" and tab.is_disabled("Undo")
}

test "a name that can't be used is refused with the reason, and is no step" {
  tab = open_without_map()
  rename(tab, "Juniper", "Rheidol")
  rename(tab, "Sorrel", "Juniper")
  before = tab.screen()
  for (typed, message) in [
    ("heron", "Another river is called the Heron, in this year or another."),
    ("", "You've given this river's old name to another. Rename the Juniper first."),
    ("\u{200B}", "A name has to be visible, and can't have a tab or another control code in it."),
  ] {
    enter_name(tab, "Rheidol", typed)
    expect tab.texts(role(:alert)) == [message] and tab.is_focused("New name")
    press(tab, "escape")
    expect tab.screen() == before
  }

  press(tab, "ctrl+z")
  expect is_on_map(tab, "Rheidol") and is_on_map(tab, "Sorrel")
}

test "a river can be renamed by the keyboard alone, even if R is held" {
  tab = open_without_map()
  tab.focus("Rename")
  tab.key_down("r")
  tab.key_repeat("r")
  tab.key_up("r")
  expect tab.value("New name") == "Amber"
  for key in "j u tab shift+w y e enter".words() { tab.press(key) }
  settle(tab)
  expect is_on_map(tab, "Wye") and not is_on_map(tab, "Juniper") and tab.is_focused("Rename")
}

test "a river can be renamed on a phone, where the longest names still fit" {
  tab = open_on_phone(360, 640)
  open_lesson(tab, left_alone(13, 50_000))
  (wide, wider) = ("W".repeat(16), "﷽".repeat(16))
  for (river, name) in [("Willow", wide), ("Madder", wider)] {
    tab.tap("Rename")
    tab.type("River", river)
    tab.type("New name", name)
    box = tab.bounding_box(css("dialog"))
    expect box.x >= 0.0 and box.x + box.width <= 360.0 and box.y + box.height <= 640.0
    tab.tap("Use this name")
    settle(tab)
  }

  expect theft(tab, 1) == "The {wide} robs the Sorrel" and tab.has_text(css(".fate"), wider)
  expect ["html", "aside", "ol"].all(part => not tab.overflows_horizontally(css(part)))
}

test "the Rheidol's basin has the color that the Willow's had" {
  set_time_limit(16m)
  (tab, (land, capture)) = (open_map(), first_great_capture())
  colors = cell_colors(land.rivers, land.drainage)
  basin = sample(land, cell => colors[cell] == capture.thief and is_open_ground(land, cell))
  open_lesson(tab, left_alone(13, 50_000))
  rename(tab, "Willow", "Rheidol")
  go_to_year(tab, 42_500)
  draw(tab)
  under = grid.cell_under(place_of(tab, css(".name", text: "Rheidol"))) else panic("off the map")
  expect names[capture.thief] == "Willow" and colors[under] == capture.thief
  expect are_tinted(tab, basin, capture.thief)
}
