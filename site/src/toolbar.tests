import shading { vec2 }
import test_tabs { BrowserTab, css, open_tab, wait }
import ./land/brush { Stroke }
import ./land/grid { Cell, cell_at, center }
import ./land/islands { run_until }
import ./land/landscape { Landscape }
import ./map_helpers {
  brightness, color_of, drag, draw, is_gray, is_open_ground, is_water, point_at, sample,
}
import ./page_helpers { ledger, open_map, open_without_map, raised }
import ./session

with test_tabs

test "holding the pointer on the sea raises an island there, until it's let go" {
  set_time_limit(16m)
  tab = open_map()
  drag(tab, vec2(232, 20), vec2(232, 20), 3s)
  drag(tab, vec2(128, 96), vec2(128, 96), 0s)
  point_at(tab, vec2(22, 20))
  wait(3s)
  draw(tab)
  expect not is_water(color_of(tab, vec2(231, 19)))
  expect is_water(color_of(tab, vec2(21, 19)))
}

test "a band of hard rock is drawn where it's painted" {
  set_time_limit(16m)
  tab = open_map()
  band = List.filled_by(20, k => vec2(100 + F32(k), 96))
  draw(tab)
  before = band.sum(place => brightness(color_of(tab, place)))
  tab.click("Hard rock")
  expect tab.has_text(css(".hint"), "band of hard rock")
  drag(tab, band[0], band[19], 0s)
  draw(tab)
  expect band.sum(place => brightness(color_of(tab, place))) < before * 9 / 10
}

test "a ring shows the reach of the tool" {
  set_time_limit(16m)
  tab = open_map()
  point_at(tab, vec2(15, 15))
  draw(tab)
  expect brightness(color_of(tab, vec2(2, 15))) > brightness(color_of(tab, vec2(5, 15))) + 50
}

test "a ridge across the rivers holds lakes, in hollows that turn gray" {
  set_time_limit(16m)
  (from, to) = (vec2(120, 60), vec2(120, 130))
  var land = Landscape.from_seed(session.first_seed)
  land.touch(Stroke { tool: :raise, path: [from, to], seconds: 0.1 })
  run_until(edit land, 17_500)
  flooded = sample(land, cell => land.flows[cell] < 5 and lake_depth(land, cell) > 30)
  slopes = sample(land, cell => is_open_ground(land, cell) and lake_depth(land, cell) < -20)

  tab = open_map()
  drag(tab, from, to, 0s)
  wait(3s)
  draw(tab)
  expect flooded.all(cell => is_water(color_of(tab, center(cell))))
  expect slopes.all(cell => is_gray(color_of(tab, center(cell))))
}

// In meters. It's 0 outside a hollow.
fn lake_depth(land: Landscape, cell: Cell) -> Int {
  lake = land.lakes.of(land.drainage, cell) else return 0
  (lake.level - land.ground.height(cell)) / 1000
}

test "the keys pick tools and set the pace" {
  tab = open_tab("/")
  expect tab.texts(css("[aria-pressed=true]")) == ["Raise hills"]
  for key in ["4", "p", "f"] { tab.press(key) }
  expect tab.texts(css("[aria-pressed=true]")) == ["Dig", "Pause", "Faster"]
}

test "each tilt lifts another side" {
  tab = open_without_map()
  for side in ["north", "east", "south", "west"] {
    tab.click("Tilt")
    wait(200ms)
    expect tab.is_visible("The island rises, most of all in the {side}.")
  }
}

test "holding T tilts the island once" {
  tab = open_without_map()
  tab.key_down("t")
  tab.key_repeat("t")
  wait(200ms)
  expect tab.is_visible("The island rises, most of all in the north.")
  expect not tab.is_visible("The island rises, most of all in the east.")
}

test "holding any command's key does just what pressing it does" {
  keys = each(commands.map(command => command.keys.replace("mod", "ctrl")))
  (pressed, held) = (open_without_map(), open_without_map(browser: "other"))

  // Undo and Redo each have two steps to take.
  for tab in [pressed, held] {
    for key in ["t", "t", "t", "t", "ctrl+z", "ctrl+z"] { tab.press(key) }
  }

  pressed.press(keys)
  for key in keys.split('+') { held.key_down(key) }
  wait(200ms)

  // A new island is picked at random, so two tabs don't get the same one.
  once = held.screen()
  expect (once == pressed.screen()) == (keys != "shift+n")
  for _ in 0..3 {
    held.key_repeat(keys.cut_last('+').1 else keys)
    wait(200ms)
    expect held.screen() == once
  }
}

test "without a pointer, the arrows trace a drop and Space uses the tool" {
  set_time_limit(16m)
  (tab, land) = (open_map(), Landscape.from_seed(session.first_seed))
  tab.press("p")
  tab.press("tab")
  expect tab.is_focused(css("canvas")) and tab.is_visible(css(".keys"))

  // The hand starts in the middle of the map, and moves two cells at a time.
  for key in ["right", "right", "down", "left", "down", "down", "up"] { tab.press(key) }
  wait(200ms)
  meters = land.ground.height(cell_at(130, 100)) / 1000 - 9000
  expect tab.has_text(css(".fate"), "It falls {meters} m")

  tab.key_down("space")
  wait(500ms)
  expect raised(tab) != "0.0"

  // It stops when the key is let go, or when the map can no longer hear that.
  if each(true, false) { tab.key_up("space") } else { tab.focus("Tilt") }
  wait(200ms)
  figures = ledger(tab)
  wait(300ms)
  expect ledger(tab) == figures
}

// How bright each cell is from (128, 96) to (158, 96), once Hard rock is picked and used like this.
fn band_after(browser: Str, use_tool: fn(BrowserTab)) -> List<Int> {
  tab = open_map(browser)
  tab.press("p")
  tab.press("2")
  use_tool(tab)
  wait(1s)
  draw(tab)
  band = List.filled_by(31, k => brightness(color_of(tab, center(cell_at(128 + k, 96)))))
  tab.close()
  band
}

test "with Space held, the arrows draw a band of hard rock just as the pointer does" {
  set_time_limit(16m)
  by_keys = band_after("keys", tab => {
    tab.press("tab")
    tab.key_down("space")
    for _ in 0..15 { tab.press("right") }
    tab.key_up("space")
  })

  by_pointer = band_after("pointer", tab => {
    point_at(tab, vec2(128, 96))
    tab.pointer_down()
    point_at(tab, vec2(158, 96))
    tab.pointer_up()
  })

  expect by_keys == by_pointer

  // The hand's ring is in the same place here. Some of the rock was hard already.
  unpainted = band_after("neither", tab => point_at(tab, vec2(158, 96)))
  for stretch in [(0, 4), (16, 21), (21, 26), (26, 31)] {
    (from, to) = stretch
    expect by_keys[from..to].sum() < unpainted[from..to].sum() * 19 / 20
  }
}
