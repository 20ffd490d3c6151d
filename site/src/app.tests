import shading { vec2 }
import test_tabs { css, open_tab, wait }
import ./land/grid { cells_within, center }
import ./land/landscape { Landscape }
import ./land/reach
import ./lesson/script { Script, left_alone }
import ./map_helpers {
  are_tinted, brightness, color_of, draw, first_great_capture, is_open_ground, is_water,
  mean_brightness, rise_to_southeast, sample, sample_dry_bed, sample_valley,
}
import ./page_helpers {
  open_lesson, open_map, open_on_phone, open_without_map, press, raised, rename, save, settle,
  theft, year,
}

with test_tabs

test "a browser without a GPU is told so" {
  expect open_tab("/").is_visible("This map needs a browser that has WebGPU.")
}

test "the README's first lesson runs as shown" {
  set_time_limit(16m)
  tab = open_map()
  wait(9s)
  expect tab.texts(css("ol li")) == ["1 The Willow robs the Sorrel 49 km² in year 42,500"]
  page_helpers.choose(tab, 1)
  expect year(tab) == "year 42,000"
  press(tab, "b")
  expect year(tab) == "year 42,500"
  rename(tab, "Willow", "Rheidol")
  expect theft(tab, 1) == "The Rheidol robs the Sorrel"
  press(tab, "t")
  expect raised(tab) == "591.8"
  press(tab, "ctrl+z")
  expect raised(tab) == "0.0" and Script.from_file(save(tab)) is not none
  expect tab.downloads()[0].name == "Island 13, year 42,500.lesson"
}

test "the island stands in the sea, lit from the northwest, with its hard rock darker" {
  set_time_limit(16m)
  (tab, land) = (open_map(), Landscape.from_seed(session.first_seed))
  draw(tab)
  expect is_water(color_of(tab, vec2(5, 5))) and is_water(color_of(tab, vec2(250, 186)))

  sunny = sample(land, cell => rise_to_southeast(land, cell) > 150)
  shaded = sample(land, cell => rise_to_southeast(land, cell) < -150)
  expect mean_brightness(tab, sunny) > mean_brightness(tab, shaded) + 50

  // Tints differ in brightness, so the rocks are compared within one basin.
  end = land.rivers.flowing[0].end
  soft = sample(
    land,
    cell => land.drainage.end[cell] == end
      and is_open_ground(land, cell)
      and land.hardness[cell] < 40,
  )
  hard = sample(
    land,
    cell => land.drainage.end[cell] == end
      and is_open_ground(land, cell)
      and land.hardness[cell] > 70,
  )
  expect mean_brightness(tab, soft) > mean_brightness(tab, hard) + 10
}

test "each large basin is tinted in its river's color" {
  set_time_limit(16m)
  (tab, land) = (open_map(), Landscape.from_seed(session.first_seed))
  draw(tab)
  largest = land.rivers.flowing[..4]
  for river in largest {
    cells =
      sample(land, cell => land.drainage.end[cell] == river.end and is_open_ground(land, cell))
    expect are_tinted(tab, cells, river.id)
  }
}

test "water is drawn where the rivers run, and not on open ground" {
  set_time_limit(16m)
  (tab, land) = (open_map(), Landscape.from_seed(session.first_seed))
  draw(tab)
  rivers = sample(land, cell => land.drainage.areas[cell] > 1500)
  expect rivers.all(cell => is_water(color_of(tab, reach.bed(land.drainage, cell))))
  dry = sample(land, cell => is_open_ground(land, cell))
  expect not dry.any(cell => is_water(color_of(tab, center(cell))))
}

test "a capture turns the valley the thief's color, and leaves a pale scar" {
  set_time_limit(16m)
  (land, capture) = first_great_capture()
  (valley, dry_bed) = (sample_valley(land, capture.elbow), sample_dry_bed(land))

  tab = open_map()
  wait(100ms * (capture.tick - 10))
  draw(tab)
  expect are_tinted(tab, valley, capture.victim)
  expect dry_bed.all(place => brightness(color_of(tab, place)) < 180)

  wait(4s)
  draw(tab)
  expect are_tinted(tab, valley, capture.thief) and not are_tinted(tab, valley, capture.victim)
  expect dry_bed.all(place => brightness(color_of(tab, place)) > 180)
}

test "the thief's color takes a moment to reach the far end of the valley" {
  set_time_limit(16m)
  (tab, (land, capture)) = (open_map(), first_great_capture())
  far = sample(
    land,
    cell => is_open_ground(land, cell)
      and (land.drainage.path_from(cell).find(capture.elbow) else 0) > 35,
  )
  wait(100ms * (capture.tick + 1))
  draw(tab)
  expect tab.count(css("ol li")) == 1 and are_tinted(tab, far, capture.victim)
}

test "silt clouds the sea at the rivers' mouths" {
  set_time_limit(16m)
  (tab, (land, capture)) = (open_map(), first_great_capture())
  offshore = land.drainage.order.filter(
    cell => cells_within(center(cell), 2).all(near => land.drainage.is_sea(near))
  )
  plume = center(offshore.max_by(cell => land.ground.silt[cell]) else panic("no sea"))
  draw(tab)
  clear = color_of(tab, plume)
  wait(100ms * capture.tick)
  draw(tab)
  expect color_of(tab, plume).r > clear.r + 30
}

test "the map comes back after the GPU is lost" {
  set_time_limit(16m)
  tab = open_map()
  tab.lose_gpu(missing_for: 1s)
  wait(3s)
  draw(tab)
  expect is_water(color_of(tab, vec2(5, 5)))
}

test "the page fits a phone" {
  set_time_limit(16m)
  tab = open_map()
  tab.resize(360, 740)
  wait(200ms)
  expect not tab.overflows_horizontally(css("html"))
    and not tab.overflows_horizontally(css(".segmented"))
  expect tab.bounding_box(css("canvas")).height >= 250.0
}

test "at 1366 by 768, the whole map and all the controls are in view" {
  tab = open_without_map()
  tab.resize(1366, 768)
  open_lesson(tab, left_alone(13, 50_000))
  boxes =
    tab.bounding_boxes(css("canvas, .toolbar button, .toolbar input:not([type=file]), ol, dl"))
  expect boxes.size == 23 and boxes[0].height > 560.0
  expect boxes.all(box => box.x >= 0.0 and box.x + box.width <= 1366.0)
  expect boxes.all(box => box.y >= 0.0 and box.y + box.height <= 768.0)
}

test "in any window of at least 320 by 320, the map is 240 pixels high, and the controls can be reached" {
  set_time_limit(16m)
  tab = open_without_map()
  open_lesson(tab, left_alone(13, 50_000))
  for width in [320, 340, 576, 577, 896, 897, 1100, 2560] {
    for height in [320, 480, 481, 560, 1400] {
      tab.resize(width, height)
      canvas = tab.bounding_box(css("canvas"))
      expect min(canvas.height, canvas.width * 192.0 / 256.0) >= 240.0
      expect not tab.overflows_horizontally(css("html"))
      for control in ["Timeline", "After", "Storm", "Undo", "Go", css("ol button")[..]] {
        tab.hover(control)
        box = tab.bounding_box(control)
        expect 0.0 < box.y + box.height / 2.0 < F64(height)
      }
    }
  }

  tab.resize(320, 320)
  tab.click("Rename")
  tab.type("New name", "Wye")
  tab.click("Use this name")
  settle(tab)
}

test "on a large phone held sideways, there's a map, and a finger reaches it and the controls" {
  set_time_limit(16m)
  (width, height) = each((915, 412), (915, 330), (932, 340))
  tab = open_on_phone(width, height)
  open_lesson(tab, left_alone(13, 50_000))
  expect tab.bounding_box(css("canvas")).height >= 240.0
  tab.tap(css("canvas"))
  tab.tap("Save lesson")
  settle(tab)
  acts = Script.from_file(tab.downloads()[0].body)?.acts.values() else panic("it's refused")
  :stroke(hill, _) = acts[0] else panic("it's no stroke")
  expect (hill.path[0] - vec2(128, 96)).length() < 1 and raised(tab) != "0.0"

  tab.tap("Undo")
  tab.tap("Timeline")
  settle(tab)
  expect raised(tab) == "0.0" and year(tab) == "year 25,000"
  tab.tap(css("ol button"))
  settle(tab)
  expect year(tab) == "year 42,000" and tab.bounding_box(css("canvas")).y == 0.0
}

test "on a phone, choosing a line brings back the map, and a finger can flip it and drag the timeline" {
  tab = open_on_phone(360, 640)
  open_lesson(tab, left_alone(13, 50_000))
  tab.tap(css("ol button"))
  settle(tab)
  expect tab.bounding_box(css("canvas")).y == 0.0 and tab.bounding_box("After").y < 600.0
  tab.tap("After")
  settle(tab)
  expect year(tab) == "year 42,500"

  tab.finger_down("Timeline", tab.bounding_box("Timeline").width * 0.83, 16.0)
  tab.finger_move("Timeline", 1.0, 16.0)
  tab.finger_up()
  settle(tab)
  expect year(tab) == "year 0"
}

test "the keyboard reaches every control, and then the log" {
  tab = open_without_map()
  open_lesson(tab, left_alone(13, 50_000))
  tab.focus(css("canvas"))
  controls = "Timeline,Before,After,Raise hills,Hard rock,Soft rock,Dig,Storm,Pause,Faster,Tilt,"
    + "New island,Rename,Undo,Redo,Save lesson,Open lesson,Island,Go"
  for control in controls.split(',').list() + [css("ol")[..], css("ol button")[..]] {
    tab.press("tab")
    expect tab.is_focused(control)
  }

  press(tab, "enter")
  expect year(tab) == "year 42,000"
}
