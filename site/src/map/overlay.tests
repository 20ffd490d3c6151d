import shading { vec2 }
import test_tabs { css, wait }
import ../land/grid { cell_under }
import ../land/islands { cell_colors }
import ../land/rivers { names }
import ../lesson/naming { names_after }
import ../lesson/script { left_alone }
import ../map_helpers { drag, first_great_capture, place_of }
import ../page_helpers { click_line, go_to_year, open_lesson, open_map, open_without_map, press }

test "each name lies in its own river's basin, and a pin points at the elbow of a capture"
    with test_tabs {
  set_time_limit(16m)
  (tab, (land, capture)) = (open_map(), first_great_capture())
  wait(100ms * (capture.tick + 2))
  colors = cell_colors(land.rivers, land.drainage)
  for river in land.rivers.flowing[..4] {
    place = place_of(tab, css(".name", text: names[river.id]))
    expect colors[cell_under(place) else panic("off the map")] == river.id
  }

  expect tab.texts(css(".count")) == ["1"]
  expect (place_of(tab, css(".marker")) - center(capture.elbow)).length() < 1
}

test "no pin covers a name, on a large screen or a phone" with test_tabs {
  set_time_limit(16m)
  tab = open_without_map()
  open_lesson(tab, left_alone(13, 520_000))
  for number in [1, 3, 4, 7, 8, 12, 16] {
    click_line(tab, number)
    press(tab, "b")
    for (width, height) in [(1366, 768), (360, 740)] {
      tab.resize(width, height)
      (words, pins) = (tab.bounding_boxes(css(".name")), tab.bounding_boxes(css(".marker")))
      expect words.size >= 7 and pins.size == min(number, 5)
      expect pins.all(pin => words.all(name => {
        name.x > pin.x + pin.width
          or pin.x > name.x + name.width
          or name.y > pin.y + pin.height
          or pin.y > name.y + name.height
      }))
    }
  }
}

test "long names keep clear of the pins, each other and the map's edges" with test_tabs {
  set_time_limit(16m)
  tab = open_without_map()
  own = names_after([
    ("Willow", "Upper Blackwater"),
    ("Sorrel", "AFON RHEIDOL DŴR"),
    ("Speedwell", "Северная Двина"),
    ("Juniper", "江".repeat(16)),
    ("Heron", "W".repeat(16)),
    ("Madder", "m".repeat(16)),
  ])

  open_lesson(tab, left_alone(13, 420_000, names: own))
  for number in [1, 3, 4, 7] {
    click_line(tab, number)
    press(tab, "b")
    for (width, height) in [(1366, 768), (360, 740)] {
      tab.resize(width, height)
      (words, pins) = (tab.bounding_boxes(css(".name")), tab.bounding_boxes(css(".marker")))
      map = tab.bounding_box(css("canvas"))
      expect words.size >= 7 and tab.texts(css(".name")).has("Upper Blackwater")
      for name in words {
        expect (words + pins).count(other => other.overlaps(name)) == 1
        expect name.x >= map.x and name.x + name.width <= map.x + map.width
      }
    }
  }
}

test "the scale's 10 km are as long as 40 cells" with test_tabs {
  tab = open_without_map()
  for (width, height) in [(1366, 768), (360, 740)] {
    tab.resize(width, height)
    (canvas, ruler) = (tab.bounding_box(css("canvas")), tab.bounding_box(css(".ruler")))
    cells = ruler.width / min(canvas.width / 256.0, canvas.height / 192.0)
    expect (cells - 40.0).abs() < 0.5 and tab.texts(css(".note")) == ["0", "10 km"]
  }
}

test "the spoil in the northwest sea is labeled, from the first dig on" with test_tabs {
  (tab, label) = (open_without_map(), "Dug spoil is dumped here")
  open_lesson(tab, left_alone(13, 500))
  drag(tab, vec2(100, 70), vec2(100, 90), 0s)
  expect not tab.is_visible(label)
  tab.press("4")
  drag(tab, vec2(100, 70), vec2(100, 90), 0s)
  place = place_of(tab, css(".spoil"))
  expect tab.is_visible(label) and place.x < 32 and place.y < 16
  go_to_year(tab, 0)
  expect not tab.is_visible(label)
}
