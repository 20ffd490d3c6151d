import test_tabs { css, wait }
import ../land/grid { cell_under }
import ../looking { first_great_capture, open_map, place_of }

test "each name lies in its own river's basin, and a pin points at the elbow of a capture"
    with test_tabs {
  set_time_limit(16m)
  (tab, (land, capture)) = (open_map(), first_great_capture())
  wait(100ms * (capture.tick + 2))
  owners = land.rivers.owners(land.drainage)
  for river in land.rivers.flowing[..4] {
    place = place_of(tab, css(".name", text: names[river.id]))
    expect owners[cell_under(place) else panic("off the map")] == river.id
  }

  expect tab.texts(css(".count")) == ["1"]
  expect (place_of(tab, css(".marker")) - center(capture.elbow)).length() < 1
}
