import shading { vec2 }
import test_tabs { css, wait }
import ../land/grid { Cell, cell_at, center }
import ../land/landscape { Landscape }
import ../land/reach
import ../land/rivers { names }
import ../map_helpers { color_of, draw, is_water, point_at, sample }
import ../page_helpers { open_map, open_without_map, settle, year }
import ../session

fn km_from(land: Landscape, start: Cell) -> F64 {
  var cells = 0.0
  for cell in land.drainage.path_from(start) {
    cells += F64((center(land.drainage.next[cell]) - center(cell)).length())
  }

  cells / 4.0
}

test "the profile follows the largest river, or the drop under the pointer, which is traced in gold"
    with test_tabs {
  set_time_limit(16m)
  (tab, land) = (open_map(), Landscape.from_seed(session.first_seed))
  tab.click("Pause")
  wait(200ms)
  [largest, second, ..] = land.rivers.flowing else panic("too few rivers")
  expect tab.has_text(css(".fate"), "down the {names[largest.id]}")

  start = land.drainage.heart_of_valley(second.end)
  path = land.drainage.path_from(start)
  point_at(tab, center(start))
  draw(tab)
  (meters, km) = (land.ground.height(start) / 1000 - 9000, km_from(land, start))
  expect tab.texts(css(".fate")) == [
    "It falls {meters} m in {km.to_fixed(1)} km, down the {names[second.id]}, which drains {second.area / 16} km².",
  ]

  (frame, ground) = (tab.bounding_box(css(".profile")), tab.bounding_boxes(css(".profile path"))[0])
  expect (ground.height / frame.height - F64(meters) / 900.0).abs() < 0.02

  expect tab.texts(css(".heights span")) == ["900 m", "450 m", "0 m"]
  expect tab.texts(css(".distances span"))
    == ["0 km", "{(km / 2.0).to_fixed(1)} km", "{km.to_fixed(1)} km"]

  traced = color_of(tab, reach.bed(land.drainage, path[30]))
  expect traced.r > 200 and traced.r > traced.b + 40
  expect is_water(
    color_of(tab, reach.bed(land.drainage, land.drainage.heart_of_valley(largest.end)))
  )
}

test "a drop's diagonal steps count as longer than its straight ones" with test_tabs {
  set_time_limit(16m)
  tab = open_map()
  tab.click("Pause")
  wait(200ms)
  point_at(tab, vec2(143.5, 26.5))
  wait(200ms)

  // It takes eight steps of 354 m, and no others.
  expect tab.has_text(css(".fate"), " m in 2.8 km,")
}

test "wherever a drop falls, its distance is the length of its way on the map" with test_tabs {
  set_time_limit(16m)
  (tab, land) = (open_map(), Landscape.from_seed(session.first_seed))
  tab.click("Pause")
  for start in sample(land, _ => true) {
    point_at(tab, center(start))
    wait(200ms)
    shown = tab.texts(css(".fate"))[0].words().list()[5].to_float() else panic("no distance")
    expect (shown - km_from(land, start)).abs() < 0.051
  }
}

test "a drop that starts above 900 m has its own height at the top of its profile" with test_tabs {
  tab = open_without_map()
  tab.press("t")
  wait(200ms)
  expect tab.texts(css(".heights span")) == ["989 m", "494 m", "0 m"]
  expect tab.has_text(css(".fate"), "It falls 989 m in")
}

test "a drop in a gully goes down a nameless stream, and one in a small river names it"
    with test_tabs {
  set_time_limit(16m)
  tab = open_without_map()
  for (cell, fate) in [
    (cell_at(30, 96), "It falls 202 m in 1.3 km, down a nameless stream to the sea."),
    (cell_at(28, 80), "It falls 197 m in 0.9 km, down the Ember, which drains 6 km²."),
  ] {
    point_at(tab, center(cell))
    settle(tab)
    expect year(tab) == "year 0" and tab.texts(css(".fate")) == [fate]
  }
}
