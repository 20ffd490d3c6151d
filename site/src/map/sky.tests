import test_tabs
import ../map_helpers { brightness, color_of, drag, draw }
import ../page_helpers { open_map }

test "a storm is drawn as a cloud above the place, with rain falling from it" with test_tabs {
  set_time_limit(16m)
  (tab, place) = (open_map(), vec2(242, 22))
  tab.click("Storm")
  drag(tab, place, place, 0s)
  draw(tab)
  sea = brightness(color_of(tab, vec2(5, 5)))
  expect brightness(color_of(tab, place + lift)) > sea + 60

  curtain = List.filled_by(40, k => brightness(color_of(tab, place + vec2(F32(k) * 0.3 - 6, -2))))
  expect curtain.any(light => light > sea + 30) and curtain.any(light => light < sea + 10)
}
