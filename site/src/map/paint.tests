import test_tabs { TestColor }
import ../land/rivers { river_limit }
import ../map_helpers { brightness, color_of_tint, hue_gap }
import ./tints

fn on_screen(color: Rgb) -> TestColor {
  shown = color.to_srgb() * 255
  TestColor {
    r: shown.r.to_int_clamped(0, 255),
    g: shown.g.to_int_clamped(0, 255),
    b: shown.b.to_int_clamped(0, 255),
  }
}

test "on the most brightly lit slopes, each river's tint keeps its hue, and is darker than a scar" {
  (altitude, steepness) = (each(F32(300), 750, 2000), each(F32(0.05), 0.2, 1))
  slope = vec2(steepness, steepness)
  spot = Spot { altitude, slope, daylight: 1.5, hardness: 0, soil: 0, murk: 0, lake: 0 }
  for river in 0..river_limit {
    at = vec2(100, 100)
    color = on_screen(lit(land(spot, tints.colors[river], at, 1), light(spot, at)))
    expect hue_gap(color, color_of_tint(river)) < 25
    expect max(max(color.r, color.g), color.b) - min(min(color.r, color.g), color.b) > 25
    expect brightness(color) < brightness(on_screen(dry_bed)) - 15
  }
}
