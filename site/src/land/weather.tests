import ./brush { Stroke }
import ./islands { at, two_valleys }
import ./landscape { Landscape }

test "a storm rains where it's called, and then blows over" {
  var stormy = Weather(), calm = Weather()
  stormy.call_storm(center(at(0, 0)))
  expect stormy.rain()[at(0, 0)] == calm.rain()[at(0, 0)] + 14
  expect stormy.rain()[at(15, 0)] == calm.rain()[at(15, 0)]
  for _ in 0..storm_ticks {
    stormy.tick()
    calm.tick()
  }

  expect stormy.rain() == calm.rain()
}

test "a hillside wears faster under a storm" {
  var calm = Landscape(two_valleys(), List.filled(cell_count, 30)), stormy = copy calm
  hillside = at(20, 9)
  stormy.touch(Stroke { tool: :storm, path: [center(hillside)], seconds: 0.1 })
  for _ in 0..5 {
    stormy.tick()
    calm.tick()
  }

  at_first = two_valleys().height(hillside)
  expect at_first - stormy.ground.height(hillside) > (at_first - calm.ground.height(hillside)) * 2
}
