import ../land/brush { Stroke }
import ../land/grid { cell_at, center }
import ../land/islands { at, island, run_until, two_valleys }

test "a river is drawn unbroken through a lake" {
  land = Landscape(island(["9999999", "9823421", "9999999"]), List.filled(cell_count, 0))
  pieces = overflows(land).map(stream => stream.reach)
  expect pieces.last()?.start == bed(land.drainage, at(2, 1))
  expect pieces.first()?.end == bed(land.drainage, at(4, 1))
}

test "the bed below a dam shows as a scar only once the lake has stopped spilling into it" {
  var land = Landscape(two_valleys(), List.filled(cell_count, 30))
  land.tilt(:west)  // Otherwise the lake would spill over the head of the valley.
  land.touch(Stroke { tool: :raise, path: [center(at(26, 6))], seconds: 0 })
  expect land.drainage.is_in_hollow(at(10, 6))
    and dry_beds(land).all(dry => dry.reach.start.x < 130)

  land.touch(Stroke { tool: :dig, path: [center(at(14, 6)), center(at(14, 16))], seconds: 0.1 })
  expect dry_beds(land).any(dry => dry.reach.start.x > 130)
}

test "a theft shows a scar, though its old course is at once part of a larger stream" {
  set_time_limit(5m)
  var land = Landscape.from_seed(2)
  run_until(edit land, 414_000)
  elbow = cell_at(125, 46)
  last_step = Reach(land.drainage, elbow, land.drainage.areas[elbow])
  land.tick()
  expect land.captures.latest.first()?.elbow == elbow
  expect Snapshot(land).scars.has(DryBed { reach: last_step, age: 0 })
}
