// The page's handle on the landscape. Everything behind these functions runs as Wasm, where a tick
// is several times faster than in JavaScript.
import ./land/brush { Side, Stroke }
import ./land/grid { Cell }
import ./land/landscape { Landscape }
import ./map/snapshot { Snapshot }
import ./panel/journey { Journey }
import ./panel/report { Report }

pub unique type World { land: Landscape }

export fn World.new(seed: Int) -> World { World { land: Landscape.from_seed(seed) } }

export fn World.tick(edit self) { @land.tick() }

export fn World.touch(edit self, stroke: Stroke) { @land.touch(stroke) }

export fn World.tilt(edit self, high_side: Side) { @land.tilt(high_side) }

export fn World.snapshot(self) -> Snapshot { Snapshot(@land) }

export fn World.report(self) -> Report { Report(@land) }

export fn World.journey_from(self, cell: Cell) -> Journey? { journey.from(@land, cell) }
