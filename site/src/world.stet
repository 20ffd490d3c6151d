// The page's handle on the landscape. Everything behind these functions runs as Wasm, where a tick
// is several times faster than in JavaScript.
import ./land/landscape { Landscape }
import ./map/snapshot { Snapshot }

pub unique type World { land: Landscape }

export fn World.new(seed: Int) -> World { World { land: Landscape.from_seed(seed) } }

export fn World.tick(edit self) { @land.tick() }

export fn World.snapshot(self) -> Snapshot { Snapshot(@land) }
