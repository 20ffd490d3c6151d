// The whole world, and the order in which things happen to it. Nothing here needs a GPU.
import ./brush { Side, Stroke }
import ./captures { Captures, PackedCaptures }
import ./drainage { Drainage }
import ./erosion { Hardness }
import ./grid { PerCell, cell_count }
import ./ground { Ground, PackedGround, meter, sea_level }
import ./lakes { Lakes }
import ./packing { Packed }
import ./plateau { Plateau }
import ./rivers { PackedRivers, Rivers, has_no_trade }
import ./scars { Scars, diversions, leaves_channel }
import ./sea
import ./weather { Weather, steady_rain }

pub const years_per_tick = 500

// `flows` is how much water crosses each cell, in cells' worth of steady rain.
pub type Landscape {
  pub readonly ground: Ground,
  pub readonly hardness: PerCell<Hardness>,
  pub readonly drainage: Drainage,
  pub readonly lakes: Lakes,
  pub readonly flows: PerCell<Int>,
  pub readonly rivers: Rivers,
  pub readonly captures: Captures,
  pub readonly scars: Scars = Scars(),
  pub readonly weather: Weather = Weather(),
  pub readonly ticks: Int = 0,
}
  // The basins are always those of the ground as it is now.
  claim every cell in 0..cell_count { @drainage.heights[cell] == @ground.height(cell) }
  claim identical(@drainage, Drainage(@ground.heights()))
  // So are the rivers, and a basin of 3 km² has a name unless they've run out.
  claim @rivers.fit(@drainage) and @rivers.name_large_basins(@drainage)
  // These hold of a tick, a stroke and a tilt alike.
  claim every pub method { @has_marked_thefts(old @captures, old @drainage) }
  claim every pub method { @has_marked_turns(old @drainage, old @lakes) }
  claim every pub method {
    @has_noted_colors(old @captures, old @rivers) and @captures.has_all_since(old @captures)
  }
  claim every pub method {
    has_no_trade(old @rivers.valleys, @rivers.valleys, @drainage)
  }

pub fn Landscape.new(take ground: Ground, take hardness: PerCell<Hardness>) -> Landscape {
  drainage = Drainage(ground.heights())
  lakes = Lakes(drainage)
  flows = lakes.flows(drainage, steady_rain())
  rivers = Rivers(drainage)
  captures = Captures(rivers)
  Landscape { ground, hardness, drainage, lakes, flows, rivers, captures }
}

pub fn Landscape.from_seed(seed: Int) -> Landscape {
  plateau = Plateau(seed)
  Landscape(Ground(plateau.rock()), plateau.hardness())
}

pub fn Landscape.tick(edit self) {
  claim @ground.raised == old @ground.raised and @ground.starting == old @ground.starting

  @undergo(:rain)
}

pub fn Landscape.touch(edit self, stroke: Stroke) {
  claim @ground.starting == old @ground.starting
  claim stroke.tool == :raise or @ground.raised == old @ground.raised

  @undergo(:stroke(stroke))
}

pub fn Landscape.tilt(edit self, high_side: Side) {
  claim @ground.starting == old @ground.starting

  @undergo(:tilt(high_side))
}

type Force = rain | stroke(Stroke) | tilt(Side)

// Changes the ground, and brings all that follows from it up to date. That's one method, since the
// type's claims don't hold again until the rivers have followed, and no other can be called till
// then.
fn Landscape.undergo(edit self, force: Force) {
  match force {
    :rain => {
      erosion.erode(edit @ground, @drainage, @lakes, @flows, @hardness)
      erosion.cut_rims(edit @ground, @lakes, @flows, @hardness)
      sea.drift(edit @ground, @drainage, @ticks)
      @weather.tick()
      @ticks += 1
    }
    :stroke(stroke) => stroke.apply(edit @ground, edit @hardness, edit @weather)
    :tilt(high_side) => brush.tilt(edit @ground, high_side)
  }

  before = replace(edit @drainage, Drainage(@ground.heights()))
  @rivers.follow(@drainage)
  lakes_before = replace(edit @lakes, Lakes(@drainage))
  @flows = @lakes.flows(@drainage, @weather.rain())

  turns = @captures.follow(before, @drainage, @rivers, @ticks)
  diverted = diversions(turns, before, lakes_before, @drainage)
  @scars.follow(diverted, before, @drainage, @ground.soil, @ticks)
}

// Each line that the log has gained is pinned above 40 m, where its old course now has a scar.
spec fn Landscape.has_marked_thefts(self, log: Captures, before: Drainage) -> Bool {
  every line in @captures.latest {
    log.latest.has(line)
      or (line.tick == @ticks
        and @ground.height(line.elbow) > sea_level + 40 * meter
        and @scars.mark(line.elbow, before)
        and @scars.run_on(line.elbow, before, @drainage))
  }
}

// Each line that the log has gained has the color that its victim showed, and its thief now shows.
// It never has that of a stream which has only inherited the victim's name.
spec fn Landscape.has_noted_colors(self, log: Captures, before: Rivers) -> Bool {
  every line in @captures.latest {
    log.latest.has(line)
      or (@rivers.shows(line.thief, line.thief_color)
        and if log.ownership.has_lost_name(line.victim, line.elbow, @drainage) {
          line.victim_color == line.victim
        } else {
          before.shows(line.victim, line.victim_color)
        })
  }
}

// Each channel that a stream has left for another basin has a scar, whether or not it has a line.
spec fn Landscape.has_marked_turns(self, before: Drainage, lakes: Lakes) -> Bool {
  every cell in 0..cell_count {
    if leaves_channel(before, lakes, @drainage, cell) {
      @scars.mark(cell, before) and @scars.run_on(cell, before, @drainage)
    }
  }
}

// A landscape that's put away for later, in a small part of its memory. Its drainage is left out,
// since that follows from the ground. Its flows are nearly the drainage's areas, so `extra_flows`
// has only what storms and lakes add.
pub type PackedLandscape {
  ground: PackedGround,
  hardness: Packed,
  lakes: Lakes,
  extra_flows: Packed,
  rivers: PackedRivers,
  captures: PackedCaptures,
  scars: Scars,
  weather: Weather,
  ticks: Int,
  pub readonly original: ProofOnly<Landscape>,
}
  claim identical(@ground.original, @original.ground)
    and @hardness.unpack() == @original.hardness.map(points => Size(points))
  claim identical(@lakes, @original.lakes) and @extra_flows.unpack() == @original.extra_flows()
  claim identical(@rivers.original, @original.rivers)
  claim identical(@captures.original, @original.captures) and identical(@scars, @original.scars)
  claim identical(@weather, @original.weather) and @ticks == @original.ticks

fn Landscape.extra_flows(self) -> PerCell<Size> {
  List.filled_by(cell_count, cell => @flows[cell] - @drainage.areas[cell])
}

// The rock changes slowly, so it's smaller if it's given an earlier moment of the same island.
pub fn Landscape.pack(self, like: Frozen<PackedLandscape>? = none) -> PackedLandscape {
  claim identical(result.original, self)

  PackedLandscape {
    ground: @ground.pack(like?.ground),
    hardness: Packed(@hardness.map(points => Size(points)), like: like?.hardness),
    lakes: @lakes,
    extra_flows: Packed(@extra_flows()),
    rivers: @rivers.pack(),
    captures: @captures.pack(),
    scars: @scars,
    weather: @weather,
    ticks: @ticks,
    original: proof_only(self),
  }
}

pub fn PackedLandscape.unpack(self) -> Landscape {
  claim identical(result, @original)

  (ground, extra_flows) = (@ground.unpack(), @extra_flows.unpack())
  drainage = Drainage(ground.heights())
  Landscape {
    flows: List.filled_by(cell_count, cell => drainage.areas[cell] + extra_flows[cell]),
    ground,
    hardness: @hardness.unpack().map(points => Hardness(points)),
    drainage,
    lakes: @lakes,
    rivers: @rivers.unpack(),
    captures: @captures.unpack(),
    scars: @scars,
    weather: @weather,
    ticks: @ticks,
  }
}
