// Rain fills each closed hollow to the lowest gap in its rim, and spills over there. The hollow
// keeps its cells until the overflow has cut the rim down, or silt has filled it up.
import ./drainage { Drainage }
import ./grid { Cell, PerCell, center, steps }
import ./ground { meter }

// The water leaves by stepping from `brink`, which is in the hollow, to `spillway`, which isn't.
pub data Lake { bottom: Cell, level: Int, brink: Cell, spillway: Cell }

// Each lake comes after any that it spills into.
pub type Lakes { pub readonly by_bottom: Map<Cell, Lake> }

// Works inland from the sea, lowest gap first. Two hollows that only spill into each other then
// share the level of their real way out.
pub fn Lakes.new(drainage: Drainage) -> Lakes {
  var open = Heap<Lake>(), waiting = Map<Cell, List<Lake>>(), by_bottom = Map<Cell, Lake>()
  for gap in gaps(drainage) {
    if drainage.is_in_hollow(gap.spillway) {
      waiting.get_or_insert(drainage.end[gap.spillway], []).push(gap)
    } else {
      open.push(gap, is_lower)
    }
  }

  while open.pop(is_lower) is some(lake) {
    if by_bottom.has(lake.bottom) { continue }
    by_bottom[lake.bottom] = lake
    for gap in waiting.swap_remove(lake.bottom) else [] {
      open.push(Lake { ..gap, level: max(gap.level, lake.level) }, is_lower)
    }
  }

  Lakes { by_bottom }
}

fn is_lower(a: Lake, b: Lake) -> Bool { a.level < b.level }

// Every step out of a hollow, as the lake that it would hold back.
fn gaps(drainage: Drainage) -> List<Lake> {
  var found = List<Lake>()
  for brink, bottom in drainage.end {
    if drainage.is_sea(bottom) { continue }
    for step in steps {
      spillway = brink + step
      if drainage.end[spillway] == bottom { continue }
      level = max(drainage.heights[brink], drainage.heights[spillway])
      found.push(Lake { bottom, level, brink, spillway })
    }
  }

  found
}

// The lake of the hollow that a cell belongs to, whether or not the cell is under it.
pub fn Lakes.of(self, drainage: Drainage, cell: Cell) -> Lake? {
  if drainage.is_in_hollow(cell) { @by_bottom.get(drainage.end[cell]) } else { none }
}

// How high silt can build up at a cell. The plain that replaces a lake slopes to its spillway.
pub fn Lake.plain_height(self, cell: Cell) -> Int {
  @level + ((center(cell) - center(@spillway)).length() * F32(meter) / 16).to_int_clamped()
}

// How much of this rain passes through each cell, counting what the lakes spill.
pub fn Lakes.flows(self, drainage: Drainage, take rain: PerCell<Int>) -> PerCell<Int> {
  var flows = drainage.gather(rain)
  for lake in reverse @by_bottom.values() {
    for cell in drainage.path_from(lake.spillway) { flows[cell] += flows[lake.bottom] }
  }

  flows
}
