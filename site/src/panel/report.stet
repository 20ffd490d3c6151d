// What the page says about the land in words and figures.
import ../land/captures { Capture }
import ../land/grid { cells_per_km, center }
import ../land/landscape { Landscape, years_per_tick }
import ../land/rivers { RiverId }
import ../lesson/naming { Names }
import ../map/labels { Label }
import ./journey { Journey }
import ./ledger { Ledger }

const most_pins = 5

// `last_capture` is a tick. The latest of the `pins` comes last, and then the chosen one.
// `rivers` are all those that have a name, on the map or not.
pub data Report {
  ticks: Int,
  ledger: Ledger,
  last_capture: Int?,
  pins: List<Capture>,
  labels: List<Label>,
  largest_river: Journey?,
  rivers: List<RiverId>,
  names: Names,
}

pub fn Report.new(land: Landscape, chosen: Capture?, names: Names) -> Report {
  claim result.rivers == land.rivers.named().map(river => river.id)
  claim identical(result.names, names)

  latest = land.captures.latest
  var pins = latest[..min(latest.size, most_pins)].filter(line => line != chosen).reversed()
  if chosen is some(line) { pins.push(line) }
  Report {
    ticks: land.ticks,
    ledger: Ledger(land.ground),
    last_capture: latest.first()?.tick,
    pins,
    labels: labels.place(land.drainage, land.rivers, pins.map(pin => center(pin.elbow)), names),
    largest_river: journey.down_largest_river(land),
    rivers: land.rivers.all().map(river => river.id),
    names,
  }
}

// What to say while there's no capture to watch.
pub fn lull_text(last_capture: Int?, now: Int) -> Str? {
  if now - (last_capture else 0) > 900 {
    return "The rivers have settled. Tilt the island to wake them."
  }

  if last_capture is none { "None yet. The rain is working on it." } else { none }
}

expect lull_text(100, 1000) is none and lull_text(100, 1001) is not none

// What a line adds if the map showed either of its rivers in another's color.
pub fn color_text(line: Capture, names: Names) -> Text? {
  claim if line.thief_color != line.thief { says_whose(result, names.of(line.thief_color)) }
  claim if line.victim_color != line.victim { says_whose(result, names.of(line.victim_color)) }
  claim if line.thief_color == line.thief
      and line.victim_color == line.victim
      and line.thief != line.victim {
    result is none
  }

  if line.thief_color == line.victim_color {
    return "They share a mouth, so both have the {names.of(line.thief_color)}'s color."
  }

  of_thief = sharing_text(line.thief, line.thief_color, names)
  of_victim = sharing_text(line.victim, line.victim_color, names) else return of_thief
  if of_thief is some(first) { "{first} {of_victim}" } else { of_victim }
}

fn sharing_text(river: RiverId, color: RiverId, names: Names) -> Text? {
  if color == river { return none }
  "The {names.of(river)} shares a mouth, and has the {names.of(color)}'s color."
}

spec fn says_whose(words: Text?, name: Str) -> Bool {
  words is some(text) and text.contains("{name}'s color.")
}

pub fn year_text(tick: Int) -> Text { "year {(tick * years_per_tick).with_commas()}" }

pub fn area_text(cells: Int) -> Text { "{(cells / cells_per_km.pow(2)).with_commas()} km²" }

pub fn volume_text(tenths: Int) -> Text { "{(tenths / 10).with_commas()}.{tenths % 10}" }

expect (year_text(3), area_text(800), volume_text(12_345)) == ("year 1,500", "50 km²", "1,234.5")
