// Where the names of the largest rivers go on the map.
import shading { Vec2, vec2 }
import ../land/drainage { Drainage }
import ../land/grid { cell_under, cells_within, center }
import ../land/rivers { RiverId, Rivers, names }

const least_area = 400

// How far a name may move to get clear of a pin, in cells.
const farthest_move: F32 = 40

pub data Label { key river: RiverId, at: Vec2 }

// A name is left out if it would run into a larger river's.
pub fn place(drainage: Drainage, rivers: Rivers, pins: [Vec2]) -> List<Label> {
  var labels = List<Label>()
  for river in rivers.flowing {
    if river.area < least_area { break }
    at = center(drainage.heart_of_valley(river.end))
    if not labels.any(other => overlap(at, other.at)) { labels.push(Label { river: river.id, at }) }
  }

  for k in 0..labels.size {
    if labels[k].is_covered(pins) {
      labels[k].at = clear_place(labels[k], labels, drainage, pins)
    }
  }

  // In a steady order, each name keeps its element, and slides when it moves.
  labels.sorted_by(label => label.river)
}

fn overlap(a: Vec2, b: Vec2) -> Bool { (a.x - b.x).abs() < 20 and (a.y - b.y).abs() < 6 }

// This goes by the sizes of a name and a pin on a phone, where overlay.css draws them largest.
fn Label.is_covered(self, pins: [Vec2]) -> Bool {
  reach = F32(names[@river].size) * 1.9 + 5
  pins.any(pin => (@at.x - pin.x).abs() < reach and -14 < @at.y - pin.y < 10)
}

// The nearest place that's clear of the pins and the other names, in its own basin if that has one.
fn clear_place(label: Label, labels: [Label], drainage: Drainage, pins: [Vec2]) -> Vec2 {
  end_under = drainage.end[cell_under(label.at) else panic("a name starts on its river")]
  best = cells_within(label.at, farthest_move)
    .filter(cell => not Label { ..label, at: center(cell) }.is_covered(pins))
    .filter(
      cell => labels.all(other => other.river == label.river or not overlap(center(cell), other.at))
    )
    .min_by(cell => {
      // The letters stand a little above their place.
      letters = cell_under(center(cell) - vec2(0, 4)) else cell
      strays = [cell, letters].count(under => drainage.end[under] != end_under)
      (strays, (center(cell) - label.at).length_squared().to_int_clamped())
    })

  if best is some(cell) { center(cell) } else { label.at }
}
