// Where the names of the largest rivers go on the map.
import shading { Vec2, vec2 }
import unicode
import ../land/drainage { Drainage }
import ../land/grid { cell_under, cells_within, center, columns }
import ../land/rivers { RiverId, Rivers }
import ../lesson/naming { Names }

const least_area = 400

// How far a name may move to get clear of a pin, in cells.
const farthest_move: F32 = 40

// A name `is_own` if the teacher gave it.
pub data Label { key river: RiverId, at: Vec2, half_width: F32, is_own: Bool }

fn Label.new(river: RiverId, at: Vec2, names: Names) -> Label {
  (name, is_own) = (names.of(river), names.is_own(river))
  half_width = if is_own { room_for(name) } else { F32(name.size) * 1.9 }
  Label { river, at, half_width, is_own }
}

// Half the width that a name in any alphabet may need. Most characters could be as wide as a W.
fn room_for(name: Str) -> F32 {
  unicode.graphemes(name).list().sum(character => if is_narrow(character) { F32(1.9) } else { 3.4 })
}

fn is_narrow(character: Str) -> Bool {
  character.bytes is [c] and c is 'a'..='l' | 'n'..='v' | 'x'..='z' | ' '
}

// A name is left out if it's too near a larger river's, whatever they're called.
pub fn place(drainage: Drainage, rivers: Rivers, pins: [Vec2], names: Names) -> List<Label> {
  var labels = List<Label>()
  for river in rivers.flowing {
    if river.area < least_area { break }
    at = center(drainage.heart_of_valley(river.end))
    if not labels.any(other => overlap(at, other.at)) { labels.push(Label(river.id, at, names)) }
  }

  for k in 0..labels.size {
    if labels[k].is_covered(pins) or (labels[k].is_own and labels[k].is_crowded(labels)) {
      labels[k].at = clear_place(labels[k], labels, drainage, pins)
    }
  }

  // In a steady order, each name keeps its element, and slides when it moves.
  labels.sorted_by(label => label.river)
}

fn overlap(a: Vec2, b: Vec2) -> Bool { (a.x - b.x).abs() < 20 and (a.y - b.y).abs() < 6 }

// This goes by the sizes of a name and a pin on a phone, where overlay.css draws them largest.
fn Label.is_covered(self, pins: [Vec2]) -> Bool {
  reach = @half_width + 5
  pins.any(pin => (@at.x - pin.x).abs() < reach and -14 < @at.y - pin.y < 10)
}

// The teacher's names may be much longer than the usual ones, so those go by their widths.
fn Label.is_crowded(self, labels: [Label]) -> Bool {
  if @is_own and not (@half_width <= @at.x <= F32(columns) - @half_width) { return true }
  labels.any(
    other => other.river != @river
      and if @is_own or other.is_own {
        (@at.x - other.at.x).abs() < @half_width + other.half_width
          and (@at.y - other.at.y).abs() < 9
      } else {
        overlap(@at, other.at)
      }
  )
}

// The nearest place that's clear of the pins and the other names, in its own basin if that has one.
fn clear_place(label: Label, labels: [Label], drainage: Drainage, pins: [Vec2]) -> Vec2 {
  end_under = drainage.end[cell_under(label.at) else panic("a name starts on its river")]
  best = cells_within(label.at, farthest_move)
    .filter(cell => not Label { ..label, at: center(cell) }.is_covered(pins))
    .filter(cell => not Label { ..label, at: center(cell) }.is_crowded(labels))
    .min_by(cell => {
      // The letters stand a little above their place.
      letters = cell_under(center(cell) - vec2(0, 4)) else cell
      strays = [cell, letters].count(under => drainage.end[under] != end_under)
      (strays, (center(cell) - label.at).length_squared().to_int_clamped())
    })

  if best is some(cell) { center(cell) } else { label.at }
}
