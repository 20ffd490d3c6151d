// Where the names of the largest rivers go on the map.
import shading { Vec2 }
import ../land/drainage { Drainage }
import ../land/grid { center }
import ../land/rivers { RiverId, Rivers }

const least_area = 400

pub data Label { key river: RiverId, at: Vec2 }

// A name is left out if it would run into a larger river's.
pub fn place(drainage: Drainage, rivers: Rivers) -> List<Label> {
  var labels = List<Label>()
  for river in rivers.flowing {
    if river.area < least_area { break }
    at = center(drainage.heart_of_valley(river.end))
    if not labels.any(other => overlap(at, other.at)) { labels.push(Label { river: river.id, at }) }
  }

  // In a steady order, each name keeps its element, and slides when it moves.
  labels.sorted_by(label => label.river)
}

fn overlap(a: Vec2, b: Vec2) -> Bool { (a.x - b.x).abs() < 20 and (a.y - b.y).abs() < 6 }
