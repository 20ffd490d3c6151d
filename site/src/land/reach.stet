// A reach is the stretch of a channel from one cell to the next.
import shading { Vec2, random, vec2 }
import ./drainage { Drainage }
import ./grid { Cell, center }

pub data Reach { start: Vec2, end: Vec2, flow: F32 }

pub fn Reach.new(drainage: Drainage, cell: Cell, flow: Int) -> Reach {
  Reach { start: bed(drainage, cell), end: bed(drainage, drainage.next[cell]), flow: F32(flow) }
}

// Where the channel crosses a cell. It cuts corners, so that rivers don't look ruled on a grid.
pub fn bed(drainage: Drainage, cell: Cell) -> Vec2 {
  above = drainage.main_inflow(cell) else cell
  (off_center(above) + off_center(cell) * 1.5 + off_center(drainage.next[cell])) / 3.5
}

fn off_center(cell: Cell) -> Vec2 {
  center(cell) + (vec2(random(cell), random(-cell)) - 0.5) * 0.8
}
