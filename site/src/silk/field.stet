// A vector for each point of a plane, worked out on a coarse grid. That's far cheaper than working
// out the wind afresh for every link.
import shading { Vec2, Vec3, clamp, vec2 }

const columns = 84
const rows = 64
const spacing: F32 = 2.5
const top_left = vec2(-104, -96)

pub type Field { cells: List<Vec3> }

pub fn Field.new() -> Field { Field { cells: List.filled(columns * rows, Vec3.zero()) } }

pub fn Field.fill(edit self, value_at: fn(Vec2) -> Vec3) {
  for row in 0..rows {
    for column in 0..columns {
      @cells[row * columns + column] = value_at(top_left + vec2(F32(column), F32(row)) * spacing)
    }
  }
}

// Beyond the grid, this is the value at its nearest edge.
pub fn Field.at(self, point: Vec2) -> Vec3 {
  x = clamp((point.x - top_left.x) / spacing, 0, F32(columns - 1))
  y = clamp((point.y - top_left.y) / spacing, 0, F32(rows - 1))
  (column, row) = (x.to_int_clamped(0, columns - 2), y.to_int_clamped(0, rows - 2))
  cell = row * columns + column
  above = @cells[cell].mix(@cells[cell + 1], x - F32(column))
  below = @cells[cell + columns].mix(@cells[cell + columns + 1], x - F32(column))
  above.mix(below, y - F32(row))
}
