// A vector for each point of a plane, worked out on a coarse grid. That's far cheaper than working
// out the wind afresh for every link.
import shading { Vec2, Vec3, clamp, smoothstep, vec2 }

const columns = 84
const rows = 64
const spacing: F32 = 2.5
const top_left = vec2(-104, -96)

pub type Field { cells: List<Vec3> }

pub fn Field.new() -> Field { Field { cells: List.filled(columns * rows, Vec3.zero()) } }

pub fn Field.fill(edit self, value_at: fn(Vec2) -> Vec3) {
  for row in 0..rows {
    for column in 0..columns {
      @cells[row * columns + column] = value_at(point_at(column, row))
    }
  }
}

// Moves the center this share of the way toward a value, and the rest less, out to the radius.
pub fn Field.blend_around(edit self, center: Vec2, radius: F32, value: Vec3, share: F32) {
  (first, last) = ((center - radius - top_left) / spacing, (center + radius - top_left) / spacing)
  for row in first.y.to_int_clamped(0, rows - 1)..=last.y.to_int_clamped(0, rows - 1) {
    for column in first.x.to_int_clamped(0, columns - 1)..=last.x.to_int_clamped(0, columns - 1) {
      distance = (point_at(column, row) - center).length()
      edit cell = @cells[row * columns + column]
      cell = cell.mix(value, share * smoothstep(radius, 0, distance))
    }
  }
}

fn point_at(column: Int, row: Int) -> Vec2 { top_left + vec2(F32(column), F32(row)) * spacing }

// Beyond the grid, this is the value at its nearest edge.
pub fn Field.at(self, point: Vec2) -> Vec3 {
  x = clamp((point.x - top_left.x) / spacing, 0, F32(columns - 1))
  y = clamp((point.y - top_left.y) / spacing, 0, F32(rows - 1))
  (column, row) = (x.to_int_clamped(0, columns - 2), y.to_int_clamped(0, rows - 2))
  cell = row * columns + column
  above = @cells[cell].mix(@cells[cell + 1], x - F32(column))
  below = @cells[cell + columns].mix(@cells[cell + columns + 1], x - F32(column))
  above.mix(below, y - F32(row))
}
