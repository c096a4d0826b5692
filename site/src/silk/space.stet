// The sheet lies on a plan of the stage, where x runs to the right and y toward the audience, and z
// is how far the wind has lifted it. The unit is the gap between two threads.
//
// The picture is flat, like a paper theater's: what's further upstage or lifted is drawn higher.
import shading { Vec2, Vec3, saturate, vec2, vec3 }
import ../rules/loom { LinkId }

pub const rake: F32 = 0.68
pub const rise: F32 = 2.0

pub fn in_picture(at: Vec3) -> Vec2 { vec2(at.x, at.y * rake - at.z * rise) }

// The place at this height that's drawn at a point of the picture.
pub fn on_stage(point: Vec2, height: F32) -> Vec3 {
  vec3(point.x, (point.y + height * rise) / rake, height)
}

// Where a link lies when the sheet is spread out flat.
pub fn home_of(link: LinkId) -> Vec3 {
  (column, row) = (F32(loom.column_of(link)), F32(loom.row_of(link)))
  vec3(column - F32(loom.columns - 1) / 2, row - F32(loom.rows - 1) / 2, 0)
}

// The shortest move on the stage that shows as this move in the picture.
pub fn along_picture(move: Vec2) -> Vec3 {
  down = move.y / (rake * rake + rise * rise)
  vec3(move.x, down * rake, down * -rise)
}

// The vector, shortened to this length if it's longer.
pub fn at_most(vector: Vec3, length: F32) -> Vec3 {
  vector * (length / max(vector.length(), length))
}

pub fn distance_to_line(point: Vec2, from: Vec2, to: Vec2) -> F32 {
  along = saturate((point - from).dot(to - from) / max((to - from).length_squared(), 0.0001))
  (point - from.mix(to, along)).length()
}
