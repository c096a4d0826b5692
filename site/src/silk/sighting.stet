// Finds the cloth and the seams that are seen under the needle, in the picture.
import shading { Vec2 }
import ../rules/loom { CrossingId, crossing_count }
import ./cloth { Cloth }
import ./pose
import ./space { distance_to_line, in_picture }
import ./woven { place_of }

// A tap unpicks a seam that passes this near.
const reach: F32 = 4

// The needle is over cloth if a crossing is drawn this near its point.
const touch: F32 = 1.5

// A crossing that's a row further forward counts as this much nearer to the needle's point.
const nearer_per_row: F32 = 0.3

// The number of the nearest seam in reach.
pub fn seam_near(cloth: Cloth, point: Vec2) -> Int? {
  seams = cloth.weave.stitches.filter_map(place => {
    stitch = try place
    (from, to) = (in_picture(cloth.beads[stitch.from].at), in_picture(cloth.beads[stitch.to].at))
    (stitch.seam, distance_to_line(point, from, to))
  })

  (seam, distance) = try seams.min_by(((_, distance)) => distance)
  if distance < reach { seam } else { none }
}

// The woven crossings that the needle could touch, on its way between two points of the picture.
pub fn woven_along(cloth: Cloth, from: Vec2, to: Vec2) -> List<CrossingId> {
  var nearby = List<CrossingId>()
  for id in 0..crossing_count {
    is_near = distance_to_line(in_picture(place_of(cloth, id)), from, to) < touch
    if is_near and woven.is_woven(cloth.weave, id) { nearby.push(id) }
  }

  nearby
}

// Where a scrap hides the sheet, or a crest hides a trough, this is the crossing in front.
pub fn seen_at(cloth: Cloth, nearby: [CrossingId], point: Vec2) -> CrossingId? {
  var touched = List<(CrossingId, F32)>()
  for id in nearby {
    distance = (in_picture(place_of(cloth, id)) - point).length()
    if distance < touch { touched.push((id, distance)) }
  }

  if touched.any(((id, _)) => is_aloft(cloth, id)) {
    touched.retain(((id, _)) => is_aloft(cloth, id))
  }

  (try touched.min_by(
    ((id, distance)) => distance - F32(loom.row_of_crossing(id)) * nearer_per_row
  )).0
}

// Whether this cloth has left its place in the sheet, and is drawn in front of it.
pub fn is_aloft(cloth: Cloth, id: CrossingId) -> Bool {
  pose.is_in_front(cloth, cloth.weave.crossings[id].warp)
}
