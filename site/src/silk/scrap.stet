// Frees the silk that a loop of the shears surrounds, by cutting whatever still ties it to the
// rest.
import shading { Vec2 }
import ../rules/loom { LinkId, link_count }
import ../rules/weave { Crossing, Stitch, stitch_count }
import ./cloth { Cloth }
import ./space { distance_to_line, in_picture }

// A gale's waves can move the silk about this far. What's further from the loop has blown away.
const reach: F32 = 20

// `outline` is the loop in the picture, and `is_surrounded` has a Bool for each link.
pub fn cut_out(edit cloth: Cloth, is_surrounded: [Bool], outline: [Vec2]) {
  var in_scrap: List<Bool> = is_surrounded
  keep_crossings_whole(edit in_scrap, cloth.weave.crossings)
  for link in 0..link_count - 1 {
    if in_scrap[link] != in_scrap[link + 1] and is_near(cloth, link, outline, reach) {
      cloth.weave.cut(link)
    }
  }

  for id in 0..stitch_count {
    Stitch { from, to, .. } = cloth.weave.stitches[id] else continue
    if in_scrap[from] == in_scrap[to] { continue }
    if is_near(cloth, from, outline, reach) or is_near(cloth, to, outline, reach) {
      cloth.weave.cut_stitch(id)
    }
  }
}

// The blades can pass between the two links of a crossing, which would still tie the scrap to the
// rest. So the scrap takes both.
fn keep_crossings_whole(edit in_scrap: [Bool], crossings: [Crossing]) {
  loop {
    var has_grown = false
    for crossing in crossings {
      if crossing.is_tied and in_scrap[crossing.warp] != in_scrap[crossing.weft] {
        (in_scrap[crossing.warp], in_scrap[crossing.weft], has_grown) = (true, true, true)
      }
    }

    if not has_grown { return }
  }
}

fn is_near(cloth: Cloth, link: LinkId, outline: [Vec2], distance: F32) -> Bool {
  point = in_picture(cloth.beads[link].at)
  for leg in 1..outline.size {
    if distance_to_line(point, outline[leg - 1], outline[leg]) <= distance { return true }
  }

  false
}
