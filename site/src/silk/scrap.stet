// Frees the silk that a loop of the shears surrounds, by cutting whatever still ties it to the
// rest.
import shading { Vec2 }
import ../rules/loom { LinkId, link_count }
import ../rules/weave { Crossing, Stitch, Weave, stitch_count }
import ./cloth { Cloth }
import ./space { distance_to_line, in_picture }

// A gale's waves can move the silk about this far. What's further from the loop has blown away.
const reach: F32 = 20

// A loose thread lies on the loop if it's this near.
const touch: F32 = 2

// Whether a link is seen within 20 threads of some leg of the outline.
spec fn is_along(cloth: Cloth, link: LinkId, outline: [Vec2]) -> Bool {
  link < cloth.beads.size and any leg in 1..outline.size {
    distance_to_line(in_picture(cloth.beads[link].at), outline[leg - 1], outline[leg]) <= 20
  }
}

// Whether every thread and stitch that's been parted since an earlier cloth lay along the outline.
pub spec fn parted_only_along(outline: [Vec2], earlier: Cloth, weave: Weave) -> Bool {
  (every link in 0..link_count {
    weave.joints[link] == earlier.weave.joints[link] or is_along(earlier, link, outline)
  })
    and (every id in 0..stitch_count {
      weave.stitches[id] == earlier.weave.stitches[id]
        or (earlier.weave.stitches[id] is some(stitch)
          and (is_along(earlier, stitch.from, outline) or is_along(earlier, stitch.to, outline)))
    })
}

// `outline` is the loop in the picture, and `is_surrounded` has a Bool for each link.
pub fn cut_out(edit cloth: Cloth, is_surrounded: [Bool], outline: [Vec2]) {
  claim parted_only_along(outline, old cloth, cloth.weave)
  claim cloth.weave.is_worn_without_snaps_from(old cloth.weave)
  claim cloth.weave.adds_no_stitch_to(old cloth.weave)

  stays = what_stays(cloth, is_surrounded, outline)
  for link in 0..link_count - 1 {
    if stays[link] != stays[link + 1] and is_near(cloth, link, outline, reach) {
      cloth.weave.cut(link)
    }
  }

  for id in 0..stitch_count {
    Stitch { from, to, .. } = cloth.weave.stitches[id] else continue
    if stays[from] == stays[to] { continue }
    if is_near(cloth, from, outline, reach) or is_near(cloth, to, outline, reach) {
      cloth.weave.cut_stitch(id)
    }
  }
}

// Loose threads stream too far for it to matter whether the loop went round them. So unless one
// lies on the loop, it goes with the cloth that it hangs from.
fn what_stays(cloth: Cloth, is_surrounded: [Bool], outline: [Vec2]) -> List<Bool> {
  is_held = held_links(cloth)
  var in_scrap = List.filled_by(link_count, link => {
    is_surrounded[link] and (is_held[link] or is_near(cloth, link, outline, touch))
  })

  keep_crossings_whole(edit in_scrap, cloth.weave.crossings)
  var stays = List.filled_by(link_count, link => is_held[link] and not in_scrap[link])
  for link in 0..link_count - 1 {
    if cloth.weave.joints[link] == :whole and stays[link] {
      stays[link + 1] = not in_scrap[link + 1]
    }
  }

  for link in reverse 0..link_count - 1 {
    if cloth.weave.joints[link] == :whole and stays[link + 1] { stays[link] = not in_scrap[link] }
  }

  stays
}

// For each link, whether a crossing or a pin holds it.
fn held_links(cloth: Cloth) -> List<Bool> {
  var is_held = List.filled(link_count, false)
  for crossing in cloth.weave.crossings {
    if crossing.is_tied {
      (is_held[crossing.warp], is_held[crossing.weft]) = (true, true)
    }
  }

  for pin in cloth.pins { is_held[pin.link] = true }
  is_held
}

// The blades can pass between the two links of a crossing, which would still tie the scrap to the
// rest. So the scrap takes both.
fn keep_crossings_whole(edit in_scrap: [Bool], crossings: [Crossing]) {
  loop {
    var has_grown = false
    for crossing in crossings {
      if crossing.is_tied and in_scrap[crossing.warp] != in_scrap[crossing.weft] {
        (in_scrap[crossing.warp], in_scrap[crossing.weft], has_grown) = (true, true, true)
      }
    }

    if not has_grown { return }
  }
}

fn is_near(cloth: Cloth, link: LinkId, outline: [Vec2], distance: F32) -> Bool {
  point = in_picture(cloth.beads[link].at)
  for leg in 1..outline.size {
    if distance_to_line(point, outline[leg - 1], outline[leg]) <= distance { return true }
  }

  false
}
