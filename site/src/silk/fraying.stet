// The wind shakes the crossings near a loose end until they slip off it, which leaves a fringe.
import shading { abs, mix }
import ../rules/loom { Grain, LinkId, crossing_count, link_count }
import ../rules/weave { Way, Weave }
import ./air { Air }
import ./bead { step_seconds }
import ./cloth { Cloth }
import ./crossings

const quickest_creep: F32 = 4

pub fn step(edit cloth: Cloth, air: Air) {
  creep = creep_toward_loose_ends(cloth.weave, mix(2.2, 4.6, air.strength))
  for id in 0..crossing_count {
    crossing = cloth.weave.crossings[id]
    if not crossing.is_tied or loom.is_on_hem(id) { continue }
    for grain in Grain.all {
      speed = creep[crossing.link(grain)]
      if speed != 0 { crossings.slide(edit cloth, id, grain, speed * step_seconds) }
    }
  }
}

// How fast a crossing on each link creeps forward along its thread, in links a second. It's
// quickest at the very end, so that the threads come off one by one, and nothing at `reach` links
// from it.
fn creep_toward_loose_ends(weave: Weave, reach: F32) -> List<F32> {
  var creep = List.filled(link_count, F32(0))
  for end in 0..link_count - 1 {
    if weave.joints[end] is not :cut | :snapped(_) { continue }
    loosen(edit creep, weave, end, :back, reach)
    loosen(edit creep, weave, end + 1, :forward, reach)
  }

  creep
}

// Works inward from one loose end. Between two that are close together, the nearer one wins.
fn loosen(edit creep: [F32], weave: Weave, end: LinkId, inward: Way, reach: F32) {
  var link = end, speed = quickest_creep
  while speed > abs(creep[link]) {
    creep[link] = if inward == :back { speed } else { -speed }
    speed -= quickest_creep / reach
    link = weave.neighbor(link, inward) else return
  }
}
