// The wind shakes the crossings near a loose end until they slip off it, which leaves a fringe.
import shading { abs, mix, saturate, sign, smoothstep }
import ../rules/loom { Grain, LinkId, crossing_count, link_count }
import ../rules/weave { Way, Weave }
import ./air { Air }
import ./bead { step_seconds }
import ./cloth { Cloth }
import ./crossings { Contact }

const quickest_creep: F32 = 4

// A link that's this many from the cloth gets no shelter from it.
const open_air: F32 = 12

pub fn step(edit cloth: Cloth, air: Air) {
  claim cloth.weave.has_only_slid_from(old cloth.weave)

  creep = creep_toward_loose_ends(cloth.weave, mix(3.2, 5.6, air.strength))
  for id in 0..crossing_count {
    crossing = cloth.weave.crossings[id]
    if not crossing.is_tied or crossings.is_held_fast(cloth, id) { continue }
    for grain in Grain.all {
      speed = creep[crossing.link(grain)]

      // A scrap that's been saved frays no further, or a small one would soon be gone.
      if speed == 0 or cloth.beads[crossing.warp].is_sewn_on { continue }

      // A scrap goes with the wind, and so is shaken far less.
      shaking: F32 = if cloth.weave.is_flying[crossing.warp] { 0.05 } else { 1 }
      crossings.slide(edit cloth, id, grain, speed * shaking * step_seconds)
    }
  }
}

// How fast a crossing on each link creeps forward along its thread, in links a second. It's
// quickest at the very end, so that the threads come off one by one, and nothing at `reach` links
// from it.
fn creep_toward_loose_ends(weave: Weave, reach: F32) -> List<F32> {
  var creep = List.filled(link_count, F32(0))
  for end in 0..link_count - 1 {
    if weave.joints[end] is not :cut | :snapped(_) { continue }
    loosen(edit creep, weave, end, :back, reach)
    loosen(edit creep, weave, end + 1, :forward, reach)
  }

  creep
}

// Works inward from one loose end. Between two that are close together, the nearer one wins.
fn loosen(edit creep: [F32], weave: Weave, end: LinkId, inward: Way, reach: F32) {
  var link = end, speed = quickest_creep
  while speed > abs(creep[link]) {
    creep[link] = if inward == :back { speed } else { -speed }
    speed -= quickest_creep / reach
    link = weave.neighbor(link, inward) else return
  }
}

// A link turns bare over a few steps, so that it doesn't flicker as crossings slide past.
pub fn mark_bare_links(edit cloth: Cloth) {
  distances = distances_from_cloth(cloth)
  for link, edit bead in cloth.beads {
    bead.bareness = saturate(bead.bareness + (if distances[link] == 0 { -0.25 } else { 0.08 }))
    bead.exposure = bead.bareness * smoothstep(6, open_air, distances[link])
    if bead.bareness == 0 and not cloth.weave.is_flying[link] and not bead.is_sewn_on { continue }
    behind = cloth.weave.neighbor(link, :back).map(next => distances[next]) else open_air
    ahead = cloth.weave.neighbor(link, :forward).map(next => distances[next]) else open_air
    bead.outward = sign(ahead - behind)
  }
}

// How far it is along its thread from each link to one that a crossing lies on, up to `open_air`.
fn distances_from_cloth(cloth: Cloth) -> List<F32> {
  var distances = List.filled(link_count, open_air)
  for id, crossing in cloth.weave.crossings {
    if not crossing.is_tied { continue }
    for grain in Grain.all {
      contact = Contact(cloth.weave, crossing.link(grain), cloth.slips[id].along(grain))
      distances[contact.near] = 0
      if contact.share > 0 { distances[contact.far] = 0 }
    }
  }

  for link in 0..link_count - 1 {
    if cloth.weave.joints[link] is :whole {
      distances[link + 1] = min(distances[link + 1], distances[link] + 1)
    }
  }

  for link in reverse 0..link_count - 1 {
    if cloth.weave.joints[link] is :whole {
      distances[link] = min(distances[link], distances[link + 1] + 1)
    }
  }

  distances
}
