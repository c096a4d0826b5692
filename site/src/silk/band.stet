// The band is all the silk that's bound. That's the silk round each hole of a seam, round each pin
// that's in cloth, and along the rim of each laced tear. Its crossings can't slide, and it takes
// whatever load would stretch its threads further than a gale does, or much further than they were
// when it bound them.
import shading { clamp }
import ../rules/loom { CrossingId, Grain, LinkId, crossing_count, link_count }
import ../rules/weave { Way, Weave }
import ./bead { Bead, link_length }
import ./cloth { Cloth }
import ./lacing { Laces }
import ./stitches
import ./woven

// The band around a hole is round. It reaches this many rows, at each distance in columns.
const band_reach = [3, 3, 2, 1]

// A bound link can be this long before the band helps it. The weakest snaps at 1.185.
const easy_length: F32 = 1.07

// Shortening a taut link, as in a pucker, would stretch the rest of its thread to breaking. So it
// keeps its length, with this much more for the waves, up to this share of its strength.
const wave_room: F32 = 0.04
const greatest_strain: F32 = 0.85

// The most that the band can take off one joint, as a change of speed in one tick.
const most_support: F32 = 1.5

// When silk is unbound, the band's load falls on it with a jolt of this many ticks' worth.
const jolt: F32 = 3

// `support` is the load that the band is taking off the joint after each link, to hold it to its
// length in `limits`.
pub type Band {
  pub readonly crossings: List<CrossingId>,
  is_bound: List<Bool>,
  support: List<F32>,
  limits: List<F32>,
}

pub fn Band.new() -> Band {
  Band {
    crossings: [],
    is_bound: List.filled(crossing_count, false),
    support: List.filled(link_count, F32(0)),
    limits: List.filled(link_count, easy_length),
  }
}

pub fn Band.has(self, id: CrossingId) -> Bool { @is_bound[id] }

// Finds the band afresh, since stitches and pins come and go, and the cloth around them may be cut.
pub fn bind(edit cloth: Cloth, laces: Laces) {
  holes = stitches.holes(cloth) + cloth.pins.filter_map(pin => pin.hole) + laces.rims(cloth)
  cloth.band.bind_round(cloth.weave, holes, edit cloth.beads)
}

fn Band.bind_round(edit self, weave: Weave, holes: [CrossingId], edit beads: [Bead]) {
  earlier = replace(edit @crossings, [])
  was_bound = replace(edit @is_bound, List.filled(crossing_count, false))
  for hole in holes {
    for id in around(weave, hole) {
      if replace(edit @is_bound[id], true) { continue }
      @crossings.push(id)
      if not was_bound[id] { @set_limits(weave, id, beads) }
    }
  }

  for id in earlier {
    if @is_bound[id] { continue }
    for grain in Grain.all {
      link = weave.crossings[id].link(grain)
      load = replace(edit @support[link], 0)
      if weave.joints[link] is :whole { draw_together(edit beads, link, load * -jolt) }
    }
  }
}

fn Band.set_limits(edit self, weave: Weave, id: CrossingId, beads: [Bead]) {
  for grain in Grain.all {
    link = weave.crossings[id].link(grain)
    if weave.joints[link] is not :whole { continue }
    length = (beads[link + 1].at - beads[link].at).length()
    longest = link_length + F32(weave.strengths[loom.thread_of(link)]) / 1000 * greatest_strain
    @limits[link] = clamp(length + wave_room, easy_length, longest)
  }
}

// The cloth within reach of a hole, as far as it's in one piece with it.
pub fn around(weave: Weave, hole: CrossingId, reach: [Int] = band_reach) -> List<CrossingId> {
  var row = List<CrossingId>(), patch = List<CrossingId>()
  add_line(edit row, weave, hole, :warp, reach.size - 1)
  for id in row {
    add_line(edit patch, weave, id, :weft, reach[woven.threads_between(hole, id)])
  }

  patch
}

fn add_line(
  edit found: List<CrossingId>,
  weave: Weave,
  middle: CrossingId,
  grain: Grain,
  each_way: Int,
) {
  found.push(middle)
  for way in Way.all {
    var id = middle
    for _ in 0..each_way {
      id = woven.neighbor(weave, id, grain, way) else break
      found.push(id)
    }
  }
}

// A spring as stiff as the band would need far shorter ticks. So each tick starts with most of the
// support that the last one needed, and `adjust` puts that right once the beads have moved.
pub fn Band.bear(edit self, weave: Weave, edit beads: [Bead]) {
  for id in @crossings {
    for grain in Grain.all {
      link = weave.crossings[id].link(grain)
      if @support[link] == 0 or weave.joints[link] is not :whole { continue }
      @support[link] *= 0.9
      draw_together(edit beads, link, @support[link])
    }
  }
}

pub fn Band.adjust(edit self, weave: Weave, edit beads: [Bead]) {
  for id in @crossings {
    for grain in Grain.all {
      link = weave.crossings[id].link(grain)
      if weave.joints[link] is not :whole { continue }
      span = beads[link + 1].at - beads[link].at
      excess = span.length() - @limits[link]
      if @support[link] == 0 and excess <= 0 { continue }

      heading = span.normalize_or_zero()
      parting = (beads[link + 1].velocity - beads[link].velocity).dot(heading)
      support = clamp(@support[link] + excess * 0.4 + parting * 0.1, 0, most_support)
      change = heading * (support - replace(edit @support[link], support))
      beads[link].nudge(change)
      beads[link + 1].nudge(-change)
    }
  }
}

fn draw_together(edit beads: [Bead], link: LinkId, speed: F32) {
  change = (beads[link + 1].at - beads[link].at).normalize_or_zero() * speed
  beads[link].velocity += change
  beads[link + 1].velocity -= change
}
