// A seam binds the silk on both sides of it. The crossings in that band can't slide, and the seam
// takes whatever load would stretch its threads further than a gale does.
import shading { clamp }
import ../rules/loom { CrossingId, Grain, LinkId, crossing_count, link_count }
import ../rules/weave { Way, Weave }
import ./bead { Bead }
import ./woven

// The band around a hole is round. It reaches this many rows, at each distance in columns.
const reach = [3, 3, 2, 1]

// A link in the band can be this long before the seam helps it. The weakest snaps at 1.185.
const easy_length: F32 = 1.07

// The most that a seam can take off one joint, as a change of speed in one tick.
const most_support: F32 = 1.5

// When a seam comes out, its load falls on the silk with a jolt of this many ticks' worth.
const jolt: F32 = 3

// `support` is the load that the seam is taking off the joint after each link.
pub type Band { pub readonly crossings: List<CrossingId>, is_bound: List<Bool>, support: List<F32> }

pub fn Band.new() -> Band {
  Band {
    crossings: [],
    is_bound: List.filled(crossing_count, false),
    support: List.filled(link_count, F32(0)),
  }
}

pub fn Band.has(self, id: CrossingId) -> Bool { @is_bound[id] }

// Finds the band afresh, since stitches come and go, and the cloth around them may be cut.
pub fn Band.bind(edit self, weave: Weave, holes: [CrossingId], edit beads: [Bead]) {
  earlier = replace(edit @crossings, [])
  for id in earlier { @is_bound[id] = false }
  for hole in holes {
    for id in around(weave, hole) {
      if not replace(edit @is_bound[id], true) { @crossings.push(id) }
    }
  }

  for id in earlier {
    if @is_bound[id] { continue }
    for grain in Grain.all {
      link = weave.crossings[id].link(grain)
      load = replace(edit @support[link], 0)
      if weave.joints[link] is :whole { draw_together(edit beads, link, load * -jolt) }
    }
  }
}

// The cloth within three threads of a hole, as far as it's in one piece with it.
pub fn around(weave: Weave, hole: CrossingId) -> List<CrossingId> {
  var row = List<CrossingId>(), patch = List<CrossingId>()
  add_line(edit row, weave, hole, :warp, reach.size - 1)
  for id in row {
    add_line(edit patch, weave, id, :weft, reach[woven.threads_between(hole, id)])
  }

  patch
}

fn add_line(
  edit found: List<CrossingId>,
  weave: Weave,
  middle: CrossingId,
  grain: Grain,
  each_way: Int,
) {
  found.push(middle)
  for way in Way.all {
    var id = middle
    for _ in 0..each_way {
      id = woven.neighbor(weave, id, grain, way) else break
      found.push(id)
    }
  }
}

// A spring as stiff as a seam would need far shorter ticks. So each tick starts with most of the
// support that the last one needed, and `adjust` puts that right once the beads have moved.
pub fn Band.bear(edit self, weave: Weave, edit beads: [Bead]) {
  for id in @crossings {
    for grain in Grain.all {
      link = weave.crossings[id].link(grain)
      if @support[link] == 0 or weave.joints[link] is not :whole { continue }
      @support[link] *= 0.9
      draw_together(edit beads, link, @support[link])
    }
  }
}

pub fn Band.adjust(edit self, weave: Weave, edit beads: [Bead]) {
  for id in @crossings {
    for grain in Grain.all {
      link = weave.crossings[id].link(grain)
      if weave.joints[link] is not :whole { continue }
      span = beads[link + 1].at - beads[link].at
      excess = span.length() - easy_length
      if @support[link] == 0 and excess <= 0 { continue }

      heading = span.normalize_or_zero()
      parting = (beads[link + 1].velocity - beads[link].velocity).dot(heading)
      support = clamp(@support[link] + excess * 0.4 + parting * 0.1, 0, most_support)
      change = heading * (support - replace(edit @support[link], support))
      beads[link].nudge(change)
      beads[link + 1].nudge(-change)
    }
  }
}

fn draw_together(edit beads: [Bead], link: LinkId, speed: F32) {
  change = (beads[link + 1].at - beads[link].at).normalize_or_zero() * speed
  beads[link].velocity += change
  beads[link + 1].velocity -= change
}
