// Steers a seam after the needle, a stitch at a time, through woven cloth and over its gaps.
import shading { Vec2 }
import ../rules/loom { CrossingId }
import ./cloth { Cloth }
import ./gaps
import ./stitches
import ./woven { place_of }

const threads_per_stitch = 3

// A wave can hide this many threads. Cloth that's further away than that is another layer.
const deepest_trough = 30

// These are in threads, along the hand's heading. A seam waits until the needle is further ahead of
// it than the first, and each stitch has to gain more than the second.
const least_lead: F32 = 2.5
const least_gain: F32 = 2

// Where the needle has strayed over a hem, the stitch to where it came back may lose this much
// ground.
const greatest_loss: F32 = 2

// Each of a seam's stitches has its `number`. `hole` is where it has got to, once it has met cloth.
pub type Seam { number: Int, hole: CrossingId? }

pub fn Seam.new(cloth: Cloth, hole: CrossingId?) -> Seam {
  newest = cloth.weave.stitches.filter_map(place => place?.seam).max() else 0
  Seam { number: newest + 1, hole }
}

// The needle has moved on by about a thread. `was_over` and `over` are the crossings under it
// before and after, if there are any, and `heading` is the way that it's going on the stage.
pub fn Seam.advance(
  edit self,
  edit cloth: Cloth,
  was_over: CrossingId?,
  over: CrossingId?,
  heading: Vec2,
) {
  claim cloth.weave.is_sewn_from(old cloth.weave)

  if was_over is not none and over is some(next) and @leads_to(cloth, next) {
    @follow(edit cloth, next, heading)
    return
  }

  // The needle has left the cloth that it was sewing, so the seam is finished as far as its edge.
  if was_over is some(last) and @leads_to(cloth, last) { @sew_straight(edit cloth, last) }
  if over is some(next) { @bridge(edit cloth, next, heading) }
}

// The needle has met cloth again. If the gap is too wide, the seam starts afresh beyond it.
fn Seam.bridge(edit self, edit cloth: Cloth, next: CrossingId, heading: Vec2) {
  if @hole is some(last) and cloth.weave.crossings[last].is_tied {
    if not woven.is_unbroken(cloth.weave, last, next) {
      @lace(edit cloth, last, next)
    } else if gaps.is_narrow(cloth, last, next) {
      // It only strayed over a hem and came back, so there's nothing to draw together. If a wave
      // did that, the seam may have got this far already.
      is_long = woven.threads_between(last, next) >= threads_per_stitch
      if not is_long or gain(cloth, last, next, heading) < -greatest_loss { return }
      @stitch_to(edit cloth, next)
    }
  }

  @hole = next
}

fn Seam.lace(edit self, edit cloth: Cloth, last: CrossingId, next: CrossingId) {
  (near, far) = gaps.holes_for_lace(cloth, last, next) else return
  @sew_straight(edit cloth, near)
  @stitch_to(edit cloth, far, is_lace: true)
  @sew_straight(edit cloth, next)
}

fn Seam.leads_to(self, cloth: Cloth, next: CrossingId) -> Bool {
  hole = @hole else return false
  woven.threads_between(hole, next) <= deepest_trough and woven.is_unbroken(cloth.weave, hole, next)
}

// Waves carry the cloth to and fro under a slow needle. So the seam steers toward it, but each
// stitch has to gain ground in the way that the hand is heading.
fn Seam.follow(edit self, edit cloth: Cloth, needle: CrossingId, heading: Vec2) {
  while @hole is some(hole) and gain(cloth, hole, needle, heading) > least_lead {
    onward = a_stitch_from(hole).filter(next => {
      gain(cloth, hole, next, heading) > least_gain and woven.is_unbroken(cloth.weave, hole, next)
    })

    next = onward.min_by(next => woven.span(next, needle).length()) else return
    @stitch_to(edit cloth, next)
  }
}

// How much further on one crossing is than another, along the heading.
fn gain(cloth: Cloth, from: CrossingId, to: CrossingId, heading: Vec2) -> F32 {
  (place_of(cloth, to) - place_of(cloth, from)).xy().dot(heading)
}

fn a_stitch_from(hole: CrossingId) -> List<CrossingId> {
  var ring = List<CrossingId>()
  for down in -threads_per_stitch..=threads_per_stitch {
    for across in -threads_per_stitch..=threads_per_stitch {
      next = woven.offset(hole, across, down) else continue
      if woven.threads_between(hole, next) == threads_per_stitch { ring.push(next) }
    }
  }

  ring
}

fn Seam.sew_straight(edit self, edit cloth: Cloth, to: CrossingId) {
  from = @hole else return
  threads = woven.threads_between(from, to)
  count = (threads + 1) / threads_per_stitch
  for stitch in 1..=count {
    // Beside a ragged edge, the line may graze a fringe.
    next = woven.on_line(from, to, threads * stitch / count)
    if woven.is_woven(cloth.weave, next) { @stitch_to(edit cloth, next) }
  }

  @hole = to
}

fn Seam.stitch_to(edit self, edit cloth: Cloth, next: CrossingId, is_lace: Bool = false) {
  if @hole is some(hole) { stitches.sew(edit cloth, hole, next, @number, is_lace) }
  @hole = next
}
