// A needle, which sews a seam through the woven cloth that it's dragged over, and unpicks one
// with a tap.
import shading { Vec2 }
import ../rules/loom { CrossingId }
import ./cloth { Cloth }
import ./gaps
import ./press { Press }
import ./sighting
import ./space
import ./stitches
import ./woven { place_of }

// The needle stays where it is until the hand has moved this far from it.
const shortest_stride: F32 = 1.5

const threads_per_stitch = 3

// A wave can hide this many threads. Cloth that's further away than that is another layer.
const deepest_trough = 30

// One press. `at` is where the needle is in the picture, and `over` the crossing that's under it,
// if there's one. `hole` is where the seam has got to. `pressed_on` is the seam that the hand
// came down on.
pub type Sewing {
  press: Press,
  seam: Int,
  at: Vec2,
  over: CrossingId?,
  hole: CrossingId?,
  pressed_on: Int?,
}

pub fn Sewing.new(cloth: Cloth, at: Vec2) -> Sewing {
  newest = cloth.weave.stitches.filter_map(place => place?.seam).max() else 0
  over = sighting.seen_at(cloth, sighting.woven_along(cloth, at, at), at)
  Sewing {
    press: Press(at),
    seam: newest + 1,
    at,
    over,
    hole: over,
    pressed_on: sighting.seam_near(cloth, at),
  }
}

// The needle only sews as the hand moves, however the silk moves under it.
pub fn Sewing.move(edit self, edit cloth: Cloth, to: Vec2) {
  claim cloth.weave.is_sewn_from(old cloth.weave)

  @press.move(:needle, to)
  path = to - @at
  if not @press.is_drag or path.length() < shortest_stride { return }

  heading = space.on_stage(path, 0).xy().normalize_or_zero()
  nearby = sighting.woven_along(cloth, @at, to)
  strides = path.length().to_int_clamped(1, 10_000)
  for stride in 1..=strides {
    over = sighting.seen_at(cloth, nearby, @at.mix(to, F32(stride) / F32(strides)))
    @pass(edit cloth, over, heading)
    @over = over
  }

  @at = to
}

// A tap unpicks the seam that it was on.
pub fn Sewing.lift(self, edit cloth: Cloth) {
  if not @press.is_drag and @pressed_on is some(seam) { cloth.weave.unpick(seam) }
}

fn Sewing.pass(edit self, edit cloth: Cloth, over: CrossingId?, heading: Vec2) {
  claim cloth.weave.is_sewn_from(old cloth.weave)

  if @over is not none and over is some(next) and @leads_to(cloth, next) {
    @follow(edit cloth, next, heading)
    return
  }

  // The needle has left the cloth that it was sewing, so the seam is finished as far as its edge.
  if @over is some(last) and @leads_to(cloth, last) { @sew_straight(edit cloth, last) }
  if over is some(next) { @bridge(edit cloth, next, heading) }
}

// The needle has met cloth again. If the gap is too wide, the seam starts afresh beyond it.
fn Sewing.bridge(edit self, edit cloth: Cloth, next: CrossingId, heading: Vec2) {
  if @hole is some(last) and cloth.weave.crossings[last].is_tied {
    if not woven.is_unbroken(cloth.weave, last, next) {
      @lace(edit cloth, last, next)
    } else if gaps.is_narrow(cloth, last, next) {
      // It only strayed over a hem and came back, so there's nothing to draw together. If a wave
      // did that, the seam may have got this far already.
      is_long = woven.threads_between(last, next) >= threads_per_stitch
      if not is_long or gain(cloth, last, next, heading) < -2 { return }
      @stitch_to(edit cloth, next)
    }
  }

  @hole = next
}

fn Sewing.lace(edit self, edit cloth: Cloth, last: CrossingId, next: CrossingId) {
  (near, far) = gaps.holes_for_lace(cloth, last, next) else return
  @sew_straight(edit cloth, near)
  @stitch_to(edit cloth, far, is_lace: true)
  @sew_straight(edit cloth, next)
}

fn Sewing.leads_to(self, cloth: Cloth, next: CrossingId) -> Bool {
  hole = @hole else return false
  woven.threads_between(hole, next) <= deepest_trough and woven.is_unbroken(cloth.weave, hole, next)
}

// Waves carry the cloth to and fro under a slow needle. So the seam steers toward it, but each
// stitch has to gain ground in the way that the hand is heading.
fn Sewing.follow(edit self, edit cloth: Cloth, needle: CrossingId, heading: Vec2) {
  while @hole is some(hole) and gain(cloth, hole, needle, heading) > 2.5 {
    onward = a_stitch_from(hole).filter(next => {
      gain(cloth, hole, next, heading) > 2 and woven.is_unbroken(cloth.weave, hole, next)
    })

    next = onward.min_by(next => woven.span(next, needle).length()) else return
    @stitch_to(edit cloth, next)
  }
}

fn gain(cloth: Cloth, from: CrossingId, to: CrossingId, heading: Vec2) -> F32 {
  (place_of(cloth, to) - place_of(cloth, from)).xy().dot(heading)
}

fn a_stitch_from(hole: CrossingId) -> List<CrossingId> {
  var ring = List<CrossingId>()
  for down in -threads_per_stitch..=threads_per_stitch {
    for across in -threads_per_stitch..=threads_per_stitch {
      next = woven.offset(hole, across, down) else continue
      if woven.threads_between(hole, next) == threads_per_stitch { ring.push(next) }
    }
  }

  ring
}

fn Sewing.sew_straight(edit self, edit cloth: Cloth, to: CrossingId) {
  from = @hole else return
  threads = woven.threads_between(from, to)
  count = (threads + 1) / threads_per_stitch
  for stitch in 1..=count {
    // Beside a ragged edge, the line may graze a fringe.
    next = woven.on_line(from, to, threads * stitch / count)
    if woven.is_woven(cloth.weave, next) { @stitch_to(edit cloth, next) }
  }

  @hole = to
}

fn Sewing.stitch_to(edit self, edit cloth: Cloth, next: CrossingId, is_lace: Bool = false) {
  if @hole is some(hole) { stitches.sew(edit cloth, hole, next, @seam, is_lace) }
  @hole = next
}
