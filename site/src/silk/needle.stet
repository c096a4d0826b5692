// A needle, which sews a seam through the woven cloth that it's dragged over, and unpicks one
// with a tap.
import shading { Vec2 }
import ../rules/loom { CrossingId }
import ./cloth { Cloth }
import ./press { Press }
import ./seam { Seam }
import ./sighting
import ./space

// The needle stays where it is until the hand has moved this far from it.
const shortest_stride: F32 = 1.5

// One press. `at` is where the needle is in the picture, and `over` the crossing that's under it,
// if there's one. `pressed_on` is the number of the seam that the hand came down on.
pub type Sewing { press: Press, seam: Seam, at: Vec2, over: CrossingId?, pressed_on: Int? }

pub fn Sewing.new(cloth: Cloth, at: Vec2) -> Sewing {
  over = sighting.seen_at(cloth, sighting.woven_along(cloth, at, at), at)
  pressed_on = sighting.seam_near(cloth, at)
  Sewing { press: Press(at), seam: Seam(cloth, over), at, over, pressed_on }
}

// The needle only sews as the hand moves, however the silk moves under it.
pub fn Sewing.move(edit self, edit cloth: Cloth, to: Vec2) {
  claim cloth.weave.is_sewn_from(old cloth.weave)

  @press.move(:needle, to)
  path = to - @at
  if not @press.is_drag or path.length() < shortest_stride { return }

  heading = space.on_stage(path, 0).xy().normalize_or_zero()
  nearby = sighting.woven_along(cloth, @at, to)
  strides = path.length().to_int_clamped(1, 10_000)
  for stride in 1..=strides {
    over = sighting.seen_at(cloth, nearby, @at.mix(to, F32(stride) / F32(strides)))
    @seam.advance(edit cloth, @over, over, heading)
    @over = over
  }

  @at = to
}

// A tap unpicks the seam that it was on.
pub fn Sewing.lift(self, edit cloth: Cloth) {
  if not @press.is_drag and @pressed_on is some(number) { cloth.weave.unpick(number) }
}
