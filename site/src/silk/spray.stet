// How the wind carries whatever is no longer part of the sheet's surface.
import shading { Vec3, direction, random, sin, smoothstep, vec2, vec3 }
import ../rules/loom { LinkId }
import ./air { Air }
import ./bead { Bead, tick_seconds }
import ./space

// These say how quickly a link takes up the speed of the air around it.
const flying_drag: F32 = 3.5
const streaming_drag: F32 = 12

// The acceleration of a link in a scrap that flies. Each bare thread has its own way of fluttering,
// so that those which leave together soon part.
pub fn carry(link: LinkId, bead: Bead, air: Air) -> Vec3 {
  wind = air.breeze_at(bead.at)
    + (if bead.bareness == 1 { flutter(link, air) } else { ripple(link, air) }) * 7
  (wind - bead.velocity / tick_seconds) * flying_drag + unfurl(link, bead)
}

// A patch of cloth is drawn out by its edges, or it would crumple.
pub fn unfurl(link: LinkId, bead: Bead) -> Vec3 {
  grain = if loom.grain_of(link) == :warp { vec3(1, 0, 0) } else { vec3(0, 1, 0) }
  grain * (bead.outward * (1 - bead.exposure) * (420 - bead.bareness * 260))
}

// The acceleration of a link in a fringe, which stands out from the cloth and sways as hair does.
pub fn ruffle(link: LinkId, bead: Bead, air: Air) -> Vec3 {
  angle = (bead.at.x + bead.at.y) * 0.35 - air.phase() * 4 + random(loom.thread_of(link)) * 1.5
  (out, sway) = (bead.outward * 170, sin(angle + F32(link % loom.rows) * 0.5) * 70)
  combed = if loom.grain_of(link) == :warp { vec3(out, sway, 260) } else { vec3(sway, out, 0) }
  combed * (0.5 + air.strength * 0.7)
}

// The acceleration of a link in a long loose thread that's still held. Every few seconds the draft
// through the tear snatches at it, and whips each stretch a different way.
pub fn stream(link: LinkId, bead: Bead, air: Air) -> Vec3 {
  own = random(loom.thread_of(link))
  snatch = smoothstep(0.85, 1, sin(air.phase() * 0.8 + own * 70)) * air.strength
  whip = sin(F32(link) * 0.16 + own * 30)
  draft = air.breeze_at(bead.at) * 0.5 + flutter(link, air) * 8 + vec3(whip * 260, -24, 10) * snatch
  (draft - bead.velocity / tick_seconds) * streaming_drag
}

fn flutter(link: LinkId, air: Air) -> Vec3 {
  own = random(loom.thread_of(link))
  sway = direction(own * 40 + F32(link) * 0.06 + air.phase() * (own - 0.5) * 2)
  wiggle = vec2(0, sin(F32(link) * 0.4 - air.phase() * 4))
  space.along_picture(sway + wiggle)
}

// Ripples run across a scrap, so that it catches the light.
fn ripple(link: LinkId, air: Air) -> Vec3 {
  home = space.home_of(link)
  vec3(0, 0, sin(home.x * 0.45 + home.y * 0.3 - air.phase() * 3))
}
