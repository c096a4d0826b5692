// Beads of light run along loose threads, so that they glitter as spray does.
import gpu
import graphics { RenderPass }
import math { tau }
import shading { random, rgb, saturate, sin, smoothstep }
import ../rules/loom { LinkId }
import ../silk/pose { Pose }
import ./ribbons { Ribbon }

// The radius of a link's glint, which is 0 for most links at any moment.
pub fn glint(link: LinkId, posed: Pose, time: F32) -> F32 {
  if not posed.is_in_front { return 0 }
  own = random(link)
  twinkle = saturate(sin(time * (1 + own * 2) + own * 400))
  posed.bareness * twinkle * smoothstep(0.1, 1, own) * 1.2
}

pub fn draw(edit pass: RenderPass, ribbons: gpu.Buffer<Ribbon>) {
  camera = pass.camera

  // Each glint is one triangle, with a round spot of light inside it.
  pass.draw(
    :triangles,
    3 * loom.link_count,
    1,
    :add,
    (vertex, _) => {
      ribbon = ribbons.items()[vertex / 3]
      if ribbon.glint < 0.05 { return none }
      corner = shading.direction(F32(vertex % 3) * tau / 3) * 2
      (camera.project(ribbon.middle.at + corner * ribbon.glint), corner)
    },
    (_, offset, _) => rgb(0.75, 0.92, 1)
      .with_alpha(smoothstep(0.3, 0.1, offset.length()) + smoothstep(1, 0, offset.length()) * 0.12),
  )
}
