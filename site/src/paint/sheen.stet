// The color of silk under the stage's lights.
import shading { Rgb, Vec3, exp, noise, random, rgb, saturate, sin, smoothstep, vec2, vec3 }
import ../rules/loom { LinkId }
import ../silk/pose { Lay, Pose }
import ../silk/space
import ./light { Light }

const trough_dye = rgb(0.002, 0.016, 0.15)
const crest_dye = rgb(0.008, 0.2, 0.58)
const foam = rgb(0.62, 0.82, 1)
const toward_audience = vec3(0, 0.7, 0.71)

// The dye never reached the heart of a thread, so a bare one is as pale as foam, and so is one
// that's stretched near to snapping.
pub fn color_of(link: LinkId, posed: Pose, lay: Lay, lighting: Light) -> Rgb {
  paleness = max(posed.bareness, smoothstep(0.5, 1, posed.strain) * 0.7)
  shimmer = 0.8 + sin(F32(link % 1000) * 0.35 + lighting.time * 3) * 0.2
  (cloth_color(link, posed, lay, lighting) * exp(posed.pleat * 0.9)).mix(
    foam * (lighting.cue.lamp * 0.4 + 0.7) * shimmer,
    paleness,
  )
}

fn cloth_color(link: LinkId, posed: Pose, lay: Lay, lighting: Light) -> Rgb {
  normal = normal_of(link, posed, lay)
  to_lamp = vec3((lighting.lamp_at().x - posed.at.x) * 0.011, -0.15, 1).normalize_or_zero()
  facing = saturate(normal.dot((to_lamp + toward_audience).normalize_or_zero()))

  // Silk has a broad luster in its own color, and a narrow glint in the lamp's.
  luster = saturate(normal.dot(to_lamp)) * 0.55 + facing.powi(9) * 1.3
  glint = rgb(0.005, 0.09, 0.26) * facing.powi(22) + rgb(0.24, 0.36, 0.42) * facing.powi(100)
  grazing = (1 - saturate(normal.dot(toward_audience))).powi(3)
  on_crest = smoothstep(-1, 3, posed.at.z) - smoothstep(4, 8, posed.at.z) * 0.85
  footlights = rgb(1, 0.8, 0.5) * (saturate(normal.y) * smoothstep(5, 45, posed.at.y))

  cue = lighting.cue
  dye_of(link, posed.at.z) * (cue.lamp * luster + cue.wash * 1.2 + footlights)
    + cue.lamp * glint
    + (cue.horizon + cue.lamp * 0.3) * (grazing * on_crest * 0.4)
}

// No two threads took the dye quite alike.
fn dye_of(link: LinkId, height: F32) -> Rgb {
  trough_dye.mix(crest_dye, smoothstep(-2.4, 3.6, height))
    * (0.87 + random(loom.thread_of(link)) * 0.26)
}

// Slopes are as steep as the picture makes them look.
fn normal_of(link: LinkId, posed: Pose, lay: Lay) -> Vec3 {
  normal = (lay.along.cross(lay.across) * vec3(space.rise, space.rise, 1)).normalize_or_zero()
  ((if normal.z < 0 { -normal } else { normal }) + creases(link, posed.at.z)).normalize_or_zero()
}

// Long, shallow creases tilt the surface a little, and shift as a wave passes under them.
fn creases(link: LinkId, height: F32) -> Vec3 {
  home = space.home_of(link)
  vec3(0.25, 0.55, 0)
    * (noise(vec2(home.x * 0.04, home.y * 0.42 + home.x * 0.1 + height * 0.35)) - 0.5)
}
