// The color of silk under the stage's lights.
import shading { Rgb, Vec3, abs, mix, noise, random, rgb, saturate, smoothstep, vec2, vec3 }
import ../rules/loom { LinkId }
import ../silk/pose { Pose }
import ../silk/space

const trough_dye = rgb(0.003, 0.025, 0.2)
const crest_dye = rgb(0.01, 0.24, 0.56)
const toward_audience = vec3(0, 0.7, 0.71)

// The dye never reached the heart of a thread, so a bare one is as pale as foam.
pub fn color_of(link: LinkId, lie: Pose) -> Rgb {
  cloth_color(link, lie).mix(rgb(0.6, 0.85, 1), lie.bareness)
}

fn cloth_color(link: LinkId, lie: Pose) -> Rgb {
  normal = (
    upward(lie.along.cross(lie.across) * vec3(2.4, 2.4, 1)) + wrinkles(link, lie.at.z)
  ).normalize_or_zero()
  toward_lamp = vec3(-0.55, 0.15, 0.82)
  lamp = rgb(1.2, 1.1, 1)
  glint = saturate(normal.dot((toward_lamp + toward_audience).normalize_or_zero()))
  dye = dye_of(link, lie.at.z)
  dye * (lamp * saturate(normal.dot(toward_lamp)) + 0.2)
    + lamp * (dye * glint.powi(10) * 1.5 + rgb(0.2, 0.45, 0.6) * glint.powi(60))
}

// No two threads took the dye quite alike, and the wefts are a little darker than the warps.
fn dye_of(link: LinkId, height: F32) -> Rgb {
  shade: F32 = if loom.grain_of(link) == :warp { 0.9 } else { 0.75 }
  trough_dye.mix(crest_dye, smoothstep(-2.4, 3.6, height))
    * (shade + random(loom.thread_of(link)) * 0.2)
}

fn upward(normal: Vec3) -> Vec3 {
  (if normal.z < 0 { -normal } else { normal }).normalize_or_zero()
}

// Long, shallow creases tilt the surface a little, and shift as a wave passes under them.
fn wrinkles(link: LinkId, height: F32) -> Vec3 {
  home = space.home_of(link)
  across_creases = home.y * 0.42 + home.x * 0.16 + height * 0.3
  vec3(0.2, 0.45, 0) * (noise(vec2(home.x * 0.045, across_creases)) - 0.5)
}
