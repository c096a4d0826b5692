// The wind beneath the sheet, which is a cushion of air with a swell that rolls along it.
import shading { Vec2, Vec3, cos, mix, noise, sin, vec2, vec3 }
import ./field { Field }

// `strength` runs from 0 in a calm to 1 in a gale. `travel` is how far the swell has rolled, which
// is quicker in a stronger wind.
pub type Air { pub readonly strength: F32, travel: F64 = 0.0, cushion: Field }

pub fn Air.new(strength: F32) -> Air { Air { strength, cushion: Field() } }

pub fn Air.step(edit self, seconds: F32, wanted_strength: F32) {
  @strength = mix(@strength, wanted_strength, seconds)
  @travel += seconds * (0.8 + @strength * 0.9)
  (travel, height) = (F32(@travel), mix(0.8, 2.5, @strength))
  @cushion.fill(point => vec3(0, 0, swell(point, travel) * height))
}

// The cushion under a place on the stage: z is its height, and x and y are the way that it shoves.
pub fn Air.cushion_at(self, at: Vec3) -> Vec3 { @cushion.at(at.xy()) }

// Long rollers come downstage, and two cross seas heap them into separate crests.
fn swell(point: Vec2, travel: F32) -> F32 {
  wander = noise(point * 0.035 + vec2(travel * -0.08, travel * 0.03)) * 4.5
  wave(point, vec2(0.06, 0.27), wander - travel * 1.5)
    + wave(point, vec2(0.17, 0.07), wander * 0.5 - travel * 1.7) * 0.55
    + wave(point, vec2(-0.13, 0.2), -wander - travel * 1.1) * 0.4
}

// Its crests are sharper than its troughs.
fn wave(point: Vec2, heading: Vec2, phase: F32) -> F32 {
  level = sin(point.dot(heading) + phase)
  level + level * level * 0.4 - 0.2
}
