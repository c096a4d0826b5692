// The wind. Beneath the sheet it's a cushion with a swell that rolls along it, and above it's a
// breeze full of eddies.
import shading { Vec2, Vec3, mix, noise, sin, smoothstep, vec2, vec3 }
import ./field { Field }
import ./space

const puff_seconds: F32 = 0.9

// A breath of wind from the designer's hand. `at` and `velocity` are in the picture.
data Puff { at: Vec2, velocity: Vec2, age: F32 = 0 }

// `strength` runs from 0 in a calm to 1 in a gale. `travel` is how far the swell has rolled, which
// is quicker in a stronger wind.
pub type Air {
  pub readonly strength: F32,
  travel: F64 = 0.0,
  cushion: Field,
  breeze: Field,
  puffs: List<Puff> = [],
}

pub fn Air.new(strength: F32) -> Air { Air { strength, cushion: Field(), breeze: Field() } }

pub fn Air.step(edit self, seconds: F32, wanted_strength: F32) {
  @strength = mix(@strength, wanted_strength, seconds)
  @travel += seconds * (0.8 + @strength * 0.9)
  (travel, height) = (F32(@travel), mix(0.8, 2.5, @strength))
  @cushion.fill(point => vec3(0, 0, swell(point, travel) * height))
  pace = mix(0.7, 1.4, @strength)
  @breeze.fill(point => space.along_picture(eddies(point, travel) * pace + gathering(point)))
  @blow_puffs(seconds)
}

// Adds a puff for a hand that has made this move in one step.
pub fn Air.puff(edit self, from: Vec2, to: Vec2) {
  speed = min((to - from).length() * 25, 45)
  @puffs.push(Puff { at: to, velocity: (to - from).normalize_or_zero() * speed })
}

// A still hand's puffs pile up in one place. A moving hand's are spread out, so each is stronger.
fn Air.blow_puffs(edit self, seconds: F32) {
  for edit puff in @puffs {
    puff.age += seconds
    puff.at += puff.velocity * seconds
    share = smoothstep(puff_seconds, 0, puff.age) * (0.05 + puff.velocity.length() * 0.0025)
    @cushion.blend_around(
      space.on_stage(puff.at, 1).xy(),
      22,
      Vec3.of(puff.velocity * 0.4, 8),
      share,
    )
    @breeze.blend_around(puff.at, 26, space.along_picture(puff.velocity * 2 - vec2(0, 25)), share)
  }

  @puffs.retain(puff => puff.age < puff_seconds)
}

// A pin presses the cushion flat around it, until the next step.
pub fn Air.flatten(edit self, at: Vec3) { @cushion.blend_around(at.xy(), 16, vec3(0, 0, at.z), 1) }

// An angle that keeps growing, by a radian or so each second.
pub fn Air.phase(self) -> F32 { F32(@travel) }

// The velocity of the open air, which depends only on where a thing is in the picture.
pub fn Air.breeze_at(self, at: Vec3) -> Vec3 { @breeze.at(space.in_picture(at)) }

// The cushion under a place on the stage: z is its height, and x and y are the way that it shoves.
pub fn Air.cushion_at(self, at: Vec3) -> Vec3 { @cushion.at(at.xy()) }

// Long rollers come downstage, and two cross seas heap them into separate crests.
fn swell(point: Vec2, travel: F32) -> F32 {
  wander = noise(point * 0.035 + vec2(travel * -0.08, travel * 0.03)) * 4.5
  wave(point, vec2(0.06, 0.27), wander - travel * 1.5)
    + wave(point, vec2(0.17, 0.07), wander * 0.5 - travel * 1.7) * 0.55
    + wave(point, vec2(-0.13, 0.2), -wander - travel * 1.1) * 0.4
}

// Its crests are sharper than its troughs.
fn wave(point: Vec2, heading: Vec2, phase: F32) -> F32 {
  level = sin(point.dot(heading) + phase)
  level + level * level * 0.4 - 0.2
}

// Each part of this flow only varies across its own direction, so it stirs the spray without ever
// packing it into clumps.
fn eddies(point: Vec2, travel: F32) -> Vec2 {
  vec2(sin(point.y * 0.1 + travel * 0.23) * 15, sin(point.x * 0.07 - travel * 0.5) * 7)
    + vec2(1, -1) * (sin((point.x + point.y) * 0.13 + travel * 0.8) * 3.5)
    + vec2(1, 1) * (sin((point.x - point.y) * 0.17 - travel * 0.6) * 3)
}

// Lifts spray clear of the waves, and turns it back before it leaves the stage.
fn gathering(point: Vec2) -> Vec2 {
  inward = smoothstep(-58, -92, point.x) - smoothstep(58, 92, point.x)
  vec2(inward * 40, smoothstep(-44, -66, point.y) * 26 - smoothstep(-37, -14, point.y) * 22)
}
